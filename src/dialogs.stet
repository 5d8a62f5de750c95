// The boxes that open over the screen, and take every key.
import io
import extra/term_ui as ui
import extra/tui { Style }
import ./app { Alert, App, Choice, Question }
import ./ballot { Number }
import ./record_file
import ./round { Round, Rule }
import ./words

pub fn show(edit app: App) {
  if app.dialog is some(dialog) {
    match copy dialog {
      :ask_number(question, typed) => number_dialog(edit app, question, typed)
      :edit_candidates(list, typed) => candidates_dialog(edit app, list, typed)
      :decide_tie(tie, choices) => tie_dialog(edit app, tie, choices)
      :confirm_final => final_dialog(edit app)
      :confirm_quit => quit_dialog(edit app)
      :record_saved => saved_dialog(edit app)
    }
  }

  if app.alert is some(alert) { alert_dialog(edit app, copy alert) }
}

fn number_dialog(edit app: App, question: Question, take typed: Text) {
  ui.dialog("number", question.title, gap: 1, () => {
    is_entered = ui.text_input("number", edit typed, placeholder: "a number, then Enter")
    app.dialog = :ask_number(question, typed)
    if is_entered { app.answer(question, typed) }
    if ui.is_pressed(:escape, help: "cancel") { app.dialog = none }
    ui.key_help()
  })
}

// As in the form, Enter starts a new line, so that a paste can't be saved halfway.
fn candidates_dialog(edit app: App, list: Number, take typed: Text) {
  title = "Candidates of {words.list_name(app.journal.count.election, list - 1)}"
  ui.dialog("candidates", title, width: :fixed(76), gap: 1, () => {
    ui.text("One name a line, in ballot order. A closing * marks the minority gender.")
    _ = ui.text_input("names", edit typed, max_rows: 14, submits_on_enter: false)
    app.dialog = :edit_candidates(list, typed)
    ui.row(gap: 2, () => {
      if ui.button("save", "Save") {
        app.save_candidates(list, typed)
        if app.alert is not none { ui.focus("names") }
      }

      ui.label("Tab, then Enter, saves. Esc cancels.", style: Style { dim: true })
    })

    if ui.is_pressed(:escape) { app.dialog = none }
  })
}

table being_chosen(rule: Rule) -> Str {
  :winning       => "A chosen list gets a seat."
  :stepping_back => "A chosen list's candidate STEPS BACK, and isn't elected."
  :filling       => "A chosen list gets a seat for its next marked candidate."
}

fn tie_dialog(edit app: App, tie: Round, take choices: List<Choice>) {
  ui.dialog("tie", "The committee's decision", () => {
    election = copy app.journal.count.election
    ui.text(words.tie(app.journal.count, tie))
    ui.text(being_chosen(tie.rule), style: Style { bold: true })
    ui.text("Choose {tie.to_choose()} with ↑↓ and Space. Esc cancels.\n")
    for edit choice in choices {
      name = words.list_name(election, choice.list - 1)
      ui.checkbox(name, name, edit choice.is_chosen)
    }

    app.dialog = :decide_tie(tie, choices)
    ui.row(() => if ui.button("decide", "Record the decision") { app.decide_tie(choices) })
    if ui.is_pressed(:escape) { app.dialog = none }
  })
}

fn final_dialog(edit app: App) {
  ui.dialog("final", "Declare the result final?", gap: 1, () => {
    ui.text("After this, nothing in the count can be changed.")
    if ui.is_pressed(:char('y'), help: "declare it final") { app.declare_final(Clock.now()) }
    if ui.is_pressed(:escape, help: "not yet") { app.dialog = none }
    ui.key_help()
  })
}

fn quit_dialog(edit app: App) {
  ui.dialog("quit", "Quit?", gap: 1, () => {
    ui.text("Keys aren't being counted. The count is saved.")
    if ui.is_pressed(:char('y'), help: "quit") { ui.quit() }
    if ui.is_pressed(:escape, help: "back to the ballot") { app.dialog = none }
    ui.key_help()
  })
}

fn saved_dialog(edit app: App) {
  ui.dialog("saved", "Saved", gap: 1, () => {
    ui.text("The count record is in {app.journal.folder.display()}/{record_file.file_name}.")
    if ui.is_pressed(:escape, help: "close") or ui.is_pressed(:enter) { app.dialog = none }
    ui.key_help()
  })
}

const warning = Style { color: :red, bold: true }

// Enter doesn't dismiss it, since that may be pressed without looking.
fn alert_dialog(edit app: App, alert: Alert) {
  ui.dialog("alert", "Stop", gap: 1, () => {
    ui.text(what_went_wrong(alert), style: warning)
    if alert is :not_saved(_) {
      ui.text(
        "If the program ends before another key is saved, check this entry at the next start."
      )
    }

    ui.text(way_back(alert, if app.dialog is none { app.current_ballot() } else { none }))
    if ui.is_pressed(:escape) { app.alert = none }
  })
}

fn what_went_wrong(alert: Alert) -> Text {
  match alert {
    :message(message) => message
    :refused(refusal) => words.reason(refusal)
    :not_saved(problem) => "That couldn't be saved, so it isn't counted: {shortened(problem)}"
  }
}

// A longer path loses its start, so that the whole alert fits at 80 by 24.
const max_path_bytes = 120

fn shortened(problem: io.Error) -> io.Error {
  ellipsis = if problem.path.size > max_path_bytes { "…" } else { "" }
  io.Error { ..problem, path: "{ellipsis}{problem.path.last_bytes(max_path_bytes)}" }
}

fn way_back(alert: Alert, ballot: Number?) -> Text {
  number = ballot else return "Press Esc."
  press_esc = if alert is :not_saved(_) { "Press Esc. Then" } else { "Press Esc, and" }
  "Keys aren't being counted. {press_esc} carry on from ballot {number}."
}
