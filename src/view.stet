// What the screen shows, and what each key does.
import extra/term_ui as ui
import extra/tui { Style }
import ./app { App, next_step }
import ./ballot { Step }
import ./count { Count, Outcome }
import ./outlook { could_move }
import ./pile { Pile, list_key }
import ./words

const bold = Style { bold: true }
const dim = Style { dim: true }

// This runs several times for each key, so it changes the state only inside a handler.
pub fn show(edit app: App) {
  outcome = app.journal.count.outcome()
  ui.label(" {app.journal.count.election.title}", style: bold)
  tab_bar(app)
  ui.row(height: :fill, () => {
    pile_panel(app.journal.count, app.pile)
    lists_panel(app.journal.count, outcome)
  })

  standing(app.journal.count, outcome)

  pile_keys(edit app)
  if ui.is_pressed(:tab) or ui.is_pressed(:right) { app.change_tab(1) }
  if ui.is_pressed(:tab, mods: :shift) or ui.is_pressed(:left) { app.change_tab(-1) }
  if ui.is_pressed(:char('q')) { ui.quit() }
  ui.on_event(event => {
    :key(:char(char), :plain) = event else return false
    app.key(:char(char))
    true
  })

  ui.label(" Backspace undo  ↑↓ move  Del erase  ←→ step  q quit", style: dim)

  if app.alert is some(message) and alert_dialog(message, app.pile) { app.alert = none }
}

fn pile_keys(edit app: App) {
  if ui.is_pressed(:up) { app.pile.move_to(app.pile.cursor - 1) }
  if ui.is_pressed(:down) { app.pile.move_to(app.pile.cursor + 1) }
  if ui.is_pressed(:home) { app.pile.move_to(0) }
  if ui.is_pressed(:end) { app.pile.move_to(app.pile.numbers.size) }
  if ui.is_pressed(:backspace) { app.key(:undo) }
  if ui.is_pressed(:delete) { app.key(:erase) }
  if app.pile.current() is none and ui.is_pressed(:enter) { app.go_on() }
}

fn standing(count: Count, outcome: Outcome) {
  is_open = could_move(outcome.sharing, outcome.tally.unsettled) or outcome.has_open_tie()
  ui.column(padding: (1, 0), () => {
    ui.label(words.balance(outcome.tally, count.election.box))

    // Its height is fixed, so that the ballots above don't jump as the sentence changes.
    ui.column(height: :fixed(2), () => {
      style = Style { color: if is_open { :yellow } else { :green } }
      ui.text(words.prospect(count, outcome), style: style)
    })
  })
}

// Each tab says how many ballots await its step.
fn tab_bar(app: App) {
  ui.row(
    gap: 1,
    () => for step in Step.all {
      waiting = app.journal.count.awaiting(step)
      title = if waiting > 0 {
        "{words.step_title(step)} ({waiting})"
      } else {
        Text(words.step_title(step))
      }

      ui.label(" {title} ", style: Style { reverse: step == app.pile.step })
    },
  )
}

table instruction(step: Step) -> Str {
  :first_pass  => "Key what the paper says."
  :second_pass => "Key it again. The first pass is hidden."
  :recheck     => "The passes differ. Look again together."
  :committee   => "It's doubtful. Key the ruling."
}

fn pile_panel(count: Count, pile: Pile) {
  ui.panel(words.step_title(pile.step), width: :fill, padding: (1, 0), () => {
    if pile.current() is some(number) {
      heading = "Ballot {number}  ({pile.cursor + 1} of {pile.numbers.size})"
      ui.label(heading, style: Style { bold: true, color: :cyan })
      ui.text(instruction(pile.step))
      if pile.step is :recheck | :committee { earlier_entries(count, number, pile.step) }
    } else {
      ui.label(
        if pile.numbers.is_empty() { "No ballots here" } else { "End of the pile" },
        style: bold,
      )
      ui.text(what_is_next(count))
    }

    ui.separator()
    ui.with_size((_, rows) => {
      first = max(min(pile.cursor - rows * 2 / 3, pile.numbers.size - rows), 0)
      for at in first..min(first + rows, pile.numbers.size) { ballot_row(count, pile, at) }
    })
  })
}

fn what_is_next(count: Count) -> Text {
  step = next_step(count) else return "Every ballot is settled."
  "Enter: {words.step_title(step)}, {count.awaiting(step).with_noun("ballot", "ballots")} to do."
}

fn earlier_entries(count: Count, number: Size, current: Step) {
  for step in Step.all[..Int(current)] {
    mark = count.ballots[number - 1].entry(step) else continue
    ui.label("  {words.step_title(step).pad_end(13)}{words.mark_name(count.election, mark)}")
  }
}

// Only the pile's own step is shown, so that the second pass is blind.
fn ballot_row(count: Count, pile: Pile, at: Size) {
  number = pile.numbers[at]
  mark = count.ballots[number - 1].entry(pile.step)
  is_current = at == pile.cursor
  entry = if is_current and (mark is none or not pile.digits.is_empty()) {
    "{pile.digits}_"
  } else {
    words.mark_name(count.election, mark)
  }

  style = Style { reverse: is_current, color: if mark == :doubtful { :yellow } else { :usual } }
  ui.label("{"{number}".pad_start(6)}  {entry}", style: style)
}

fn lists_panel(count: Count, outcome: Outcome) {
  lists = count.election.lists
  ui.panel("Settled so far", width: :percent(45), padding: (1, 0), () => {
    list_row("Key", "", "Votes", "Seats", style: dim)
    ui.scroll_list("lists", lists.size, takes_focus: false, at => {
      share = outcome.sharing.shares[at]
      tie = if share.is_tied and outcome.has_open_tie() { "+?" } else { "" }
      list_row(list_key(at + 1, lists.size), lists[at], "{share.votes}", "{outcome.seats(at)}{tie}")
    })

    list_row("x", "invalid", "{outcome.tally.invalid}", "")
    list_row("d", "doubtful", "{count.awaiting(:committee)}", "")
  })
}

fn list_row(key: Str, name: Str, votes: Str, seats: Str, style: Style = Style {}) {
  ui.row(gap: 1, style: style, () => {
    ui.label(key, style: bold, width: :fixed(3))
    ui.label(name, width: :fill)
    ui.label(votes, align: :right, width: :fixed(6))
    ui.label(seats, align: :right, width: :fixed(5))
  })
}

// Returns true when it's dismissed. Enter doesn't do that, since it may be pressed without looking.
fn alert_dialog(message: Str, pile: Pile) -> Bool {
  var is_read = false
  ui.dialog("alert", "Stop", gap: 1, () => {
    ui.text(message, style: Style { color: :red, bold: true })
    place = if pile.current() is some(number) { ", and carry on from ballot {number}" } else { "" }
    ui.text("Keys aren't being counted. Press Esc{place}.")
    is_read = ui.is_pressed(:escape)
  })

  is_read
}
