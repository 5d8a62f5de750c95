// The state of the interface, and what the user can do to it.
import io
import ./ballot { Number, Step }
import ./count { Action, Count, Nomination, Refusal }
import ./input
import ./journal { Journal }
import ./pile { NothingToUndo, Pile, PileEnded, StrayKey, UnknownKey }
import ./record
import ./record_file
import ./round { Round }
import ./words

// The result tab shows the lines of the count record.
pub type Tab = keying(Pile) | result(List<Text>)

pub data Choice { list: Number, is_chosen: Bool = false }

pub table Question | title: Str {
  go_to            | "Go to ballot"
  box              | "Correct the number in the box"
  seats            | "Correct the number of seats"
  minimum          | "The minority gender's minimum of seats"
  list             | "Edit the candidates of which list?"
}

pub type Dialog =
  | ask_number(Question, typed: Text)
  | edit_candidates(list: Number, typed: Text)
  | decide_tie(Round, List<Choice>)
  | confirm_final
  | confirm_quit
  | record_saved

pub type Alert = message(Text) | refused(Refusal) | not_saved(io.Error)

pub data App {
  journal: Journal,
  tab: Tab,
  dialog: Dialog? = none,
  // A volunteer looks at the paper and not the screen, so after a key that wasn't counted, each
  // later one would land on the wrong ballot. An alert stops all keys until it's been read.
  alert: Alert? = none,
}

pub fn App.new(take journal: Journal) -> App {
  tab = new_tab(journal, next_step(journal.count))
  var app = App { journal, tab }
  if app.journal.was_torn {
    app.alert = :message("The last entry was cut short, and has been dropped.")
  }

  app
}

// The earliest step that some ballot awaits.
pub fn next_step(count: Count) -> Step? { Step.all.first_where(step => count.awaiting(step) > 0) }

// With no step, it's the result.
fn new_tab(journal: Journal, step: Step?) -> Tab {
  if step is some(chosen) { return :keying(Pile.new(journal.count, chosen)) }
  :result(record.text(journal).lines().map(line => Text(line)))
}

pub fn App.step(self) -> Step? {
  if @tab is :keying(pile) { pile.step } else { none }
}

// Whether keys go to a pile.
pub fn App.is_keying(self) -> Bool { @tab is :keying(_) and @dialog is none and @alert is none }

pub fn App.current_ballot(self) -> Number? {
  if @tab is :keying(pile) { pile.current() } else { none }
}

// Opens the tab that's this many places to the right, going round at the ends.
pub fn App.change_tab(edit self, places: Int) {
  position = if @step() is some(step) { Int(step) } else { Step.all.size }
  @tab = new_tab(@journal, Step.all.get((position + places).floor_mod(Step.all.size + 1)))
}

pub fn App.go_on(edit self) { @tab = new_tab(@journal, next_step(@journal.count)) }

pub type Keystroke = char(Char) | erase | undo | stray

pub fn App.key(edit self, keystroke: Keystroke) {
  :keying(pile) = edit @tab else return
  problem = attempt(() => match keystroke {
    :char(char) => pile.type_char(edit @journal, char)
    :erase => pile.erase(edit @journal)
    :undo => pile.undo(edit @journal)
    :stray => pile.refuse_stray_key()
  })

  if problem is some(alert) { @alert = alert }
}

// Makes a change, or returns the alert that says why it wasn't made.
fn attempt(
  change: fn() fails Refusal | io.Error | UnknownKey | StrayKey | PileEnded | NothingToUndo,
) -> Alert? {
  change() catch e {
    return match e {
      Refusal(refusal) => :refused(refusal)
      io.Error(problem) => :not_saved(problem)
      UnknownKey(key) =>
        :message("\"{key.typed}\" isn't a list's number, x for invalid or d for doubtful.")
      StrayKey(_) =>
        :message("That key has no use here. Key a list's number, x or d, with no Enter.")
      PileEnded(_) => :message("There are no more ballots in this pile.")
      NothingToUndo(_) =>
        :message("There's no key to take back. Use Up and Delete for an older entry.")
    }
  }

  none
}

// Carries out what a dialog asked for, and closes it. Returns false after an alert.
fn App.confirm(edit self, action: Action) -> Bool {
  if attempt(() => @journal.enter(action)) is some(alert) {
    @alert = alert
    return false
  }

  @dialog = none
  @tab = new_tab(@journal, @step())
  true
}

pub fn App.answer(edit self, question: Question, typed: Str) {
  {
    match question {
      :go_to => @go_to(typed)
      :box => _ = @confirm(:correct_box(input.parse_box(typed)))
      :seats => _ = @confirm(:correct_seats(input.parse_seats(typed)))
      :minimum => _ = @confirm(:set_minimum(input.parse_minimum(typed)))
      :list => @open_candidates(typed)
    }
  } catch mistake {
    @alert = :message(mistake.message)
  }
}

fn App.go_to(edit self, typed: Str) {
  if edit @tab is :keying(pile)
      and typed.trim().to_int() is some(wanted)
      and pile.numbers.find_where(number => number == wanted) is some(position) {
    pile.move_to(position)
    @dialog = none
  } else {
    @alert = :message("No ballot in this pile has that number.")
  }
}

// Once final it's refused here, before anyone has typed a whole list.
pub fn App.ask_about_candidates(edit self) {
  if @journal.count.final_at is none {
    @dialog = :ask_number(:list, "")
  } else {
    @alert = :refused(:already_final)
  }
}

fn App.open_candidates(edit self, typed: Str) {
  slates = @journal.count.slates
  if typed.trim().to_int() is some(list) and 1 <= list <= slates.size {
    @dialog =
      :edit_candidates(list, slates[list - 1].map(candidate => candidate.label()).join("\n"))
  } else {
    @alert = :refused(:no_such_list)
  }
}

pub fn App.save_candidates(edit self, list: Number, typed: Str) {
  candidates = input.parse_candidates(typed) catch mistake {
    @alert = :message(mistake.message)
    return
  }

  _ = @confirm(:set_candidates(Nomination { list, candidates }))
}

// q is next to 1, so it may be a slip. Like a wrong key, it drops the start of a list's number.
pub fn App.ask_about_quitting(edit self) {
  if edit @tab is :keying(pile) { pile.drop_digits() }
  @dialog = :confirm_quit
}

pub fn App.ask_about_tie(edit self) {
  tie = @journal.count.tie_to_decide() catch refusal {
    @alert = :refused(refusal)
    return
  }

  var choices = List<Choice>()
  for at, share in tie.sharing.shares {
    if share.is_tied { choices.push(Choice { list: at + 1 }) }
  }

  @dialog = :decide_tie(tie, choices)
}

pub fn App.decide_tie(edit self, choices: [Choice]) {
  _ = @confirm(:decide_tie(choices.filter(choice => choice.is_chosen).map(chosen => chosen.list)))
}

pub fn App.ask_about_final(edit self, now: Moment) {
  if @journal.count.refusal_of_new(:declare_final(now)) is some(refusal) {
    @alert = :refused(refusal)
  } else {
    @dialog = :confirm_final
  }
}

pub fn App.declare_final(edit self, now: Moment) {
  if @confirm(:declare_final(now)) { @save_record() }
}

pub fn App.save_record(edit self) {
  record_file.save_or_explain(@journal) catch failure {
    @alert = :message(words.capitalized("{failure.message}"))
    return
  }

  @dialog = :record_saved
}
