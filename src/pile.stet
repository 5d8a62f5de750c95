// The ballots that one step works through, and the keys that enter them.
import ./ballot { Mark, Number, Step }
import ./count { Count, Entry }
import ./journal { Journal }

pub type Pile {
  pub readonly step: Step,
  pub readonly numbers: List<Number>,
  // A position in `numbers`, or its size once the end has been reached.
  pub readonly cursor: Size = 0,
  // The start of a list's number, where there are more than nine lists.
  pub readonly digits: Text = "",
  undo_history: List<Undo> = [],
}

data Undo { cursor: Size, entry: Entry }

pub data UnknownKey { typed: Text }

// Both passes go through the whole box. The cursor starts at the first ballot that has no entry.
pub fn Pile.new(count: Count, step: Step) -> Pile {
  var numbers = List<Number>()
  for at, ballot in count.ballots {
    if step is :first_pass | :second_pass or ballot.has_reached(step) { numbers.push(at + 1) }
  }

  var pile = Pile { step, numbers }
  pile.skip_keyed(count)
  pile
}

pub fn Pile.current(self) -> Number? { @numbers.get(@cursor) }

// Moves to this position, or to the nearer end.
pub fn Pile.move_to(edit self, position: Int) {
  @cursor = position.clamp(0, @numbers.size)
  @digits.clear()
}

// After a correction, the next key mustn't land on a ballot that has been keyed.
fn Pile.skip_keyed(edit self, count: Count) {
  while @current() is some(number) and count.ballots[number - 1].entry(@step) is not none {
    @cursor += 1
  }
}

// Every list's key has as many digits as the last list's, so none needs Enter.
pub fn list_key(list: Number, list_count: Size) -> Text { list.zero_pad("{list_count}".size) }

pub fn Pile.type_char(edit self, edit journal: Journal, char: Char) {
  typed = "{replace(edit @digits, "")}{char}"
  list_count = journal.count.election.lists.size
  if typed == "x" or typed == "X" { return @enter(edit journal, :invalid) }
  if typed == "d" or typed == "D" { return @enter(edit journal, :doubtful) }
  if not char.is_digit() { fail UnknownKey { typed } }
  if typed.size < "{list_count}".size { return @digits.add(typed) }

  list = typed.to_int() else fail UnknownKey { typed }
  @enter(edit journal, :vote(Number.of(list) else fail UnknownKey { typed }))
}

pub fn Pile.drop_digits(edit self) { @digits.clear() }

pub data StrayKey {}

// Like any wrong key, it takes with it the start of a list's number.
pub fn Pile.refuse_stray_key(edit self) {
  @digits.clear()
  fail StrayKey {}
}

// The cursor stays, since the next key is likely to be this ballot's right entry.
pub fn Pile.erase(edit self, edit journal: Journal) {
  @replace_entry(edit journal, none)
  @digits.clear()
}

fn Pile.enter(edit self, edit journal: Journal, mark: Mark) {
  @replace_entry(edit journal, mark)
  @skip_keyed(journal.count)
}

pub data PileEnded {}

fn Pile.replace_entry(edit self, edit journal: Journal, mark: Mark?) {
  ballot = @current() else fail PileEnded {}
  before = Entry { ballot, step: @step, mark: journal.count.ballots[ballot - 1].entry(@step) }
  if mark != before.mark { journal.enter(:key(Entry { ..before, mark })) }
  @undo_history.push(Undo { cursor: @cursor, entry: before })
}

pub data NothingToUndo {}

// Takes back the last key, and returns to its ballot.
pub fn Pile.undo(edit self, edit journal: Journal) {
  if not @digits.is_empty() { return @digits.clear() }
  last = @undo_history.last() else fail NothingToUndo {}
  if journal.count.ballots[last.entry.ballot - 1].entry(@step) != last.entry.mark {
    journal.enter(:key(last.entry))
  }

  @cursor = last.cursor
  _ = @undo_history.pop()
}
