import io
import system { FakeDisk }
import ./samples { counted, election, new_journal, numbered_lists }

with Fs, Disk, FileInfo, FileControl = FakeDisk.new()

fn Pile.type_all(edit self, edit journal: Journal, keys: Str) {
  for char in keys.chars { @type_char(edit journal, char) }
}

fn first_pass(journal: Journal) -> List<Mark?> {
  journal.count.ballots.map(ballot => ballot.first_pass)
}

test "each key enters one ballot, until the pile ends" {
  var journal = new_journal(election(4, 1)), pile = Pile.new(journal.count, :first_pass)
  pile.type_all(edit journal, "3xD1")
  expect first_pass(journal) == [:vote(3), :invalid, :doubtful, :vote(1)]
  expect pile.type_char(edit journal, '1') fails PileEnded {}
}

test "a key that's wrong or isn't saved stays on its ballot" {
  var journal = new_journal(election(2, 1)), pile = Pile.new(journal.count, :first_pass)
  unknown = each('0', 'z', '٣')
  expect pile.type_char(edit journal, unknown) fails UnknownKey { .. }
  expect pile.type_char(edit journal, '4') fails count.Refusal.no_such_list
  Fs.free_bytes = 0
  expect pile.type_char(edit journal, '1') fails io.Error { .. }
  expect pile.current() == 1 and first_pass(journal) == [none, none]
}

test "after a correction, keying goes on where it left off, and undo goes back" {
  var journal = new_journal(election(4, 1)), pile = Pile.new(journal.count, :first_pass)
  pile.type_all(edit journal, "111")
  pile.move_to(0)
  pile.type_all(edit journal, "2")
  expect pile.current() == 4 and first_pass(journal) == [:vote(2), :vote(1), :vote(1), none]

  pile.undo(edit journal)
  pile.undo(edit journal)
  expect pile.current() == 3 and first_pass(journal) == [:vote(1), :vote(1), none, none]
}

test "a run of entries can be erased" {
  var journal = new_journal(election(3, 1)), pile = Pile.new(journal.count, :first_pass)
  pile.type_all(edit journal, "123")
  pile.move_to(1)
  pile.erase(edit journal)
  expect pile.current() == 2
  pile.move_to(2)
  pile.erase(edit journal)
  expect first_pass(journal) == [:vote(1), none, none]
}

test "with more than nine lists, a vote takes two digits" {
  many = election(3, 1, numbered_lists(12))
  var journal = new_journal(many), pile = Pile.new(journal.count, :first_pass)
  pile.type_all(edit journal, "01121")
  pile.undo(edit journal)
  pile.type_all(edit journal, "x")
  expect first_pass(journal) == [:vote(1), :vote(12), :invalid]
}

expect Pile.new(counted("1d2d", 1), :committee).numbers == [2, 4]
expect Pile.new(counted("1d2d", 1), :recheck).current() is none
