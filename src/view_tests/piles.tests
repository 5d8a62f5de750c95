// Keying ballots, and going from step to step.
import io
import system { FakeDisk }
import ../journal
import ../keys { backspace, delete, down, end, escape, home, left, right, up }
import ../record
import ../samples { election, two_lists }
import ./desk { Desk }

with Fs, Disk, FileInfo, FileControl = FakeDisk.new()

test "two passes, a recheck and a ruling settle the box" {
  var desk = Desk.new(election(4, 1))
  expect desk.press("12xd").contains("Enter: Second pass, 4 ballots to do.")

  recheck = desk.press("\r13xd\r")
  expect recheck.contains("1 valid + 1 invalid + 2 unsettled = 4 in the box")
  expect recheck.contains("Ballot 2  (1 of 1)")
  expect recheck.contains("First pass   2 Office") and recheck.contains("Second pass  3 Drivers")
  expect desk.press("3\r").contains("Ballot 4  (1 of 1)")
  expect desk.press("1").contains("3 valid + 1 invalid + 0 unsettled")
}

test "g goes to a ballot by its number" {
  var desk = Desk.new(election(500, 1))
  expect desk.press("g501\r").contains("No ballot in this pile")
  expect desk.press("{escape}{backspace}\r2").contains("50  2 Office")
}

test "Backspace doesn't reach a key from before the step was opened, but Home does" {
  var desk = Desk.new(election(5, 2, two_lists), "11{right}{left}{backspace}")
  expect desk.alert_text()
    .contains("There's no key to take back. Use Up and Delete for an older entry.")
  expect desk.alert_text().contains("Press Esc, and carry on from ballot 3.")

  expect desk.press("{escape}{home}2").contains("Ballot 3  (3 of 5)")
  expect desk.app.journal.count.ballots.map(ballot => ballot.first_pass)
    == [:vote(2), :vote(1), none, none, none]
}

test "in a new count, the later steps have nothing to key" {
  var desk = Desk.new(election(5, 2, two_lists), "{right}1")
  expect desk.alert_text().contains("This ballot hasn't been through the step before.")
  expect io.read_text("count/journal.jsonl").lines().size == 1

  recheck = desk.press("{escape}{right}")
  expect desk.app.step() == :recheck and recheck.contains("No ballots here")
  expect recheck.contains("Enter: First pass, 5 ballots to do.")
}

test "Enter goes back to a ballot that was erased" {
  var desk = Desk.new(election(3, 1))
  expect desk.press("111{up}{up}{delete}{end}\r").contains("Ballot 2  (2 of 3)")
}

test "a key too many doesn't spill into the second pass" {
  var desk = Desk.new(election(2, 1))
  expect desk.press("111").contains("no more ballots")
  expect desk.app.journal.count.awaiting(:second_pass) == 2
}

test "the first pass can't be made to match the second" {
  var desk = Desk.new(election(1, 1))
  expect desk.press("1\r2{left}{up}2").contains("later entry")
  expect desk.app.journal.count.awaiting(:recheck) == 1
}

test "a full disk stops the keying" {
  var desk = Desk.new(election(5, 1))
  Fs.free_bytes = 0
  expect desk.press("1").contains("couldn't be saved") and desk.app.current_ballot() == 1
}

// Whole counts are among these, since single keys would seldom reach a tie or a final result.
const moves: List<Text> = [
  "1",
  "2",
  "3",
  "x",
  "d",
  "7",
  "\r",
  "\t",
  " ",
  "t",
  "f",
  "fy",
  "s",
  "b2\r",
  "b4\r",
  "n1\r",
  "m1\r",
  "c2\r",
  "c1\rA\rB*\t\rc2\rC\t\rc3\rD*\t\r",
  "g2\r",
  up,
  down,
  left,
  right,
  delete,
  backspace,
  escape,
  escape,
  "12x\r12x\r",
  "12d\r13d\r",
  "t {down}{down}\r",
]

test "whatever is pressed, the journal matches the screen's count" (choices: List<u8>) {
  var desk = Desk.new(election(3, 1), each("", "12d\r13d\r", "12x\r12x\r", "112\r112\r"))
  for choice in choices.first_items(40) {
    _ = desk.press(moves[choice % moves.size])
    count = desk.app.journal.count
    expect journal.open("count") is some(saved) and saved.count == count
    if desk.app.tab is :result(lines) {
      expect "{lines.join("\n")}\n" == record.text(desk.app.journal)
    }

    outcome = count.outcome()
    if count.final_at is not none and outcome.tally.votes.sum() > 0 {
      expect outcome.tally.unsettled == 0
      expect outcome.seats(0) + outcome.seats(1) + outcome.seats(2) == count.election.seats
    }
  }
}
