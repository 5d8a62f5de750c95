// The seats so far, and whether the unsettled ballots could move one.
import system { FakeDisk }
import ../keys { backspace, left, right }
import ../model
import ../record
import ../samples { election, letters_for }
import ./desk { Desk }

with Fs, Disk, FileInfo, FileControl = FakeDisk.new()

// Expects the screen and the record to say what the model does of these votes and open ballots.
fn Desk.check_verdict(edit self, votes: [Int], open: Int, kind: Str) {
  count = copy @app.journal.count
  verdict = model.verdict(votes, count.election.seats, open)
  sentence = "The {open} {kind} {if open == 1 { "ballot" } else { "ballots" }} {verdict}"
  expect record.text(@app.journal).lines()[4].starts_with(sentence)

  frame = @frame()
  shown = frame.runs().flat_map(row => row.filter(run => run.text.contains("move a seat")))
  expect shown.size == 1 and shown[0].text.trim().starts_with(sentence)
  expect shown[0].style.color == if verdict.starts_with("COULD") { :yellow } else { :green }

  rows = frame.text().lines().map(line => line.replace("│", " ").words().list().join(" "))
  for list, holding in model.holdings(votes, count.election.seats) {
    seats = "{holding.won}{if holding.is_tied { "+?" } else { "" }}"
    expect rows.any(row => row.ends_with("{count.election.lists[list]} {votes[list]} {seats}"))
  }
}

test "each ruling updates whether a seat could move" {
  var desk = Desk.new(election(5, 1))
  expect desk.press("112dd\r112dd\r").contains("The 2 doubtful ballots COULD move a seat.")
  expect desk.press("1").contains("The 1 doubtful ballot can't move a seat.")
  expect desk.press("{backspace}22").contains("Every ballot is settled.")
}

test "the screen and the record follow the model, key by key" {
  (marks, seats) = (each("1111121311", "1212312312", "x3323x3231"), each(1..=4))
  rulings = each("111", "23x", "x33")
  var desk = Desk.new(election(13, seats)), votes = [0, 0, 0]
  _ = desk.press("ddd{marks}\rddd")
  for at, key in (marks + rulings).bytes {
    if at == marks.size { _ = desk.press("\r") }
    if at < marks.size {
      _ = desk.press(right)  // The second pass shows no totals.
      desk.check_verdict(votes, 13 - at, "unsettled")
      _ = desk.press(left)
    } else {
      desk.check_verdict(votes, 13 - at, "doubtful")
    }

    _ = desk.press("{Char(key)}")
    if key != 'x' { votes[key - '1'] += 1 }
  }
}

test "the steps show the seats after rule 3, and the color follows every rule" {
  var desk = Desk.counted("dd" + letters_for([13, 7, 5]))
  desk.nominate([1, 2, 3])
  _ = desk.press("m2\r{left}")
  expect desk.lists_panel()[1..4].map(row => row.words().list().join(" "))
    == ["1 Shop Floor 13 2", "2 Office 7 0", "3 Drivers 5 1"]

  var other = Desk.counted("dd" + letters_for([13, 7, 1]))
  other.nominate([1, 2, 3])
  _ = other.press("m1\r{left}")
  shown = other.frame().runs().flat_map(row => row.filter(run => run.text.contains("COULD")))
  expect shown.size == 1 and shown[0].style.color == :yellow
}
