// Corrections, ties, the declaration and the record.
import io
import system { FakeDisk }
import ../keys { backspace, down, end, escape, left, right, up }
import ../samples { election, letters_for, slate, two_lists }
import ./desk { Desk }

with Fs, Disk, FileInfo, FileControl = FakeDisk.new()

// In a tie between two lists.
const choose_first = " {down}{down}\r"
const choose_second = "{down} {down}\r"

test "a box that was miscounted, and the seats, can be corrected" {
  var desk = Desk.new(election(3, 1))
  expect desk.press("12{left}b0\r").contains("The box holds 1 to")
  expect desk.press("{escape}{backspace}2\r").contains("2 unsettled = 2 in the box")
  expect desk.press("n5\r").contains("Seats (5)")
}

test "the minimum is from 0 to the seats, which can't then go below it" {
  var desk = Desk.counted(letters_for([10, 7, 4]))
  _ = desk.press("m3\r")
  expect desk.press(each("m4\r", "m-1\r", "m\r", "n2\r")).contains("The minimum ")
  expect desk.app.alert is not none
  expect desk.app.journal.count.minimum == 3 and desk.app.journal.count.election.seats == 3
}

test "the result says why a tie, a smaller box or the declaration is refused" {
  (keys, reason) = each(
    ("t", "There's no tie to decide."),
    ("b4\r", "A ballot with a higher number has been keyed. Erase its entries first."),
    ("m1\rf", "Every list needs its candidates first. Press c to enter them."),
    ("fy\rt", "The result is final, so nothing can be changed."),
  )
  var desk = Desk.counted("11122", 2, two_lists)
  _ = desk.press(keys)
  expect desk.alert_text().contains(reason)
}

test "a minimum waits for the candidates" {
  var desk = Desk.counted("11122", 2, two_lists)
  _ = desk.press("m1\r")
  expect desk.section("Minimum").last() == "It takes effect once every list has a candidate."
}

test "the committee decides a tie, and the result is declared and saved" {
  var desk = Desk.new(election(2, 1))
  expect desk.press("12\r12\rf").contains("has to decide the tie first")
  expect desk.press("{escape}t {down} {down}\r").contains("Choose one of the tied lists")
  expect desk.press("{escape}{up}{up} {down}{down}\r").contains("The committee decided for Office.")
  expect desk.press("f{escape}").contains("not final")
  expect desk.press("fy").contains("count/record.txt")
  expect io.read_text("count/record.txt").contains("FINAL")
  expect desk.press("\r{left}{left}{left}{up}1").contains("The result is final")
}

test "t takes one tie at a time, says what being chosen means, and then starts over" {
  var desk = Desk.counted(letters_for([3, 3, 1]))
  desk.nominate([1, 2, 3])
  expect desk.press("m2\rt").contains("A chosen list gets a seat.")
  expect desk.press("{choose_first}f").contains("has to decide the tie first")
  expect desk.press("{escape}t").contains("A chosen list's candidate STEPS BACK")
  expect desk.press("{choose_second}f").contains("has to decide the tie first")
  expect desk.section("Seats (3)")[1..] == ["1 Shop Floor 3 2", "2 Office 3 1", "3 Drivers 1 0"]
  expect desk.press("{escape}t").contains("A chosen list gets a seat for its next marked")
  expect desk.press("{choose_second}f").contains("Declare the result final?")
  expect desk.section("Seats (3)")[1..] == ["1 Shop Floor 3 2", "2 Office 3 0", "3 Drivers 1 1"]
  expect desk.section("Tie") == [
    "Shop Floor and Office tie for the last seat.",
    "The committee decided for Shop Floor.",
    "Shop Floor (S1, 3 / 1) and Office (O1, 3 / 1) tie for being the last to step back.",
    "The committee chose Office to step back.",
    "Shop Floor (3 / 3) and Drivers (1 / 1) tie for the last freed seat.",
    "The committee decided for Drivers.",
  ]

  _ = desk.press("{escape}t{choose_first}")
  expect desk.section("Tie")[3..] == ["It hasn't been decided."]
  _ = desk.press("t{choose_first}")
  expect desk.section("Tie")[3..] == ["The committee chose Shop Floor to step back."]

  _ = desk.press("c3\r{up}x\t\r")
  expect desk.app.journal.count.slates[2] == slate("D1x D2*")
  expect desk.section("Tie")[1..] == ["It hasn't been decided."]
}

test "two of three tied lists are chosen to step back" {
  var desk = Desk.counted(letters_for([3, 3, 3]))
  for at, names in ["S1\nS2*", "O1\nO2*", "D1\nD2*"] { _ = desk.paste_names(at + 1, names) }
  _ = desk.press("m2\r")
  expect desk.section("Tie")[0]
    == "Shop Floor (S1, 3 / 1), Office (O1, 3 / 1) and Drivers (D1, 3 / 1) tie for being the last 2 to step back."

  expect desk.press("t {down}{down}{down}\r").contains("Choose one of the tied lists")
  _ = desk.press("{escape}{up} {down}\r")
  expect desk.section("Elected")[..7]
    == ["1 Shop Floor", "S2*", "2 Office", "O1", "3 Drivers", "D2*", "Vacant seats: 0"]
}

test "two of three tied lists are chosen for the freed seats" {
  var desk =
    Desk.counted(letters_for([6, 1, 1, 1]), 2, ["Shop Floor", "Office", "Drivers", "Stores"])
  for at, names in ["S1\nS2", "O1*", "D1*", "T1*"] { _ = desk.paste_names(at + 1, names) }
  _ = desk.press("m2\r")
  expect desk.section("Tie")[0]
    == "Office (1 / 1), Drivers (1 / 1) and Stores (1 / 1) tie for the last 2 freed seats."

  _ = desk.press("t {down}{down} {down}\r")
  expect desk.section("Elected")[..5] == ["2 Office", "O1*", "4 Stores", "T1*", "Vacant seats: 0"]
  expect desk.section("Seats (2)")[1..]
    == ["1 Shop Floor 6 0", "2 Office 1 1", "3 Drivers 1 0", "4 Stores 1 1"]
}

test "the result can't be declared while a ballot is unsettled" {
  var desk = Desk.new(election(2, 1))
  expect desk.press("1d\r1d\r{right}").contains("PROVISIONAL")
  expect desk.press(each("fy", "t")).contains("still unsettled")
  expect desk.app.journal.count.final_at is none
}

test "a final result on the screen ends with the fingerprint" {
  var desk = Desk.new(election(6, 2, two_lists))
  expect not desk.press("1121xd\r1122xd\r1\r2\r{end}").contains("fingerprint")
  screen = desk.press("fy\r{end}")
  expect screen.contains("Journal fingerprint (SHA-256)")
  expect io.read_text("count/record.txt").lines().last() is some(digest)
    and digest.size == 64
    and screen.contains(digest)
}

test "a record that can't be saved is reported, and can be saved later" {
  var desk = Desk.new(election(1, 1), "1\r1\r")
  Fs.free_bytes = 0
  expect desk.press("s").contains("not its record")
  Fs.free_bytes = 1_000_000
  expect desk.press("{escape}s").contains("count/record.txt")
}
