// The second pass is blind.
import system { FakeDisk }
import ../keys { backspace, delete, down, end, escape, right, up }
import ../samples { election, two_lists }
import ./desk { Desk }

with Fs, Disk, FileInfo, FileControl = FakeDisk.new()

type MarkKey = Int where 0 <= it < 4

test "the second pass doesn't show the first" {
  var desk = Desk.new(election(2, 1))
  after_one_pass = desk.press("12\r")
  var other = Desk.new(election(2, 1))
  expect other.press("dx\r") == after_one_pass
}

test "the second pass doesn't show whether it agrees, until Enter" {
  keys: List<Text> = ["1", "1", "2", "2", "x", "d"]
  var desk = Desk.new(election(6, 2, two_lists), "1121xd\r")
  screens = desk.screens(keys)
  after = desk.press("\r")
  expect after.contains("Recheck (1)")
  expect after.contains("3 valid + 1 invalid + 2 unsettled = 6 in the box")

  var other = Desk.new(election(6, 2, two_lists), "222222\r")
  expect other.screens(keys) == screens
  other_after = other.press("\r")
  expect other_after.contains("Recheck (4)")
  expect other_after.contains("2 valid + 0 invalid + 4 unsettled = 6 in the box")
}

test "the second pass shows the keys, its own entries and the numbers for both passes" {
  var desk = Desk.new(election(6, 2, two_lists))
  screen = desk.press("1xd21{right}1xd1")
  expect screen.lines()[1].words().list().join(" ")
    == "First pass (1) Second pass (1) Recheck Committee Result"
  expect desk.lists_panel().map(row => Text(row.trim())).filter(row => row != "")
    == ["Key", "1   Shop Floor", "2   Office", "x   invalid", "d   doubtful"]
  expect screen.contains("3  doubtful") and screen.contains("4  1 Shop Floor")
  expect not screen.contains("in the box") and not screen.contains("seat")
  expect desk.press(end).contains("Enter goes on.")
}

test "whatever the first pass keyed, the second looks the same" (
  first_passes: [[MarkKey; 6]; 2],
  choices: List<u8>,
) {
  in_a_pile: List<Text> = [
    "1",
    "2",
    "x",
    "d",
    "12xd",
    "7",
    "g2\r{escape}{escape}",
    up,
    down,
    end,
    delete,
    backspace,
    escape,
    escape,
  ]
  keys = choices.first_items(30).map(choice => in_a_pile[choice % in_a_pile.size])
  seen = first_passes.map(marks => {
    var desk = Desk.new(election(6, 2, two_lists))
    _ = desk.press(marks.map(mark => "{Char("12xd"[mark])}").join("") + "\r")
    desk.screens(keys)
  })

  expect seen[0] == seen[1]
}
