// The warning that the passes are out of step.
import system { FakeDisk }
import ../count { Name }
import ../keys { backspace, delete, down, left, right }
import ../samples { election }
import ./desk { Desk }

with Fs, Disk, FileInfo, FileControl = FakeDisk.new()

const box_of_twelve = "121322131231"
const fourth_skipped = "12122131231x"

// Keys both passes, and opens Recheck.
const to_the_slip = "{box_of_twelve}\r{fourth_skipped}{right}"

// Returns the ballots in the warning, which has to be yellow, whole and alone under the steps.
fn Desk.warning(edit self) -> (Int, Int)? {
  frame = @frame()
  if not frame.text().contains("out of step") {
    expect frame.text().lines()[2].starts_with("╭")
    return none
  }

  line = frame.text().lines()[2].trim()
  [from, to] = line.trim_suffix(".").words().filter_map(word => word.to_int())
    else panic("the line has two numbers")
  expect line == "The passes may be out of step from ballot {from} to ballot {to}."
  expect frame.runs()[2].all(run => run.text.is_blank() or run.style.color == :yellow)
  (from, to)
}

test "a skipped paper gives a warning on Recheck, Committee, the result and First pass" {
  var desk = Desk.new(election(12, 3), to_the_slip)
  expect desk.press(right.repeat(each(0..4))).contains("Recheck (8)")
  expect desk.warning() == (4, 11)
}

test "the warning stops no key, and stays until the slip's last recheck" {
  var desk = Desk.new(election(12, 3), to_the_slip)
  for at, key in "321312".chars.list() {
    expect desk.press("{key}").contains("Recheck ({7 - at})") and desk.warning() == (4, 11)
  }

  expect desk.press("3").contains("Ballot 12  (8 of 8)") and desk.warning() is none
  expect desk.press(backspace).contains("Recheck (2)") and desk.warning() == (4, 11)
}

test "Recheck names the slip, or has no warning" {
  cases: List<(Text, Text, Int, (Int, Int)?)> = [
    (box_of_twelve, "121332213123", 7, (5, 12)),
    ("1xd21xd3", "xd21xd33", 7, (1, 7)),
    ("111111111111", "222222111111", 6, none),
    ("2121213", "2212121", 6, (2, 7)),
  ]
  (first, second, waiting, expected) = each(cases)
  var desk = Desk.new(election(first.size, 3), "{first}\r{second}{right}")
  expect desk.press("").contains("Recheck ({waiting})") and desk.warning() == expected
}

test "the warning comes with the fourth difference, before the second pass is done" {
  var desk = Desk.new(election(12, 3), "{box_of_twelve}\r1212213{right}")
  expect desk.press("").contains("Recheck (3)") and desk.warning() is none
  expect desk.press("{left}1{right}").contains("Recheck (4)") and desk.warning() == (4, 8)
}

test "an erased entry breaks the slip" {
  var desk = Desk.new(election(12, 3), to_the_slip)
  expect desk.press("{left}g8\r{delete}{right}").contains("Recheck (7)") and desk.warning() is none
}

test "once one slip is rechecked, the warning names the next" {
  var desk = Desk.new(election(15, 3), "123121331232131\r231211331123213{right}")
  expect desk.warning() == (1, 5)
  _ = desk.press("12312")
  expect desk.warning() == (10, 15)
}

test "keying the slipped papers again, as README.md advises, leaves nothing to recheck" {
  var desk = Desk.new(election(12, 3), to_the_slip)
  _ = desk.press("{left}g4\r{"{delete}{down}".repeat(9)}g4\r{box_of_twelve[3..]}")
  expect desk.press("\r").contains("12 valid + 0 invalid + 0 unsettled") and desk.warning() is none
}

test "a slip doesn't show in the second pass, even on coming back to it" {
  keys = fourth_skipped.chars.map(key => "{key}") + ["{right}{left}"]
  seen = [box_of_twelve, fourth_skipped].map(first => {
    var desk = Desk.new(election(12, 3), "{first}\r")
    desk.screens(keys)
  })

  expect seen[0] == seen[1]
}

test "with the warning, everything else still fits, even beside long names" {
  names = List.filled_by(3, at => Name("{"Independent List Warehouse ".repeat(3)}{at + 1}"))
  var desk = Desk.new(election(12, 3, names), "{box_of_twelve}\r{fourth_skipped}\rd")
  (steps, in_the_panel) = each((0, " 6  _"), (1, " 4  _"), (2, "Seats (3)"), (3, "End of the pile"))
  screen = desk.press(right.repeat(steps))
  expect desk.warning() == (4, 11) and screen.contains(in_the_panel)
  expect screen.contains("12 in the box") and screen.contains("As it stands, there's a tie.")
  expect screen.lines()[0].contains("Harbor Works") and screen.lines()[23].contains("q quit")
}
