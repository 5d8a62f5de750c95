// Long names, long paths and odd screens.
import system { FakeDisk }
import ../count { Name }
import ../keys { backspace, escape, page_down, right }
import ../samples { election }
import ./desk { Desk }

with Fs, Disk, FileInfo, FileControl = FakeDisk.new()

type Cells = Int where 0 <= it <= 100

// All that can be read beside a list's key, leaving out spaces and the numbers of votes and seats.
fn Desk.name_by_key(edit self, key: Str) -> Text {
  var name = "", is_its_row = false
  for row in @lists_panel() {
    if not row.starts_with(" ") { is_its_row = row.starts_with("{key} ") }
    for char in row.chars {
      if is_its_row and char != ' ' and not char.is_digit() { name.push_char(char) }
    }
  }

  name
}

test "two long names that start alike can be read in all four steps" {
  var desk = Desk.new(election(6, 2, ["Independent List Warehouse", "Independent List Office"]))
  _ = desk.press(right.repeat(each(0..4)))
  expect desk.name_by_key("1") == "IndependentListWarehouse"
  expect desk.name_by_key("2") == "IndependentListOffice"
  expect desk.frame().text().contains("Warehouse")
}

test "scrolling shows the last list's name whole" {
  name =
    each("Independent List Warehouse", "Schwerbehindertenvertretung", "独立候选人名单仓库和办公室")
  lists = each(1, 5, 12, 40)
  var desk = Desk.new(election(6, 2, List.filled_by(lists, at => Name("{name} {at + 1}"))))
  _ = desk.press(right.repeat(each(0..4)) + page_down.repeat(lists))
  expect desk.name_by_key("{lists}") == name.replace(" ", "")
}

test "scrolling passes every word of every name, even one that's taller than the screen" {
  (lists, length) = (each(1, 12), each(1, 3, 8, 60))
  names = List.filled_by(lists, list => List.filled_by(length, word => "<{list}.{word}>"))
  var desk = Desk.new(election(6, 2, names.map(name => Name(name.join(" ")))))
  var seen = desk.press(right.repeat(each(0..2)))
  for _ in 0..40 { seen.add(desk.press(page_down)) }
  for name in names { expect name.filter(word => not seen.contains(word)) == [] }
}

test "a recheck shows the ends of the names that the passes keyed" {
  var desk = Desk.new(election(6, 2, [
    "Independent List Warehouse North",
    "Independent List Warehouse South",
  ]))
  screen = desk.press("1{right}2{right}")
  pile = screen.lines().map(line => line.cut_text("││").0).join("\n")
  expect pile.contains("North") and pile.contains("South")
}

test "the alert for an entry that isn't saved fits, however long the folder's path is" {
  var folder: Path = "count"
  for _ in 0..each(0, 1, 30) { folder = "{folder}/{"a".repeat(100)}" }
  (saved, unsaved) = each(("", "1"), ("1", backspace), ("1\r1\r", "n2\r"), ("1\r1\r", "fy"))
  var desk = Desk.new(election(1, 1), saved, folder)
  Fs.free_bytes = 0
  _ = desk.press(unsaved)

  alert = desk.alert_text()
  expect alert.contains("That couldn't be saved, so it isn't counted:")
  expect alert.contains(
    "If the program ends before another key is saved, check this entry at the next start."
  )
  expect alert.contains("Press Esc.")
  expect alert.contains("carry on from ballot 1.") == saved.is_empty()
  expect alert.contains("Press Esc. Then carry on") == saved.is_empty()
}

test "a screen of any size can be drawn" (columns: Cells, rows: Cells) {
  var desk = Desk.new(election(3, 1))
  desk.session.resize((columns, rows))
  for keys in ["12d", "\r13d\r", "2\r", "7", escape, "x\r", "c1\rA\rB", escape, "t"] {
    _ = desk.press(keys)
  }

  expect desk.app.dialog is some(:decide_tie(_, _))
}
