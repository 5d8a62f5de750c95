// The editor of a list's candidates.
import io
import system { FakeDisk }
import unicode
import extra/tui
import ../keys { backspace, down, end, escape, page_down, pasted, up }
import ../record
import ../samples { letters_for, slate, two_lists }
import ./desk { Desk, all_events }

with Fs, Disk, FileInfo, FileControl = FakeDisk.new()

const three_names = "Anna Meier\nAyşe Yılmaz\nİpek"

test "c needs a list's number" {
  var desk = Desk.counted("1")
  expect desk.press("c{each("", "0", "4", "x", "-9223372036854775808")}\r")
    .contains("No list has that number.")
}

test "candidates can be pasted, with any line ending" {
  var desk = Desk.counted("1")
  names = " A\t||\u{a0}B*\t|C **|".replace("|", each("\n", "\r", "\r\n"))
  _ = desk.paste_names(3, names)
  expect desk.app.journal.count.slates[2] == slate("A B* C*")
}

test "forty long names can be pasted, the last edited, and each read whole" {
  var desk = Desk.counted(letters_for([10, 7, 4]))
  desk.nominate([2, 3])
  var names = List.filled_by(40, at => unicode.pad_end("{at + 10} Zoë Müller de la Peña ", 60, 'é'))
  editing = desk.press("c1\r{pasted(names.join("\r"))}")
  expect editing.contains(names[39]) and editing.contains("Esc cancels.")
  expect desk.press(up.repeat(39)).contains(names[0])

  names[39] = "{names[39].trim_suffix("é")}x*"
  expect desk.press("{down.repeat(39)}{backspace}x*").contains(names[39])
  var seen = desk.press("\t\r")
  for _ in 0..4 { seen.add(desk.press(page_down)) }
  _ = desk.press("s")
  saved = io.read_text("count/record.txt")
  expect names.filter(name => not seen.contains(name) or not saved.contains(name)) == []
}

test "in the editor, no Alt key types its letter" {
  var desk = Desk.counted("1")
  _ = desk.press("c1\r")
  for event in all_events(each(tui.Mods.alt, :ctrl_alt)) {
    if event is :key(_, _) { desk.session.send_event(event) }
  }

  _ = desk.frame()
  expect desk.app.dialog is some(:edit_candidates(1, typed)) and typed.is_blank()
}

test "candidates that can't be saved don't count, and stay to be saved later" {
  var desk = Desk.counted("1")
  Fs.free_bytes = 0
  expect desk.press("c1\rA\rB\t\r").contains("couldn't be saved")
  expect desk.app.journal.count.slates[0].is_empty()
  Fs.free_bytes = 1_000_000
  _ = desk.press("{escape}\t\r")
  expect desk.app.journal.count.slates[0] == slate("A B")
}

test "spaces and invisible characters don't hide a closing *" {
  var desk = Desk.counted("11122", 2, two_lists)
  _ = desk.paste_names(1, "Sam\nAnna*")
  mark =
    each("*\u{200b}", "*\u{feff}", "*\u{2060}", "*\u{ad}", "*\u{fe0f}", "* \u{200b}", " *", "**")
  _ = desk.press("m1\r")
  _ = desk.paste_names(2, "Olaf\nBea{mark}")
  expect desk.section("Elected")[..4] == ["1 Shop Floor", "Sam", "2 Office", "Bea*"]
  expect desk.section("Seats (2)")[1..] == ["1 Shop Floor 3 1", "2 Office 2 1"]
}

test "a * that doesn't close its line is refused by the line's number, and nothing is lost" {
  var desk = Desk.counted("11122", 2, two_lists)
  _ = desk.paste_names(1, "Sam\nAnna*")
  (above, number) = each(("Olaf\n", 2), ("\nOlaf\n \n", 4))
  typed = "{above}{each("Bea (*)", "*Bea", "Bea*,", "Bea*\u{2800}")}"
  entries = io.read("count/journal.jsonl")
  _ = desk.paste_names(2, typed)
  expect desk.alert_text().contains("The * on line {number} isn't at its end.")
  _ = desk.press(escape)
  expect desk.app.alert is none and desk.app.dialog == :edit_candidates(2, typed)
  expect io.read("count/journal.jsonl") == entries
}

test "a repeated or empty name is refused, and is still there to mend or cancel" {
  var desk = Desk.counted(letters_for([10, 7, 4]))
  desk.nominate([1, 2, 3])
  (wrong, alert) = each(("s3", "Two candidates are called s3."), ("*", "A name can't be blank"))
  expect desk.press("c2\r\r{wrong}\t\r").contains(alert)
  _ = desk.press(escape)
  expect desk.app.dialog == :edit_candidates(2, "O1\nO2\n{wrong}")

  mended = "{backspace.repeat(wrong.size)}\r  O3 * \t\r"
  (keys, names) = each((Text(escape), "O1 O2"), (mended, "O1 O2 O3*"))
  _ = desk.press(keys)
  expect desk.app.dialog is none and desk.app.journal.count.slates[1] == slate(names)
}

test "a name is refused again, however it's spaced and whichever i it has" {
  var desk = Desk.counted("11122", 2, two_lists)
  _ = desk.paste_names(1, three_names)
  name = each(
    "Anna\u{a0}Meier",
    "Anna\u{202f}Meier",
    "Anna  Meier",
    "Anna Mei\u{ad}er",
    "Anna Meier\u{200b}",
    "Ayşe YILMAZ",
    "ipek",
  )
  entries = io.read("count/journal.jsonl")
  expect desk.paste_names(2, name).contains("Two candidates are called")
  expect desk.app.journal.count.slates[1].is_empty() and io.read("count/journal.jsonl") == entries
}

test "another spelling is another person, and is shown as it was typed" {
  var desk = Desk.counted("11122", 2, two_lists)
  _ = desk.paste_names(1, three_names)
  name = each("Anna Meier (Stores)", "AnnaMeier", "Änna Meier", "Ol\u{ad}af  B\u{131}rk\u{200b}")
  _ = desk.paste_names(2, name)
  expect record.text(desk.app.journal).contains("2 Office\n  {name}\nVacant seats: 0")
}
