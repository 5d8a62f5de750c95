// A Session runs the view with no terminal.
import io
import system { FakeDisk }
import unicode
import ./count { Election, ListNames, Name }
import ./journal
import ./model
import ./record
import ./samples {
  election, example_slates, letters_for, numbered_lists, slate, three_lists, two_lists,
}
import ./seats { Seats }

with Fs, Disk, FileInfo, FileControl = FakeDisk.new()

const up = "\x1b[A"
const down = "\x1b[B"
const left = "\x1b[D"
const right = "\x1b[C"
const shift_tab = "\x1b[Z"
const end = "\x1b[F"
const page_down = "\x1b[6~"
const delete = "\x1b[3~"
const backspace = "\x7f"
const escape = "\x1b"

type Desk { app: App, session: ui.Session }

// Starts a count, in place of any that's in the folder, and presses the keys.
fn Desk.new(chosen: Election, keys: Str = "", folder: Path = "count") -> Desk {
  io.remove_tree(folder)
  io.make_folders(folder)
  app = App.new(journal.create(folder, chosen))
  var desk = Desk { app, session: ui.Session.new((80, 24)) }
  if not keys.is_empty() { _ = desk.press(keys) }
  desk
}

// Keys these ballots in both passes, and opens the result.
fn Desk.counted(letters: Str, seats: Seats = 3, lists: ListNames = three_lists) -> Desk {
  past_the_committee = if letters.has('d') { right } else { "" }
  Desk.new(election(letters.size, seats, lists), "{letters}\r{letters}\r{past_the_committee}")
}

// Returns the screen after these keys. An Esc among them is pressed on its own, and isn't Alt.
fn Desk.press(edit self, keys: Str) -> Text {
  @session.send_keys(keys, uses_alt: false)
  @frame().text()
}

fn Desk.frame(edit self) -> tui.Frame {
  @session.render((edit provider) => with ui.View = edit provider { show(edit @app) })
}

test "two passes, a recheck and a ruling settle the box" {
  var desk = Desk.new(election(4, 1))
  expect desk.press("12xd").contains("Enter: Second pass, 4 ballots to do.")

  recheck = desk.press("\r13xd\r")
  expect recheck.contains("1 valid + 1 invalid + 2 unsettled = 4 in the box")
  expect recheck.contains("Ballot 2  (1 of 1)")
  expect recheck.contains("First pass   2 Office") and recheck.contains("Second pass  3 Drivers")
  expect desk.press("3\r").contains("Ballot 4  (1 of 1)")
  expect desk.press("1").contains("3 valid + 1 invalid + 0 unsettled")
}

test "the second pass doesn't show the first" {
  var desk = Desk.new(election(2, 1))
  after_one_pass = desk.press("12\r")
  var other = Desk.new(election(2, 1))
  expect other.press("dx\r") == after_one_pass
}

// Returns the screen, with its colors, before the first of these keys and after each.
fn Desk.screens(edit self, keys: [Text]) -> List<List<List<tui.Run>>> {
  var screens: List<List<List<tui.Run>>> = [@frame().runs()]
  for key in keys {
    _ = @press(key)
    screens.push(@frame().runs())
  }

  screens
}

test "the second pass doesn't show whether it agrees, until Enter" {
  keys: List<Text> = ["1", "1", "2", "2", "x", "d"]
  var desk = Desk.new(election(6, 2, two_lists), "1121xd\r")
  screens = desk.screens(keys)
  after = desk.press("\r")
  expect after.contains("Recheck (1)")
  expect after.contains("3 valid + 1 invalid + 2 unsettled = 6 in the box")

  var other = Desk.new(election(6, 2, two_lists), "222222\r")
  expect other.screens(keys) == screens
  other_after = other.press("\r")
  expect other_after.contains("Recheck (4)")
  expect other_after.contains("2 valid + 0 invalid + 4 unsettled = 6 in the box")
}

test "the second pass shows the keys, its own entries and the numbers for both passes" {
  var desk = Desk.new(election(6, 2, two_lists))
  screen = desk.press("1xd21{right}1xd1")
  expect screen.lines()[1].words().list().join(" ")
    == "First pass (1) Second pass (1) Recheck Committee Result"
  expect desk.lists_panel().map(row => Text(row.trim())).filter(row => row != "")
    == ["Key", "1   Shop Floor", "2   Office", "x   invalid", "d   doubtful"]
  expect screen.contains("3  doubtful") and screen.contains("4  1 Shop Floor")
  expect not screen.contains("in the box") and not screen.contains("seat")
  expect desk.press(end).contains("Enter goes on.")
}

type MarkKey = Int where 0 <= it < 4

test "whatever the first pass keyed, the second looks the same" (
  first_passes: [[MarkKey; 6]; 2],
  choices: List<u8>,
) {
  in_a_pile: List<Text> = [
    "1",
    "2",
    "x",
    "d",
    "12xd",
    "7",
    "g2\r{escape}{escape}",
    up,
    down,
    end,
    delete,
    backspace,
    escape,
    escape,
  ]
  keys = choices.first_items(30).map(choice => in_a_pile[choice % in_a_pile.size])
  seen = first_passes.map(marks => {
    var desk = Desk.new(election(6, 2, two_lists))
    _ = desk.press(marks.map(mark => "{Char("12xd"[mark])}").join("") + "\r")
    desk.screens(keys)
  })

  expect seen[0] == seen[1]
}

test "after a wrong key, nothing counts until Esc" {
  var desk = Desk.new(election(5, 1))
  wrong = each("7", "z", " ")
  expect desk.press("1{wrong}2\r2q{backspace}{delete}").contains("ballot 2.")
  expect desk.app.journal.count.awaiting(:first_pass) == 4 and not desk.session.has_quit()
  expect desk.press("{escape}3").contains("2  3 Drivers")
}

test "Ctrl-Z in a pile is a wrong key" {
  var desk = Desk.new(election(5, 2))
  expect desk.press("11\x1a22").contains("carry on from ballot 3.")
  expect desk.app.journal.count.awaiting(:first_pass) == 3
}

test "F2 in place of 2 doesn't shift the later ballots" {
  var desk = Desk.new(election(5, 1))
  expect desk.press("1\x1bOQ3").contains("carry on from ballot 2.")
  expect desk.app.journal.count.ballots[1].first_pass is none
}

test "with twelve lists, 1 and 2 with Enter after each aren't a vote for list 12" {
  var desk = Desk.new(election(5, 1, numbered_lists(12)))
  expect desk.press("1\r2\r").contains("carry on from ballot 1.")
  _ = desk.press("{escape}01")
  expect desk.app.journal.count.ballots[0].first_pass == :vote(1)
}

test "a slip onto Tab doesn't settle another ballot" {
  var desk = Desk.new(election(6, 2, two_lists))
  expect desk.press("111222\r1x1{each("\t", shift_tab)}2").contains("That key has no use here.")
  expect desk.press(escape).contains("Ballot 4  (4 of 6)") and desk.app.step() == :second_pass

  recheck = desk.press(right)
  expect recheck.contains("Ballot 2  (1 of 1)") and recheck.contains("2  _")
  expect recheck.contains("2 valid + 0 invalid + 4 unsettled = 6 in the box")
}

test "on a ballot, q asks first" {
  var desk = Desk.new(election(6, 2, two_lists))
  asking = desk.press("12q21x")
  expect not desk.session.has_quit() and asking.contains("Quit?")
  expect desk.press(escape).contains("Ballot 3  (3 of 6)")
  expect desk.app.journal.count.awaiting(:first_pass) == 4
  _ = desk.press("qy")
  expect desk.session.has_quit()
}

test "q drops a half-typed list number" {
  var desk = Desk.new(election(5, 1, numbered_lists(12)), "1q{escape}02")
  expect desk.app.journal.count.ballots[0].first_pass == :vote(2)
}

// The keys that README.md gives for the middle of a pile of three lists, and the terminal's own.
fn has_a_use(event: tui.Event) -> Bool {
  match event {
    :key(:char(char), :plain) => "123xXdDgq".chars.has(char)
    :key(:char('c' | 'l'), :ctrl) => true
    :key(key, :plain) => key is not :enter | :tab | :insert | :function(_)
    else => false
  }
}

// Every key with these modifiers, and a paste.
fn all_events(mods: tui.Mods) -> List<tui.Event> {
  var keys: List<tui.Key> = [:enter, :tab, :backspace, :escape, :insert, :delete, :home, :end]
  keys.extend([:up, :down, :left, :right, :page_up, :page_down])
  for number in 1..=12 { keys.push(:function(number)) }
  for code in u8(32)..127 { keys.push(:char(Char(code))) }
  keys.map(key => tui.Event.key(key, mods)) + [tui.Event.paste("12")]
}

test "every key that has no use stops the keying, and no other does" {
  for event in all_events(each(tui.Mods.all)) {
    var desk = Desk.new(election(5, 1), "1")
    before = copy desk.app.journal.count
    desk.session.send_event(event)
    is_stopped = desk.frame().text().contains("carry on from ballot 2.")
    expect (event, is_stopped) == (event, not has_a_use(event))
    if is_stopped { expect desk.app.journal.count == before }
  }
}

// In a box of two, these reach a ballot of each step.
const to_a_ballot: List<Text> = ["1", "1d\r2", "1d\r2d\r", "1d\r2d\r1\r"]
const to_the_end_of_a_pile = "1d\r2d"
const to_the_result = "1d\r2d\r1\r1\r"

test "wherever it's pressed, one key changes the step or quits only if it's meant to" {
  keys = each(to_a_ballot + [Text(to_the_end_of_a_pile), Text(to_the_result)])
  for event in all_events(each(tui.Mods.plain, :shift, :ctrl)) {
    var desk = Desk.new(election(2, 1), keys)
    step = desk.app.step()
    desk.session.send_event(event)
    _ = desk.frame()

    changes_step = event is :key(:left | :right, :plain)
      or (event == :key(:enter, :plain) and keys == to_the_end_of_a_pile)
    quits = event == :key(:char('c'), :ctrl)
      or (event == :key(:char('q'), :plain) and not to_a_ballot.has(keys))
    expect (event, desk.app.step() != step, desk.session.has_quit()) == (event, changes_step, quits)
  }
}

test "while it asks about quitting, only y, Esc and Ctrl-C do anything" {
  keys = each(to_a_ballot)
  for event in all_events(each(tui.Mods.plain, :shift, :ctrl)) {
    var desk = Desk.new(election(2, 1))
    keying = desk.press(keys)
    before = copy desk.app.journal.count
    asking = desk.press("q")
    desk.session.send_event(event)
    shown = desk.frame().text()

    quits = event is :key(:char('y'), :plain) | :key(:char('c'), :ctrl)
    expect (event, desk.session.has_quit()) == (event, quits) and desk.app.journal.count == before
    if not quits {
      expect shown == if event == :key(:escape, :plain) { keying } else { asking }
    }
  }
}

test "a full disk stops the keying" {
  var desk = Desk.new(election(5, 1))
  Fs.free_bytes = 0
  expect desk.press("1").contains("couldn't be saved") and desk.app.current_ballot() == 1
}

// The words in the alert's box, which is 50 columns wide, in the middle of the screen.
fn Desk.alert_text(edit self) -> Text {
  rows = @frame()
    .text()
    .lines()
    .map(line => line.pad_end(80).char_list()[16..64].map(char => "{char}").join(""))
  rows.join(" ").words().list().join(" ")
}

test "the alert for an entry that isn't saved fits, however long the folder's path is" {
  var folder: Path = "count"
  for _ in 0..each(0, 1, 30) { folder = "{folder}/{"a".repeat(100)}" }
  (saved, unsaved) = each(("", "1"), ("1", backspace), ("1\r1\r", "n2\r"), ("1\r1\r", "fy"))
  var desk = Desk.new(election(1, 1), saved, folder)
  Fs.free_bytes = 0
  _ = desk.press(unsaved)

  alert = desk.alert_text()
  expect alert.contains("That couldn't be saved, so it isn't counted:")
  expect alert.contains(
    "If the program ends before another key is saved, check this entry at the next start."
  )
  expect alert.contains("Press Esc.")
  expect alert.contains("carry on from ballot 1.") == saved.is_empty()
}

test "a key too many doesn't spill into the second pass" {
  var desk = Desk.new(election(2, 1))
  expect desk.press("111").contains("no more ballots")
  expect desk.app.journal.count.awaiting(:second_pass) == 2
}

test "the first pass can't be made to match the second" {
  var desk = Desk.new(election(1, 1))
  expect desk.press("1\r2{left}{up}2").contains("later entry")
  expect desk.app.journal.count.awaiting(:recheck) == 1
}

test "Enter goes back to a ballot that was erased" {
  var desk = Desk.new(election(3, 1))
  expect desk.press("111{up}{up}{delete}{end}\r").contains("Ballot 2  (2 of 3)")
}

test "each ruling updates whether a seat could move" {
  var desk = Desk.new(election(5, 1))
  expect desk.press("112dd\r112dd\r").contains("The 2 doubtful ballots COULD move a seat.")
  expect desk.press("1").contains("The 1 doubtful ballot can't move a seat.")
  expect desk.press("{backspace}22").contains("Every ballot is settled.")
}

// Expects the screen and the record to say what the model does of these votes and open ballots.
fn Desk.check_verdict(edit self, votes: [Int], open: Int, kind: Str) {
  count = copy @app.journal.count
  verdict = model.verdict(votes, count.election.seats, open)
  sentence = "The {open} {kind} {if open == 1 { "ballot" } else { "ballots" }} {verdict}"
  expect record.text(@app.journal).lines()[4].starts_with(sentence)

  frame = @frame()
  shown = frame.runs().flat_map(row => row.filter(run => run.text.contains("move a seat")))
  expect shown.size == 1 and shown[0].text.trim().starts_with(sentence)
  expect shown[0].style.color == if verdict.starts_with("COULD") { :yellow } else { :green }

  rows = frame.text().lines().map(line => line.replace("│", " ").words().list().join(" "))
  for list, holding in model.holdings(votes, count.election.seats) {
    seats = "{holding.won}{if holding.is_tied { "+?" } else { "" }}"
    expect rows.any(row => row.ends_with("{count.election.lists[list]} {votes[list]} {seats}"))
  }
}

test "the screen and the record follow the model, key by key" {
  (marks, seats) = (each("1111121311", "1212312312", "x3323x3231"), each(1..=4))
  rulings = each("111", "23x", "x33")
  var desk = Desk.new(election(13, seats)), votes = [0, 0, 0]
  _ = desk.press("ddd{marks}\rddd")
  for at, key in (marks + rulings).bytes {
    if at == marks.size { _ = desk.press("\r") }
    if at < marks.size {
      _ = desk.press(right)  // The second pass shows no totals.
      desk.check_verdict(votes, 13 - at, "unsettled")
      _ = desk.press(left)
    } else {
      desk.check_verdict(votes, 13 - at, "doubtful")
    }

    _ = desk.press("{Char(key)}")
    if key != 'x' { votes[key - '1'] += 1 }
  }
}

test "the result can't be declared while a ballot is unsettled" {
  var desk = Desk.new(election(2, 1))
  expect desk.press("1d\r1d\r{right}").contains("PROVISIONAL")
  expect desk.press(each("fy", "t")).contains("still unsettled")
  expect desk.app.journal.count.final_at is none
}

test "the committee decides a tie, and the result is declared and saved" {
  var desk = Desk.new(election(2, 1))
  expect desk.press("12\r12\rf").contains("has to decide the tie first")
  expect desk.press("{escape}t {down} {down}\r").contains("Choose one of the tied lists")
  expect desk.press("{escape}{up}{up} {down}{down}\r").contains("The committee decided for Office.")
  expect desk.press("f{escape}").contains("not final")
  expect desk.press("fy").contains("count/record.txt")
  expect io.read_text("count/record.txt").contains("FINAL")
  expect desk.press("\r{left}{left}{left}{up}1").contains("The result is final")
}

test "a final result on the screen ends with the fingerprint" {
  var desk = Desk.new(election(6, 2, two_lists))
  expect not desk.press("1121xd\r1122xd\r1\r2\r{end}").contains("fingerprint")
  screen = desk.press("fy\r{end}")
  expect screen.contains("Journal fingerprint (SHA-256)")
  expect io.read_text("count/record.txt").lines().last() is some(digest)
    and digest.size == 64
    and screen.contains(digest)
}

test "a record that can't be saved is reported, and can be saved later" {
  var desk = Desk.new(election(1, 1), "1\r1\r")
  Fs.free_bytes = 0
  expect desk.press("s").contains("not its record")
  Fs.free_bytes = 1_000_000
  expect desk.press("{escape}s").contains("count/record.txt")
}

test "g goes to a ballot by its number" {
  var desk = Desk.new(election(500, 1))
  expect desk.press("g501\r").contains("No ballot in this pile")
  expect desk.press("{escape}{backspace}\r2").contains("50  2 Office")
}

test "a box that was miscounted, and the seats, can be corrected" {
  var desk = Desk.new(election(3, 1))
  expect desk.press("12{left}b0\r").contains("The box holds 1 to")
  expect desk.press("{escape}{backspace}2\r").contains("2 unsettled = 2 in the box")
  expect desk.press("n5\r").contains("Seats (5)")
}

// Types in the candidates in README.md, for these lists.
fn Desk.nominate(edit self, lists: [Int]) {
  for list in lists {
    _ = @press("c{list}\r{example_slates[list - 1].replace(" ", "\r")}\t\r")
  }
}

fn pasted(text: Str) -> Text { "\x1b[200~{text}\x1b[201~" }

// Pastes the names into a list's editor, and saves them. Returns the screen.
fn Desk.paste_names(edit self, list: Int, names: Str) -> Text {
  @press("c{list}\r{pasted(names)}\t\r")
}

test "a repeated or empty name is refused, and is still there to mend or cancel" {
  var desk = Desk.counted(letters_for([10, 7, 4]))
  desk.nominate([1, 2, 3])
  (wrong, alert) = each(("s3", "Two candidates are called s3."), ("*", "A name can't be blank"))
  expect desk.press("c2\r\r{wrong}\t\r").contains(alert)
  _ = desk.press(escape)
  expect desk.app.dialog == :edit_candidates(2, "O1\nO2\n{wrong}")

  mended = "{backspace.repeat(wrong.size)}\r  O3 * \t\r"
  (keys, names) = each((Text(escape), "O1 O2"), (mended, "O1 O2 O3*"))
  _ = desk.press(keys)
  expect desk.app.dialog is none and desk.app.journal.count.slates[1] == slate(names)
}

test "candidates can be pasted, with any line ending" {
  var desk = Desk.counted("1")
  names = " A\t||\u{a0}B*\t|C **|".replace("|", each("\n", "\r", "\r\n"))
  _ = desk.paste_names(3, names)
  expect desk.app.journal.count.slates[2] == slate("A B* C*")
}

test "in the editor, no Alt key types its letter" {
  var desk = Desk.counted("1")
  _ = desk.press("c1\r")
  for event in all_events(each(tui.Mods.alt, :ctrl_alt)) {
    if event is :key(_, _) { desk.session.send_event(event) }
  }

  _ = desk.frame()
  expect desk.app.dialog is some(:edit_candidates(1, typed)) and typed.is_blank()
}

test "c needs a list's number" {
  var desk = Desk.counted("1")
  expect desk.press("c{each("", "0", "4", "x", "-9223372036854775808")}\r")
    .contains("No list has that number.")
}

test "candidates that can't be saved don't count, and stay to be saved later" {
  var desk = Desk.counted("1")
  Fs.free_bytes = 0
  expect desk.press("c1\rA\rB\t\r").contains("couldn't be saved")
  expect desk.app.journal.count.slates[0].is_empty()
  Fs.free_bytes = 1_000_000
  _ = desk.press("{escape}\t\r")
  expect desk.app.journal.count.slates[0] == slate("A B")
}

test "the minimum is from 0 to the seats, which can't then go below it" {
  var desk = Desk.counted(letters_for([10, 7, 4]))
  _ = desk.press("m3\r")
  expect desk.press(each("m4\r", "m-1\r", "m\r", "n2\r")).contains("The minimum ")
  expect desk.app.alert is not none
  expect desk.app.journal.count.minimum == 3 and desk.app.journal.count.election.seats == 3
}

// The lines of one section of the record, with single spaces.
fn Desk.section(self, title: Str) -> List<Text> {
  samples.section(record.text(@app.journal), title).map(line => line.words().list().join(" "))
}

test "spaces and invisible characters don't hide a closing *" {
  var desk = Desk.counted("11122", 2, two_lists)
  _ = desk.paste_names(1, "Sam\nAnna*")
  mark =
    each("*\u{200b}", "*\u{feff}", "*\u{2060}", "*\u{ad}", "*\u{fe0f}", "* \u{200b}", " *", "**")
  _ = desk.press("m1\r")
  _ = desk.paste_names(2, "Olaf\nBea{mark}")
  expect desk.section("Elected")[..4] == ["1 Shop Floor", "Sam", "2 Office", "Bea*"]
  expect desk.section("Seats (2)")[1..] == ["1 Shop Floor 3 1", "2 Office 2 1"]
}

test "a * that doesn't close its line is refused by the line's number, and nothing is lost" {
  var desk = Desk.counted("11122", 2, two_lists)
  _ = desk.paste_names(1, "Sam\nAnna*")
  (above, number) = each(("Olaf\n", 2), ("\nOlaf\n \n", 4))
  typed = "{above}{each("Bea (*)", "*Bea", "Bea*,", "Bea*\u{2800}")}"
  entries = io.read("count/journal.jsonl")
  _ = desk.paste_names(2, typed)
  expect desk.alert_text().contains("The * on line {number} isn't at its end.")
  _ = desk.press(escape)
  expect desk.app.alert is none and desk.app.dialog == :edit_candidates(2, typed)
  expect io.read("count/journal.jsonl") == entries
}

const three_names = "Anna Meier\nAyşe Yılmaz\nİpek"

test "a name is refused again, however it's spaced and whichever i it has" {
  var desk = Desk.counted("11122", 2, two_lists)
  _ = desk.paste_names(1, three_names)
  name = each(
    "Anna\u{a0}Meier",
    "Anna\u{202f}Meier",
    "Anna  Meier",
    "Anna Mei\u{ad}er",
    "Anna Meier\u{200b}",
    "Ayşe YILMAZ",
    "ipek",
  )
  entries = io.read("count/journal.jsonl")
  expect desk.paste_names(2, name).contains("Two candidates are called")
  expect desk.app.journal.count.slates[1].is_empty() and io.read("count/journal.jsonl") == entries
}

test "another spelling is another person, and is shown as it was typed" {
  var desk = Desk.counted("11122", 2, two_lists)
  _ = desk.paste_names(1, three_names)
  name = each("Anna Meier (Stores)", "AnnaMeier", "Änna Meier", "Ol\u{ad}af  B\u{131}rk\u{200b}")
  _ = desk.paste_names(2, name)
  expect record.text(desk.app.journal).contains("2 Office\n  {name}\nVacant seats: 0")
}

// In a tie between two lists.
const choose_first = " {down}{down}\r"
const choose_second = "{down} {down}\r"

test "t takes one tie at a time, says what being chosen means, and then starts over" {
  var desk = Desk.counted(letters_for([3, 3, 1]))
  desk.nominate([1, 2, 3])
  expect desk.press("m2\rt").contains("A chosen list gets a seat.")
  expect desk.press("{choose_first}f").contains("has to decide the tie first")
  expect desk.press("{escape}t").contains("A chosen list's candidate STEPS BACK")
  expect desk.press("{choose_second}f").contains("has to decide the tie first")
  expect desk.section("Seats (3)")[1..] == ["1 Shop Floor 3 2", "2 Office 3 1", "3 Drivers 1 0"]
  expect desk.press("{escape}t").contains("A chosen list gets a seat for its next marked")
  expect desk.press("{choose_second}f").contains("Declare the result final?")
  expect desk.section("Seats (3)")[1..] == ["1 Shop Floor 3 2", "2 Office 3 0", "3 Drivers 1 1"]
  expect desk.section("Tie") == [
    "Shop Floor and Office tie for the last seat.",
    "The committee decided for Shop Floor.",
    "Shop Floor (S1, 3 / 1) and Office (O1, 3 / 1) tie for being the last to step back.",
    "The committee chose Office to step back.",
    "Shop Floor (3 / 3) and Drivers (1 / 1) tie for the last freed seat.",
    "The committee decided for Drivers.",
  ]

  _ = desk.press("{escape}t{choose_first}")
  expect desk.section("Tie")[3..] == ["It hasn't been decided."]
  _ = desk.press("t{choose_first}")
  expect desk.section("Tie")[3..] == ["The committee chose Shop Floor to step back."]

  _ = desk.press("c3\r{up}x\t\r")
  expect desk.app.journal.count.slates[2] == slate("D1x D2*")
  expect desk.section("Tie")[1..] == ["It hasn't been decided."]
}

test "forty long names can be pasted, the last edited, and each read whole" {
  var desk = Desk.counted(letters_for([10, 7, 4]))
  desk.nominate([2, 3])
  var names = List.filled_by(40, at => unicode.pad_end("{at + 10} Zoë Müller de la Peña ", 60, 'é'))
  editing = desk.press("c1\r{pasted(names.join("\r"))}")
  expect editing.contains(names[39]) and editing.contains("Esc cancels.")
  expect desk.press(up.repeat(39)).contains(names[0])

  names[39] = "{names[39].trim_suffix("é")}x*"
  expect desk.press("{down.repeat(39)}{backspace}x*").contains(names[39])
  var seen = desk.press("\t\r")
  for _ in 0..4 { seen.add(desk.press(page_down)) }
  _ = desk.press("s")
  saved = io.read_text("count/record.txt")
  expect names.filter(name => not seen.contains(name) or not saved.contains(name)) == []
}

test "the steps show the seats after rule 3, and the color follows every rule" {
  var desk = Desk.counted("dd" + letters_for([13, 7, 5]))
  desk.nominate([1, 2, 3])
  _ = desk.press("m2\r{left}")
  expect desk.lists_panel()[1..4].map(row => row.words().list().join(" "))
    == ["1 Shop Floor 13 2", "2 Office 7 0", "3 Drivers 5 1"]

  var other = Desk.counted("dd" + letters_for([13, 7, 1]))
  other.nominate([1, 2, 3])
  _ = other.press("m1\r{left}")
  shown = other.frame().runs().flat_map(row => row.filter(run => run.text.contains("COULD")))
  expect shown.size == 1 and shown[0].style.color == :yellow
}

const box_of_twelve = "121322131231"
const fourth_skipped = "12122131231x"

// Keys both passes, and opens Recheck.
const to_the_slip = "{box_of_twelve}\r{fourth_skipped}{right}"

// Returns the ballots in the warning, which has to be yellow, whole and alone under the steps.
fn Desk.warning(edit self) -> (Int, Int)? {
  frame = @frame()
  if not frame.text().contains("out of step") {
    expect frame.text().lines()[2].starts_with("╭")
    return none
  }

  line = frame.text().lines()[2].trim()
  [from, to] = line.trim_suffix(".").words().filter_map(word => word.to_int())
    else panic("the line has two numbers")
  expect line == "The passes may be out of step from ballot {from} to ballot {to}."
  expect frame.runs()[2].all(run => run.text.is_blank() or run.style.color == :yellow)
  (from, to)
}

test "a skipped paper gives a warning on Recheck, Committee, the result and First pass" {
  var desk = Desk.new(election(12, 3), to_the_slip)
  expect desk.press(right.repeat(each(0..4))).contains("Recheck (8)")
  expect desk.warning() == (4, 11)
}

test "the warning stops no key, and stays until the slip's last recheck" {
  var desk = Desk.new(election(12, 3), to_the_slip)
  for at, key in "321312".chars.list() {
    expect desk.press("{key}").contains("Recheck ({7 - at})") and desk.warning() == (4, 11)
  }

  expect desk.press("3").contains("Ballot 12  (8 of 8)") and desk.warning() is none
  expect desk.press(backspace).contains("Recheck (2)") and desk.warning() == (4, 11)
}

test "Recheck names the slip, or has no warning" {
  cases: List<(Text, Text, Int, (Int, Int)?)> = [
    (box_of_twelve, "121332213123", 7, (5, 12)),
    ("1xd21xd3", "xd21xd33", 7, (1, 7)),
    ("111111111111", "222222111111", 6, none),
    ("2121213", "2212121", 6, (2, 7)),
  ]
  (first, second, waiting, expected) = each(cases)
  var desk = Desk.new(election(first.size, 3), "{first}\r{second}{right}")
  expect desk.press("").contains("Recheck ({waiting})") and desk.warning() == expected
}

test "the warning comes with the fourth difference, before the second pass is done" {
  var desk = Desk.new(election(12, 3), "{box_of_twelve}\r1212213{right}")
  expect desk.press("").contains("Recheck (3)") and desk.warning() is none
  expect desk.press("{left}1{right}").contains("Recheck (4)") and desk.warning() == (4, 8)
}

test "an erased entry breaks the slip" {
  var desk = Desk.new(election(12, 3), to_the_slip)
  expect desk.press("{left}g8\r{delete}{right}").contains("Recheck (7)") and desk.warning() is none
}

test "once one slip is rechecked, the warning names the next" {
  var desk = Desk.new(election(15, 3), "123121331232131\r231211331123213{right}")
  expect desk.warning() == (1, 5)
  _ = desk.press("12312")
  expect desk.warning() == (10, 15)
}

test "keying the slipped papers again, as README.md advises, leaves nothing to recheck" {
  var desk = Desk.new(election(12, 3), to_the_slip)
  _ = desk.press("{left}g4\r{"{delete}{down}".repeat(9)}g4\r{box_of_twelve[3..]}")
  expect desk.press("\r").contains("12 valid + 0 invalid + 0 unsettled") and desk.warning() is none
}

test "a slip doesn't show in the second pass, even on coming back to it" {
  keys = fourth_skipped.chars.map(key => "{key}") + ["{right}{left}"]
  seen = [box_of_twelve, fourth_skipped].map(first => {
    var desk = Desk.new(election(12, 3), "{first}\r")
    desk.screens(keys)
  })

  expect seen[0] == seen[1]
}

test "with the warning, everything else still fits, even beside long names" {
  names = List.filled_by(3, at => Name("{"Independent List Warehouse ".repeat(3)}{at + 1}"))
  var desk = Desk.new(election(12, 3, names), "{box_of_twelve}\r{fourth_skipped}\rd")
  (steps, in_the_panel) = each((0, " 6  _"), (1, " 4  _"), (2, "Seats (3)"), (3, "End of the pile"))
  screen = desk.press(right.repeat(steps))
  expect desk.warning() == (4, 11) and screen.contains(in_the_panel)
  expect screen.contains("12 in the box") and screen.contains("As it stands, there's a tie.")
  expect screen.lines()[0].contains("Harbor Works") and screen.lines()[23].contains("q quit")
}

// The rows of the panel on the right, without its border.
fn Desk.lists_panel(edit self) -> List<Text> {
  @frame().text().lines().filter_map(line => {
    row = try line.cut_text("││ ").1
    Text(row.cut_text("│").0.cut_text("┃").0)
  })
}

// All that can be read beside a list's key, leaving out spaces and the numbers of votes and seats.
fn Desk.name_by_key(edit self, key: Str) -> Text {
  var name = "", is_its_row = false
  for row in @lists_panel() {
    if not row.starts_with(" ") { is_its_row = row.starts_with("{key} ") }
    for char in row.chars {
      if is_its_row and char != ' ' and not char.is_digit() { name.push_char(char) }
    }
  }

  name
}

test "two long names that start alike can be read in all four steps" {
  var desk = Desk.new(election(6, 2, ["Independent List Warehouse", "Independent List Office"]))
  _ = desk.press(right.repeat(each(0..4)))
  expect desk.name_by_key("1") == "IndependentListWarehouse"
  expect desk.name_by_key("2") == "IndependentListOffice"
  expect desk.frame().text().contains("Warehouse")
}

test "scrolling shows the last list's name whole" {
  name =
    each("Independent List Warehouse", "Schwerbehindertenvertretung", "独立候选人名单仓库和办公室")
  lists = each(1, 5, 12, 40)
  var desk = Desk.new(election(6, 2, List.filled_by(lists, at => Name("{name} {at + 1}"))))
  _ = desk.press(right.repeat(each(0..4)) + page_down.repeat(lists))
  expect desk.name_by_key("{lists}") == name.replace(" ", "")
}

test "scrolling passes every word of every name, even one that's taller than the screen" {
  (lists, length) = (each(1, 12), each(1, 3, 8, 60))
  names = List.filled_by(lists, list => List.filled_by(length, word => "<{list}.{word}>"))
  var desk = Desk.new(election(6, 2, names.map(name => Name(name.join(" ")))))
  var seen = desk.press(right.repeat(each(0..2)))
  for _ in 0..40 { seen.add(desk.press(page_down)) }
  for name in names { expect name.filter(word => not seen.contains(word)) == [] }
}

test "a recheck shows the ends of the names that the passes keyed" {
  var desk = Desk.new(election(6, 2, [
    "Independent List Warehouse North",
    "Independent List Warehouse South",
  ]))
  screen = desk.press("1{right}2{right}")
  pile = screen.lines().map(line => line.cut_text("││").0).join("\n")
  expect pile.contains("North") and pile.contains("South")
}

// Whole counts are among these, since single keys would seldom reach a tie or a final result.
const moves: List<Text> = [
  "1",
  "2",
  "3",
  "x",
  "d",
  "7",
  "\r",
  "\t",
  " ",
  "t",
  "f",
  "fy",
  "s",
  "b2\r",
  "b4\r",
  "n1\r",
  "m1\r",
  "c2\r",
  "c1\rA\rB*\t\rc2\rC\t\rc3\rD*\t\r",
  "g2\r",
  up,
  down,
  left,
  right,
  delete,
  backspace,
  escape,
  escape,
  "12x\r12x\r",
  "12d\r13d\r",
  "t {down}{down}\r",
]

test "whatever is pressed, the journal matches the screen's count" (choices: List<u8>) {
  var desk = Desk.new(election(3, 1), each("", "12d\r13d\r", "12x\r12x\r", "112\r112\r"))
  for choice in choices.first_items(40) {
    _ = desk.press(moves[choice % moves.size])
    count = desk.app.journal.count
    expect journal.open("count") is some(saved) and saved.count == count
    if desk.app.tab is :result(lines) {
      expect "{lines.join("\n")}\n" == record.text(desk.app.journal)
    }

    outcome = count.outcome()
    if count.final_at is not none and outcome.tally.votes.sum() > 0 {
      expect outcome.tally.unsettled == 0
      expect outcome.seats(0) + outcome.seats(1) + outcome.seats(2) == count.election.seats
    }
  }
}

type Cells = Int where 0 <= it <= 100

test "a screen of any size can be drawn" (columns: Cells, rows: Cells) {
  var desk = Desk.new(election(3, 1))
  desk.session.resize((columns, rows))
  for keys in ["12d", "\r13d\r", "2\r", "7", escape, "x\r", "c1\rA\rB", escape, "t"] {
    _ = desk.press(keys)
  }

  expect desk.app.dialog is some(:decide_tie(_, _))
}
