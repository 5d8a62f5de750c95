// These tests run the real main on a simulated machine.
import codec
import sha256
import extra/tui
import server/scenarios {
  HostProcess, becomes_true, read_file, remove_file, run_command, start_command, write_file,
}

// The program, in a terminal of 80 by 24.
type Window { program: HostProcess, pane: tui.Pane, bytes_seen: Size = 0 }

// Starts the program in the folder "count", and waits for the screen to show the text.
fn Window.open(expected: Str) -> Window {
  program = start_command("count", has_terminal: true)
  var window = Window { program, pane: tui.Pane.new(80, 24, 0) }
  window.press("", expected)
  window
}

// The keys that fill in the form, and stop on its button.
fn form(box: Int, seats: Int, lists: Str = "Shop Floor\rOffice") -> Text {
  "Harbor Works\r{box}\r{seats}\r{lists}\t"
}

fn Window.new_count(box: Int = 5, seats: Int = 2, lists: Str = "Shop Floor\rOffice") -> Window {
  var window = Window.open("New count")
  window.press("{form(box, seats, lists)}\r", "{box} in the box")
  window
}

// This goes through the program's output only once, so it stays quick after many keys.
fn Window.screen(edit self) -> Text {
  output = @program.terminal_output()
  _ = @pane.push(output.bytes[@bytes_seen..])
  @bytes_seen = output.size
  @pane.frame(0).text()
}

// Types the keys, and waits for the screen to show the text.
fn Window.press(edit self, keys: Str, expected: Str) {
  @program.type_text(keys)
  expect becomes_true(2s, () => @screen().contains(expected))
}

// Types a key with a pause after it, so that it can't be read together with the next. Returns the
// screen.
fn Window.tap(edit self, key: Str) -> Text {
  @program.type_text(key)
  scenarios.wait(100ms)
  @screen()
}

// Types the keys, which have to end the program with this exit code.
fn Window.finish(self, keys: Str, code: Int = 0) {
  @program.type_text(keys)
  expect @program.wait_for_exit(1s) == code
}

test "a count is set up once, and then carries on" with scenarios {
  scenarios.run(main, autostart: false, () => {
    var first = Window.new_count()
    first.finish("qy")

    var second = Window.open("5 in the box")
    second.finish("\x03", code: 130)
  })
}

test "a slip onto q doesn't end the program, and y then does" with scenarios {
  scenarios.run(main, autostart: false, () => {
    var window = Window.new_count()
    window.press("12q21x", "Quit?")
    window.press("\x1b", "Ballot 3")
    window.finish("qy")
    expect read_file("count/journal.jsonl") is some(entries) and entries.lines().size == 3
    expect read_file("count/record.txt") is some(saved)
      and saved.contains("PROVISIONAL")
      and not saved.contains("fingerprint")
  })
}

test "a count can't be open twice" with scenarios {
  scenarios.run(main, autostart: false, () => {
    var first = Window.new_count()
    Window.open("open in another window").finish("", code: 1)
    first.finish("qy")
  })
}

test "a file that isn't a journal is left alone" with scenarios {
  scenarios.run(main, autostart: false, () => {
    write_file("count/journal.jsonl", "shopping list")
    refused = run_command("count")
    expect refused.exit_code == 1 and refused.stderr.contains("line 1 of journal.jsonl is damaged")
    expect read_file("count/journal.jsonl") == "shopping list"
  })
}

test "it says so if there's no terminal" with scenarios {
  scenarios.run(main, autostart: false, () => {
    refused = run_command("count")
    expect refused.exit_code == 1 and refused.stderr.contains("can't use the terminal")
  })
}

test "a start that fails doesn't use up the alert for a journal that was cut short" with scenarios {
  scenarios.run(main, autostart: false, () => {
    election = `{"title":"Harbor Works","box":5,"seats":2,"lists":["Office"]}`
    write_file("count/journal.jsonl", election + "\n" + `{"key":{"bal`)
    expect run_command("count").stderr.contains("can't use the terminal")

    var window = Window.open("cut short")
    window.finish("\x03", code: 130)
  })
}

test "however it's stopped, the record is saved and the terminal is put back" with scenarios {
  scenarios.run(main, autostart: false, () => {
    var window = Window.new_count()
    window.press("11211\r1", "Second pass (4)")
    match each(0..3) {
      0 => window.program.type_text("qy")
      1 => window.program.type_text("\x03")
      else => window.program.signal(:term)
    }

    expect window.program.wait_for_exit(1s) is not none
    expect window.program.terminal_output().contains("\x1b[?1049l")  // This leaves the full screen.
    expect read_file("count/record.txt") is some(saved) and saved.contains("1 valid + 0 invalid")
  })
}

test "a count carries on after a kill or a power cut, to its final record" with scenarios {
  scenarios.run(main, autostart: false, () => {
    var first = Window.new_count()
    first.press("1122d\r11", "Ballot 3")
    if each(true, false) { first.program.signal(:kill) } else { scenarios.power_loss() }

    var second = Window.open("Ballot 3")
    second.press("22d\r", "The 1 doubtful ballot can't move a seat.")
    second.press("x\rfy", "The count record is in")
    second.program.signal(:kill)
    expect read_file("count/record.txt") is some(saved) and saved.contains("FINAL")
  })
}

fn file_text(name: Str) -> Text { read_file("count/{name}") else panic("the file is missing") }

test "the warning of a slip is back after a kill, and isn't in the record" with scenarios {
  scenarios.run(main, autostart: false, () => {
    warning = "The passes may be out of step from ballot 4 to ballot 11."
    var first = Window.new_count(12, 3, "A\rB\rC")
    first.press("121322131231\r12122131231x\r", warning)
    first.press("\x1b[C\x1b[Cs", "The count record is in")
    expect first.screen().contains(warning) and not file_text("record.txt").contains("out of step")
    (entries, saved) = (file_text("journal.jsonl"), file_text("record.txt"))
    expect entries.lines().size == 1 + 12 + 12
    first.program.signal(:kill)

    Window.open(warning).finish("qy")
    expect file_text("journal.jsonl") == entries and file_text("record.txt") == saved
  })
}

// Runs "A count in a minute" from README.md, and returns its record.
fn readme_count() -> Text {
  Window.new_count(6).finish("1121xd\r1122xd\r1\r2\rfy\rq")
  file_text("record.txt")
}

test "a new count keeps the final record that's in its folder" with scenarios {
  scenarios.run(main, autostart: false, () => {
    declared = readme_count()
    remove_file("count/journal.jsonl")
    Window.new_count().finish("qy")
    expect read_file("count/record-1.txt") == declared
    expect file_text("record.txt").contains("PROVISIONAL")
  })
}

fn journal_digest() -> Text { codec.hex(sha256.sha256(file_text("journal.jsonl"))) }

test "a final record that's saved again stays as it was" with scenarios {
  scenarios.run(main, autostart: false, () => {
    declared = readme_count()
    expect declared.ends_with("\n{journal_digest()}\n")
    Window.open("FINAL").finish("s\rq")
    expect file_text("record.txt") == declared and read_file("count/record-1.txt") is none
  })
}

test "an edited journal has another fingerprint, and each final record is kept" with scenarios {
  scenarios.run(main, autostart: false, () => {
    declared = readme_count()
    ruling = `"step":"committee","mark":{"vote":`
    write_file("count/journal.jsonl", file_text("journal.jsonl").replace("{ruling}2", "{ruling}1"))
    Window.open("FINAL").finish("q")
    edited = file_text("record.txt")
    expect edited.contains("1 Shop Floor      4      2")
      and edited.ends_with("\n{journal_digest()}\n")
    expect declared.contains("1 Shop Floor      3      1")
      and not declared.contains(journal_digest())
    expect file_text("record-1.txt") == declared

    remove_file("count/journal.jsonl")
    Window.new_count().finish("qy")
    expect file_text("record-1.txt") == declared and file_text("record-2.txt") == edited
    expect file_text("record.txt").contains("PROVISIONAL")

    Window.open("Ballot 1").finish("1qy")
    expect read_file("count/record-3.txt") is none
  })
}

test "a count that was declared before there were fingerprints gets one" with scenarios {
  scenarios.run(main, autostart: false, () => {
    declared = readme_count()
    unsealed = declared.cut_text("\nJournal fingerprint").0
    write_file("count/record.txt", unsealed)
    Window.open("FINAL").finish("q")
    expect file_text("record.txt") == declared and file_text("record-1.txt") == unsealed
  })
}

test "candidates survive a kill, and can't change once the result is final" with scenarios {
  scenarios.run(main, autostart: false, () => {
    var first = Window.new_count()
    first.press("11122\r11122\rc1\rS1\t\rc2\rO1\rO2\r\r  O3 * \t\rm", "minimum of seats")
    if each(true, false) { first.program.signal(:kill) } else { scenarios.power_loss() }

    var second = Window.open("PROVISIONAL")
    second.press("c2\r", "Candidates of 2 Office")
    expect second.screen().contains("O3*")
    _ = second.tap(escape)
    second.press("fy", "The count record is in")
    (declared, entries) = (file_text("record.txt"), file_text("journal.jsonl"))
    second.press("\r{each("c2\rO4\t\r", "m1\r")}", "The result is final")
    for _ in 0..2 { _ = second.tap(escape) }
    second.finish("q")
    expect file_text("journal.jsonl") == entries and file_text("record.txt") == declared
    expect declared.ends_with("\n{journal_digest()}\n")
  })
}

// The program wrote both of these files before it knew of candidates.
test "a count that was declared before there were candidates keeps its record" with scenarios {
  scenarios.run(main, autostart: false, () => {
    entries: List<Text> = [
      `{"title":"Harbor Works","box":2,"seats":1,"lists":["Shop Floor","Office"]}`,
      `{"key":{"ballot":1,"step":"first_pass","mark":{"vote":1}}}`,
      `{"key":{"ballot":2,"step":"first_pass","mark":{"vote":2}}}`,
      `{"key":{"ballot":1,"step":"second_pass","mark":{"vote":1}}}`,
      `{"key":{"ballot":2,"step":"second_pass","mark":{"vote":2}}}`,
      `{"decide_tie":[1]}`,
      `{"declare_final":"2027-01-06T16:22:28.114327Z"}`,
    ]

    declared = """
      Count record: Harbor Works
      FINAL, declared 2027-01-06 16:22 UTC

      2 valid + 0 invalid + 0 unsettled = 2 in the box
      Every ballot is settled.

      Seats (1)
      ---------
      List          Votes  Seats
      1 Shop Floor      1      1
      2 Office          1      0

      Tie
      ---
      Shop Floor and Office tie for the last seat.
      The committee decided for Shop Floor.

      Highest quotients
      -----------------
      Seat  List          Division  Exactly
         1  1 Shop Floor  1 / 1     1
         -  2 Office      1 / 1     1
         -  1 Shop Floor  1 / 2     1/2

      Disagreements between the passes
      --------------------------------
      None.

      Doubtful ballots
      ----------------
      None.

      Journal fingerprint (SHA-256)
      -----------------------------
      755c65318fc018db2d88448f9caa50ce586062fd81c337e19d9d671ab4d77153

      """

    write_file("count/journal.jsonl", entries.join("\n") + "\n")
    write_file("count/record.txt", declared)
    Window.open("FINAL").finish("q")
    expect file_text("record.txt") == declared and read_file("count/record-1.txt") is none
  })
}

// The journal that the program wrote for `11122` in both passes and then these lines.
fn earlier_journal(later_lines: [Text]) -> Text {
  var lines = `{"title":"Harbor Works","box":5,"seats":2,"lists":["Shop Floor","Office"]}` + "\n"
  for step in ["first_pass", "second_pass"] {
    for at, list in [1, 1, 1, 2, 2] {
      lines.add(
        "\{\"key\":\{\"ballot\":{at + 1},\"step\":\"{step}\",\"mark\":\{\"vote\":{list}}}}\n"
      )
    }
  }

  lines + later_lines.join("\n") + "\n"
}

fn earlier_list(list: Int, people: [(Str, Bool)]) -> Text {
  entries = people.map(((name, mark)) => "\{\"name\":\"{name}\",\"is_marked\":{mark}}").join(",")
  line = "\{\"set_candidates\":\{\"list\":{list},\"candidates\":[{entries}]}}"
  "\{\"announce_line\":{line.size + 1}}\n{line}"
}

// Bea's line was saved as her name, with no mark.
fn with_unmarked_bea(name: Str) -> List<Text> {
  [
    earlier_list(1, [("Sam", false), ("Anna", true)]),
    earlier_list(2, [("Olaf", false), (name, false)]),
    `{"set_minimum":1}`,
  ]
}

fn with_anna_twice() -> List<Text> {
  [earlier_list(1, [("Anna Meier", false)]), earlier_list(2, [("Anna\u{a0}Meier", false)])]
}

// Each digest is that of the record.txt that the program wrote when it still accepted these names.
test "a count that was declared under the earlier rules for names keeps its record" with scenarios {
  scenarios.run(main, autostart: false, () => {
    (lines, second, digest) = each(
      (
        with_unmarked_bea("Bea*\u{200b}"),
        "25.035366",
        "d8971bada6ad1feacb5a8d31976cb8ba5e9c348e03df81d8fc31127a4db10589",
      ),
      (
        with_anna_twice(),
        "25.867729",
        "d94c69de5bf5a12dcc426a46d33b51f4e0086321418d4d334efc6d2e0833f5a1",
      ),
      (
        with_unmarked_bea("*Bea"),
        "26.697497",
        "36e739b669ebfc5972e760287a6e3ad09d8708bc4156c0ca25e486e6ace2fd73",
      ),
    )
    entries = earlier_journal(lines + ["\{\"declare_final\":\"2027-01-07T08:34:{second}Z\"}"])
    write_file("count/journal.jsonl", entries)
    for _ in 0..2 {
      Window.open("FINAL").finish("q")
      expect codec.hex(sha256.sha256(file_text("record.txt"))) == digest
    }

    expect file_text("journal.jsonl") == entries and read_file("count/record-1.txt") is none
  })
}

test "a mark that was lost counts once its list is saved again" with scenarios {
  scenarios.run(main, autostart: false, () => {
    write_file("count/journal.jsonl", earlier_journal(with_unmarked_bea("Bea*\u{200b}")))
    Window.open("PROVISIONAL").finish("q")
    expect file_text("record.txt").contains("1 Shop Floor\n  Sam\n  Anna*\nVacant seats: 0")
    Window.open("PROVISIONAL").finish("c2\r\t\rq")
    expect file_text("record.txt")
      .contains("1 Shop Floor\n  Sam\n2 Office\n  Bea*\nVacant seats: 0")
  })
}

const escape = "\x1b"

fn typing_candidates() -> Window {
  var window = Window.new_count()
  window.press("11122\r11122\rc1\rSam Berg\rAnna Lind*\rCarl", "Carl")
  window
}

test "Alt-F in the middle of a name doesn't declare the result" with scenarios {
  scenarios.run(main, autostart: false, () => {
    var window = typing_candidates()
    _ = window.tap("{escape}f")
    window.press(" Meyer", "Carl Meyer")
    expect window.screen().contains("not final")
    window.press("\t\r", "No candidates have been entered for Office.")
    expect file_text("journal.jsonl").contains(`{"name":"Carl Meyer","is_marked":false}]`)
  })
}

test "Alt-B, Alt-Backspace and Alt-Enter keep the names, and Esc alone cancels" with scenarios {
  scenarios.run(main, autostart: false, () => {
    var window = typing_candidates()
    entries = file_text("journal.jsonl")
    _ = window.tap("{escape}{each("b", "\x7f", "\r")}")
    for text in ["Candidates of", "Sam Berg", "Anna Lind*"] {
      expect window.screen().contains(text)
    }

    _ = window.tap(escape)
    expect not window.screen().contains("Candidates of") and file_text("journal.jsonl") == entries
  })
}

test "Alt-2 in a pile is a wrong key" with scenarios {
  scenarios.run(main, autostart: false, () => {
    Window.new_count().press("1{escape}2", "carry on from ballot 2.")
    expect file_text("journal.jsonl").lines().size == 2
  })
}

// What a terminal sends for Alt with each ASCII key, a letter that isn't ASCII, Shift-Tab and a
// keypad's 5, and in both of the usual forms with the arrows, Home, End, Delete and Page Down.
fn alt_keys() -> List<Text> {
  var keys = List.filled_by(128, code => "{escape}{Char(u8(code))}")
  keys.extend(["{escape}é", "{escape}{escape}[Z", "{escape}{escape}[E"])
  for end in ["A", "B", "C", "D", "H", "F"] {
    keys.extend(["{escape}[1;3{end}", "{escape}{escape}[{end}"])
  }

  for code in [3, 6] {
    keys.extend(["{escape}[{code};3~", "{escape}{escape}[{code}~"])
  }

  keys
}

const ctrl_z = "\x1a"
const filled_form = form(2, 1)

test "in a pile, each Alt key and Ctrl-Z is a wrong key" with scenarios {
  scenarios.run(main, autostart: false, () => {
    var window = Window.open("New count")
    before = window.tap("{filled_form}\r{each("1", "11", "1d\r2", "1d\r2d\r", "1d\r2d\r1\r")}")
    entries = read_file("count/journal.jsonl")
    for key in alt_keys() + [Text(ctrl_z)] {
      expect (key, window.tap(key).contains("That key has no use here.")) == (key, true)
      expect (key, window.tap(escape)) == (key, before)
    }

    expect read_file("count/journal.jsonl") == entries
  })
}

const to_a_tie = "{filled_form}\r12\r12\r"
const to_a_winner = "{filled_form}\r11\r11\r"

test "in a text field, no Alt key or Ctrl-Z closes it or answers it" with scenarios {
  scenarios.run(main, autostart: false, () => {
    (keys, title) = each(
      (Text("Harbor Works"), "New count"),
      ("{filled_form}\rg2", "Go to ballot"),
      ("{to_a_winner}n2", "Correct the number of seats"),
      ("{to_a_winner}c1\rSam\rAnna", "Candidates of"),
    )
    var window = Window.open("New count")
    _ = window.tap(keys)
    entries = read_file("count/journal.jsonl")
    for key in alt_keys() + [Text(ctrl_z)] {
      shown = window.tap(key)
      expect (key, shown.contains(title), shown.contains("Stop")) == (key, true, false)
    }

    expect window.program.exit_code() is none and read_file("count/journal.jsonl") == entries
  })
}

test "anywhere else, no Alt key or Ctrl-Z does anything" with scenarios {
  scenarios.run(main, autostart: false, () => {
    (keys, title) = each(
      (Text(filled_form), "Start counting"),
      ("{filled_form}\r7", "Stop"),
      ("{filled_form}\rq", "Quit?"),
      (Text(to_a_tie), "PROVISIONAL"),
      ("{to_a_tie}t", "The committee's decision"),
      ("{to_a_tie}t \t\t", "The committee's decision"),
      ("{to_a_winner}c1\rSam\t", "Candidates of"),
      ("{to_a_winner}f", "Declare the result final?"),
      ("{to_a_winner}s", "Saved"),
    )
    var window = Window.open("New count")
    expect window.tap(keys).contains(title)
    (entries, bytes_drawn) = (read_file("count/journal.jsonl"), window.bytes_seen)
    for key in alt_keys() + [Text(ctrl_z)] {
      _ = window.tap(key)
      expect (key, window.bytes_seen) == (key, bytes_drawn)
    }

    expect window.program.exit_code() is none and read_file("count/journal.jsonl") == entries
  })
}

test "a name that an earlier count has twice is refused when either list is saved" with scenarios {
  scenarios.run(main, autostart: false, () => {
    entries = earlier_journal(with_anna_twice())
    write_file("count/journal.jsonl", entries)
    var window = Window.open("PROVISIONAL")
    window.press("c{each(1, 2)}\r\t\r", "Two candidates are called")
    expect file_text("journal.jsonl") == entries
    _ = window.tap(escape)
    window.finish(" (Stores)\t\rq")
    expect file_text("record.txt").contains("Meier (Stores)\n")
  })
}

const not_saved = "This count's journal is missing or has changed, so its record wasn't saved."

// Each file in the folder, with its bytes.
fn files_in(folder: Str) -> List<(Text, List<u8>)> {
  scenarios.main_host().run_function(() => {
    io.list_names("./{folder}").map(name => (name, io.read("./{folder}/{name}")))
  })
}

// Counts a box of six, and leaves the window on its final result.
fn declared_count(votes: Str) -> Window {
  var window = Window.new_count(6)
  window.press("{votes}\r{votes}\rfy", "The count record is in")
  _ = window.tap("\r")
  window
}

test "an old window leaves a recount in its folder's place alone" with scenarios {
  scenarios.run(main, autostart: false, () => {
    var first = declared_count("111112")
    scenarios.main_host().run_function(() => io.rename("count", "count-first"))
    declared_count("111222").finish("q")
    before = (files_in("count"), files_in("count-first"))
    expect before.0.size == 2 and before.1.size == 2

    first.press("s", "This count's journal is missing or has")
    expect first.screen().contains("changed, so its record wasn't saved.")
    _ = first.tap(escape)
    ending = each("q", "\x03", "")
    if ending == "" { first.program.signal(:hup) } else { first.program.type_text(ending) }
    code = first.program.wait_for_exit(1s)
    expect code is not none and (code == 1 or ending == "")
    expect first.program.terminal_output().contains(not_saved)
    expect (files_in("count"), files_in("count-first")) == before
  })
}

test "once its journal is removed, a window writes nothing and says so" with scenarios {
  scenarios.run(main, autostart: false, () => {
    var window = Window.new_count()
    window.press("11", "Ballot 3")
    removed = each("count/journal.jsonl", "count")
    scenarios.main_host().edit_disk(disk => {
      disk.files.clear()
      if removed == "count" { disk.folders.clear() }
    })

    window.press("1", "couldn't be saved")
    _ = window.tap(escape)
    window.finish("qy", code: 1)
    expect window.program.terminal_output().contains(not_saved)
    expect scenarios.main_host().edit_disk(disk => disk.files.is_empty())
    expect scenarios.main_host().edit_disk(disk => disk.is_folder("count")) == (removed != "count")
  })
}
