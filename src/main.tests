// These tests run the real main on a simulated machine.
import codec
import sha256
import extra/tui
import server/scenarios {
  HostProcess, becomes_true, read_file, remove_file, run_command, start_command, write_file,
}

fn screen(program: HostProcess) -> Text {
  var pane = tui.Pane.new(80, 24, 0)
  _ = pane.push(program.terminal_output().bytes)
  pane.frame(0).text()
}

// Types the keys, and waits for the screen to show the text.
fn press(program: HostProcess, keys: Str, expected: Str) {
  program.type_text(keys)
  expect becomes_true(2s, () => screen(program).contains(expected))
}

fn launch(expected: Str) -> HostProcess {
  program = start_command("count", has_terminal: true)
  press(program, "", expected)
  program
}

// Starts a count of five ballots for two seats.
fn new_count() -> HostProcess {
  program = launch("New count")
  press(program, "Harbor Works\r5\r2\rShop Floor\rOffice\t\r", "5 in the box")
  program
}

test "a count is set up once, and then carries on" with scenarios {
  scenarios.run(main, autostart: false, () => {
    first = new_count()
    first.type_text("qy")
    expect first.wait_for_exit(1s) == 0

    second = launch("5 in the box")
    second.type_text("\x03")
    expect second.wait_for_exit(1s) == 130
  })
}

test "a slip onto q doesn't end the program, and y then does" with scenarios {
  scenarios.run(main, autostart: false, () => {
    program = new_count()
    press(program, "12q21x", "Quit?")
    press(program, "\x1b", "Ballot 3")
    program.type_text("qy")
    expect program.wait_for_exit(1s) == 0
    expect read_file("count/journal.jsonl") is some(entries) and entries.lines().size == 3
    expect read_file("count/record.txt") is some(saved)
      and saved.contains("PROVISIONAL")
      and not saved.contains("fingerprint")
  })
}

test "a count can't be open twice" with scenarios {
  scenarios.run(main, autostart: false, () => {
    first = new_count()
    second = start_command("count", has_terminal: true)
    expect second.wait_for_exit(1s) == 1 and screen(second).contains("open in another window")
    first.type_text("qy")
    expect first.wait_for_exit(1s) == 0
  })
}

test "a file that isn't a journal is left alone" with scenarios {
  scenarios.run(main, autostart: false, () => {
    write_file("count/journal.jsonl", "shopping list")
    refused = run_command("count")
    expect refused.exit_code == 1 and refused.stderr.contains("line 1 of journal.jsonl is damaged")
    expect read_file("count/journal.jsonl") == "shopping list"
  })
}

test "it says so if there's no terminal" with scenarios {
  scenarios.run(main, autostart: false, () => {
    refused = run_command("count")
    expect refused.exit_code == 1 and refused.stderr.contains("can't use the terminal")
  })
}

test "a start that fails doesn't use up the alert for a journal that was cut short" with scenarios {
  scenarios.run(main, autostart: false, () => {
    election = `{"title":"Harbor Works","box":5,"seats":2,"lists":["Office"]}`
    write_file("count/journal.jsonl", election + "\n" + `{"key":{"bal`)
    expect run_command("count").stderr.contains("can't use the terminal")

    program = launch("cut short")
    program.type_text("\x03")
    expect program.wait_for_exit(1s) == 130
  })
}

test "however it's stopped, the record is saved and the terminal is put back" with scenarios {
  scenarios.run(main, autostart: false, () => {
    program = new_count()
    press(program, "11211\r1", "Second pass (4)")
    match each(0..3) {
      0 => program.type_text("qy")
      1 => program.type_text("\x03")
      else => program.signal(:term)
    }

    expect program.wait_for_exit(1s) is not none
    expect program.terminal_output().contains("\x1b[?1049l")  // This leaves the full screen.
    expect read_file("count/record.txt") is some(saved) and saved.contains("1 valid + 0 invalid")
  })
}

test "a count carries on after a kill or a power cut, to its final record" with scenarios {
  scenarios.run(main, autostart: false, () => {
    first = new_count()
    press(first, "1122d\r11", "Ballot 3")
    if each(true, false) { first.signal(:kill) } else { scenarios.power_loss() }

    second = launch("Ballot 3")
    press(second, "22d\r", "The 1 doubtful ballot can't move a seat.")
    press(second, "x\rfy", "The count record is in")
    second.signal(:kill)
    expect read_file("count/record.txt") is some(saved) and saved.contains("FINAL")
  })
}

fn file_text(name: Str) -> Text { read_file("count/{name}") else panic("the file is missing") }

fn finish(program: HostProcess, keys: Str) {
  program.type_text(keys)
  expect program.wait_for_exit(1s) == 0
}

test "the warning of a slip is back after a kill, and isn't in the record" with scenarios {
  scenarios.run(main, autostart: false, () => {
    warning = "The passes may be out of step from ballot 4 to ballot 11."
    first = launch("New count")
    press(first, "Harbor Works\r12\r3\rA\rB\rC\t\r121322131231\r12122131231x\r", warning)
    press(first, "\x1b[C\x1b[Cs", "The count record is in")
    expect screen(first).contains(warning) and not file_text("record.txt").contains("out of step")
    (entries, saved) = (file_text("journal.jsonl"), file_text("record.txt"))
    expect entries.lines().size == 1 + 12 + 12
    first.signal(:kill)

    finish(launch(warning), "qy")
    expect file_text("journal.jsonl") == entries and file_text("record.txt") == saved
  })
}

// Runs "A count in a minute" from README.md, and returns its record.
fn readme_count() -> Text {
  form = "Harbor Works\r6\r2\rShop Floor\rOffice\t\r"
  finish(launch("New count"), "{form}1121xd\r1122xd\r1\r2\rfy\rq")
  file_text("record.txt")
}

test "a new count keeps the final record that's in its folder" with scenarios {
  scenarios.run(main, autostart: false, () => {
    declared = readme_count()
    remove_file("count/journal.jsonl")
    finish(new_count(), "qy")
    expect read_file("count/record-1.txt") == declared
    expect file_text("record.txt").contains("PROVISIONAL")
  })
}

fn journal_digest() -> Text { codec.hex(sha256.sha256(file_text("journal.jsonl"))) }

test "a final record that's saved again stays as it was" with scenarios {
  scenarios.run(main, autostart: false, () => {
    declared = readme_count()
    expect declared.ends_with("\n{journal_digest()}\n")
    finish(launch("FINAL"), "s\rq")
    expect file_text("record.txt") == declared and read_file("count/record-1.txt") is none
  })
}

test "an edited journal has another fingerprint, and each final record is kept" with scenarios {
  scenarios.run(main, autostart: false, () => {
    declared = readme_count()
    ruling = `"step":"committee","mark":{"vote":`
    write_file("count/journal.jsonl", file_text("journal.jsonl").replace("{ruling}2", "{ruling}1"))
    finish(launch("FINAL"), "q")
    edited = file_text("record.txt")
    expect edited.contains("1 Shop Floor      4      2")
      and edited.ends_with("\n{journal_digest()}\n")
    expect declared.contains("1 Shop Floor      3      1")
      and not declared.contains(journal_digest())
    expect file_text("record-1.txt") == declared

    remove_file("count/journal.jsonl")
    finish(new_count(), "qy")
    expect file_text("record-1.txt") == declared and file_text("record-2.txt") == edited
    expect file_text("record.txt").contains("PROVISIONAL")

    finish(launch("Ballot 1"), "1qy")
    expect read_file("count/record-3.txt") is none
  })
}

test "a count that was declared before there were fingerprints gets one" with scenarios {
  scenarios.run(main, autostart: false, () => {
    declared = readme_count()
    unsealed = declared.cut_text("\nJournal fingerprint").0
    write_file("count/record.txt", unsealed)
    finish(launch("FINAL"), "q")
    expect file_text("record.txt") == declared and file_text("record-1.txt") == unsealed
  })
}

test "candidates survive a kill, and can't change once the result is final" with scenarios {
  scenarios.run(main, autostart: false, () => {
    first = new_count()
    press(first, "11122\r11122\rc1\rS1\t\rc2\rO1\rO2\r\r  O3 * \t\rm", "minimum of seats")
    if each(true, false) { first.signal(:kill) } else { scenarios.power_loss() }

    second = launch("PROVISIONAL")
    press(second, "c2\r", "Candidates of 2 Office")
    expect screen(second).contains("O3*")
    tap(second, escape)
    press(second, "fy", "The count record is in")
    (declared, entries) = (file_text("record.txt"), file_text("journal.jsonl"))
    press(second, "\r{each("c2\rO4\t\r", "m1\r")}", "The result is final")
    for _ in 0..2 { tap(second, escape) }
    finish(second, "q")
    expect file_text("journal.jsonl") == entries and file_text("record.txt") == declared
    expect declared.ends_with("\n{journal_digest()}\n")
  })
}

// The program wrote both of these files before it knew of candidates.
test "a count that was declared before there were candidates keeps its record" with scenarios {
  scenarios.run(main, autostart: false, () => {
    entries: List<Text> = [
      `{"title":"Harbor Works","box":2,"seats":1,"lists":["Shop Floor","Office"]}`,
      `{"key":{"ballot":1,"step":"first_pass","mark":{"vote":1}}}`,
      `{"key":{"ballot":2,"step":"first_pass","mark":{"vote":2}}}`,
      `{"key":{"ballot":1,"step":"second_pass","mark":{"vote":1}}}`,
      `{"key":{"ballot":2,"step":"second_pass","mark":{"vote":2}}}`,
      `{"decide_tie":[1]}`,
      `{"declare_final":"2027-01-06T16:22:28.114327Z"}`,
    ]

    declared = """
      Count record: Harbor Works
      FINAL, declared 2027-01-06 16:22 UTC

      2 valid + 0 invalid + 0 unsettled = 2 in the box
      Every ballot is settled.

      Seats (1)
      ---------
      List          Votes  Seats
      1 Shop Floor      1      1
      2 Office          1      0

      Tie
      ---
      Shop Floor and Office tie for the last seat.
      The committee decided for Shop Floor.

      Highest quotients
      -----------------
      Seat  List          Division  Exactly
         1  1 Shop Floor  1 / 1     1
         -  2 Office      1 / 1     1
         -  1 Shop Floor  1 / 2     1/2

      Disagreements between the passes
      --------------------------------
      None.

      Doubtful ballots
      ----------------
      None.

      Journal fingerprint (SHA-256)
      -----------------------------
      755c65318fc018db2d88448f9caa50ce586062fd81c337e19d9d671ab4d77153

      """

    write_file("count/journal.jsonl", entries.join("\n") + "\n")
    write_file("count/record.txt", declared)
    finish(launch("FINAL"), "q")
    expect file_text("record.txt") == declared and read_file("count/record-1.txt") is none
  })
}

// The journal that the program wrote for `11122` in both passes and then these lines.
fn earlier_journal(later_lines: [Text]) -> Text {
  var lines = `{"title":"Harbor Works","box":5,"seats":2,"lists":["Shop Floor","Office"]}` + "\n"
  for step in ["first_pass", "second_pass"] {
    for at, list in [1, 1, 1, 2, 2] {
      lines.add(
        "\{\"key\":\{\"ballot\":{at + 1},\"step\":\"{step}\",\"mark\":\{\"vote\":{list}}}}\n"
      )
    }
  }

  lines + later_lines.join("\n") + "\n"
}

fn earlier_list(list: Int, people: [(Str, Bool)]) -> Text {
  entries = people.map(((name, mark)) => "\{\"name\":\"{name}\",\"is_marked\":{mark}}").join(",")
  line = "\{\"set_candidates\":\{\"list\":{list},\"candidates\":[{entries}]}}"
  "\{\"announce_line\":{line.size + 1}}\n{line}"
}

// Bea's line was saved as her name, with no mark.
fn with_unmarked_bea(name: Str) -> List<Text> {
  [
    earlier_list(1, [("Sam", false), ("Anna", true)]),
    earlier_list(2, [("Olaf", false), (name, false)]),
    `{"set_minimum":1}`,
  ]
}

fn with_anna_twice() -> List<Text> {
  [earlier_list(1, [("Anna Meier", false)]), earlier_list(2, [("Anna\u{a0}Meier", false)])]
}

// Each digest is that of the record.txt that the program wrote when it still accepted these names.
test "a count that was declared under the earlier rules for names keeps its record" with scenarios {
  scenarios.run(main, autostart: false, () => {
    (lines, second, digest) = each(
      (
        with_unmarked_bea("Bea*\u{200b}"),
        "25.035366",
        "d8971bada6ad1feacb5a8d31976cb8ba5e9c348e03df81d8fc31127a4db10589",
      ),
      (
        with_anna_twice(),
        "25.867729",
        "d94c69de5bf5a12dcc426a46d33b51f4e0086321418d4d334efc6d2e0833f5a1",
      ),
      (
        with_unmarked_bea("*Bea"),
        "26.697497",
        "36e739b669ebfc5972e760287a6e3ad09d8708bc4156c0ca25e486e6ace2fd73",
      ),
    )
    entries = earlier_journal(lines + ["\{\"declare_final\":\"2027-01-07T08:34:{second}Z\"}"])
    write_file("count/journal.jsonl", entries)
    for _ in 0..2 {
      finish(launch("FINAL"), "q")
      expect codec.hex(sha256.sha256(file_text("record.txt"))) == digest
    }

    expect file_text("journal.jsonl") == entries and read_file("count/record-1.txt") is none
  })
}

test "a mark that was lost counts once its list is saved again" with scenarios {
  scenarios.run(main, autostart: false, () => {
    write_file("count/journal.jsonl", earlier_journal(with_unmarked_bea("Bea*\u{200b}")))
    finish(launch("PROVISIONAL"), "q")
    expect file_text("record.txt").contains("1 Shop Floor\n  Sam\n  Anna*\nVacant seats: 0")
    finish(launch("PROVISIONAL"), "c2\r\t\rq")
    expect file_text("record.txt")
      .contains("1 Shop Floor\n  Sam\n2 Office\n  Bea*\nVacant seats: 0")
  })
}

// Types a key with a pause after it, so that it can't be read together with the next.
fn tap(program: HostProcess, key: Str) {
  program.type_text(key)
  scenarios.wait(100ms)
}

const escape = "\x1b"

fn typing_candidates() -> HostProcess {
  program = new_count()
  press(program, "11122\r11122\rc1\rSam Berg\rAnna Lind*\rCarl", "Carl")
  program
}

test "Alt-F in the middle of a name doesn't declare the result" with scenarios {
  scenarios.run(main, autostart: false, () => {
    program = typing_candidates()
    tap(program, "{escape}f")
    press(program, " Meyer", "Carl Meyer")
    expect screen(program).contains("not final")
    press(program, "\t\r", "No candidates have been entered for Office.")
    expect file_text("journal.jsonl").contains(`{"name":"Carl Meyer","is_marked":false}]`)
  })
}

test "Alt-B, Alt-Backspace and Alt-Enter keep the names, and Esc alone cancels" with scenarios {
  scenarios.run(main, autostart: false, () => {
    program = typing_candidates()
    entries = file_text("journal.jsonl")
    tap(program, "{escape}{each("b", "\x7f", "\r")}")
    for text in ["Candidates of", "Sam Berg", "Anna Lind*"] {
      expect screen(program).contains(text)
    }

    tap(program, escape)
    expect not screen(program).contains("Candidates of") and file_text("journal.jsonl") == entries
  })
}

test "Alt-2 in a pile is a wrong key" with scenarios {
  scenarios.run(main, autostart: false, () => {
    press(new_count(), "1{escape}2", "carry on from ballot 2.")
    expect file_text("journal.jsonl").lines().size == 2
  })
}

// What a terminal sends for Alt with each ASCII key, a letter that isn't ASCII, Shift-Tab and a
// keypad's 5, and in both of the usual forms with the arrows, Home, End, Delete and Page Down.
fn alt_keys() -> List<Text> {
  var keys = List.filled_by(128, code => "{escape}{Char(u8(code))}")
  keys.extend(["{escape}é", "{escape}{escape}[Z", "{escape}{escape}[E"])
  for end in ["A", "B", "C", "D", "H", "F"] {
    keys.extend(["{escape}[1;3{end}", "{escape}{escape}[{end}"])
  }

  for code in [3, 6] {
    keys.extend(["{escape}[{code};3~", "{escape}{escape}[{code}~"])
  }

  keys
}

const ctrl_z = "\x1a"
const filled_form = "Harbor Works\r2\r1\rShop Floor\rOffice\t"

// Unlike `screen`, this goes through the program's output only once, so it suits many keys.
type Window { program: HostProcess, pane: tui.Pane, bytes_seen: Size = 0 }

fn Window.new() -> Window {
  Window { program: launch("New count"), pane: tui.Pane.new(80, 24, 0) }
}

// Returns the screen after the key.
fn Window.tap(edit self, key: Str) -> Text {
  tap(@program, key)
  output = @program.terminal_output()
  _ = @pane.push(output.bytes[@bytes_seen..])
  @bytes_seen = output.size
  @pane.frame(0).text()
}

test "in a pile, each Alt key and Ctrl-Z is a wrong key" with scenarios {
  scenarios.run(main, autostart: false, () => {
    var window = Window.new()
    before = window.tap("{filled_form}\r{each("1", "11", "1d\r2", "1d\r2d\r", "1d\r2d\r1\r")}")
    entries = read_file("count/journal.jsonl")
    for key in alt_keys() + [Text(ctrl_z)] {
      expect (key, window.tap(key).contains("That key has no use here.")) == (key, true)
      expect (key, window.tap(escape)) == (key, before)
    }

    expect read_file("count/journal.jsonl") == entries
  })
}

const to_a_tie = "{filled_form}\r12\r12\r"
const to_a_winner = "{filled_form}\r11\r11\r"

test "in a text field, no Alt key or Ctrl-Z closes it or answers it" with scenarios {
  scenarios.run(main, autostart: false, () => {
    (keys, title) = each(
      (Text("Harbor Works"), "New count"),
      ("{filled_form}\rg2", "Go to ballot"),
      ("{to_a_winner}n2", "Correct the number of seats"),
      ("{to_a_winner}c1\rSam\rAnna", "Candidates of"),
    )
    var window = Window.new()
    _ = window.tap(keys)
    entries = read_file("count/journal.jsonl")
    for key in alt_keys() + [Text(ctrl_z)] {
      shown = window.tap(key)
      expect (key, shown.contains(title), shown.contains("Stop")) == (key, true, false)
    }

    expect window.program.exit_code() is none and read_file("count/journal.jsonl") == entries
  })
}

test "anywhere else, no Alt key or Ctrl-Z does anything" with scenarios {
  scenarios.run(main, autostart: false, () => {
    (keys, title) = each(
      (Text(filled_form), "Start counting"),
      ("{filled_form}\r7", "Stop"),
      ("{filled_form}\rq", "Quit?"),
      (Text(to_a_tie), "PROVISIONAL"),
      ("{to_a_tie}t", "The committee's decision"),
      ("{to_a_tie}t \t\t", "The committee's decision"),
      ("{to_a_winner}c1\rSam\t", "Candidates of"),
      ("{to_a_winner}f", "Declare the result final?"),
      ("{to_a_winner}s", "Saved"),
    )
    var window = Window.new()
    expect window.tap(keys).contains(title)
    (entries, bytes_drawn) = (read_file("count/journal.jsonl"), window.bytes_seen)
    for key in alt_keys() + [Text(ctrl_z)] {
      _ = window.tap(key)
      expect (key, window.bytes_seen) == (key, bytes_drawn)
    }

    expect window.program.exit_code() is none and read_file("count/journal.jsonl") == entries
  })
}

test "a name that an earlier count has twice is refused when either list is saved" with scenarios {
  scenarios.run(main, autostart: false, () => {
    entries = earlier_journal(with_anna_twice())
    write_file("count/journal.jsonl", entries)
    program = launch("PROVISIONAL")
    press(program, "c{each(1, 2)}\r\t\r", "Two candidates are called")
    expect file_text("journal.jsonl") == entries
    tap(program, escape)
    finish(program, " (Stores)\t\rq")
    expect file_text("record.txt").contains("Meier (Stores)\n")
  })
}

const not_saved = "This count's journal is missing or has changed, so its record wasn't saved."

// Each file in the folder, with its bytes.
fn files_in(folder: Str) -> List<(Text, List<u8>)> {
  scenarios.main_host().run_function(() => {
    io.list_names("./{folder}").map(name => (name, io.read("./{folder}/{name}")))
  })
}

// Counts a box of six, and leaves the window on its final result.
fn declared_count(votes: Str) -> HostProcess {
  program = launch("New count")
  form = "Harbor Works\r6\r2\rShop Floor\rOffice\t\r"
  press(program, "{form}{votes}\r{votes}\rfy", "The count record is in")
  tap(program, "\r")
  program
}

test "an old window leaves a recount in its folder's place alone" with scenarios {
  scenarios.run(main, autostart: false, () => {
    first = declared_count("111112")
    scenarios.main_host().run_function(() => io.rename("count", "count-first"))
    finish(declared_count("111222"), "q")
    before = (files_in("count"), files_in("count-first"))
    expect before.0.size == 2 and before.1.size == 2

    press(first, "s", "This count's journal is missing or has")
    expect screen(first).contains("changed, so its record wasn't saved.")
    tap(first, escape)
    ending = each("q", "\x03", "")
    if ending == "" { first.signal(:hup) } else { first.type_text(ending) }
    code = first.wait_for_exit(1s)
    expect code is not none and (code == 1 or ending == "")
    expect first.terminal_output().contains(not_saved)
    expect (files_in("count"), files_in("count-first")) == before
  })
}

test "once its journal is removed, a window writes nothing and says so" with scenarios {
  scenarios.run(main, autostart: false, () => {
    program = new_count()
    press(program, "11", "Ballot 3")
    removed = each("count/journal.jsonl", "count")
    scenarios.main_host().edit_disk(disk => {
      disk.files.clear()
      if removed == "count" { disk.folders.clear() }
    })

    press(program, "1", "couldn't be saved")
    tap(program, escape)
    program.type_text("qy")
    expect program.wait_for_exit(1s) == 1 and program.terminal_output().contains(not_saved)
    expect scenarios.main_host().edit_disk(disk => disk.files.is_empty())
    expect scenarios.main_host().edit_disk(disk => disk.is_folder("count")) == (removed != "count")
  })
}
