// Opening a count, leaving it, and carrying on after a crash.
import server/scenarios { read_file, run_command, write_file }
import ../keys { escape, right }
import ../main
import ./window { Window, file_text, journal_digest }

test "a count is set up once, and then carries on" with scenarios {
  scenarios.run(main.main, autostart: false, () => {
    var first = Window.new_count()
    first.finish("qy")

    var second = Window.open("5 in the box")
    second.finish("\x03", code: 130)
  })
}

test "a count can't be open twice" with scenarios {
  scenarios.run(main.main, autostart: false, () => {
    var first = Window.new_count()
    Window.open("open in another window").finish("", code: 1)
    first.finish("qy")
  })
}

test "a file that isn't a journal is left alone" with scenarios {
  scenarios.run(main.main, autostart: false, () => {
    write_file("count/journal.jsonl", "shopping list")
    refused = run_command("count")
    expect refused.exit_code == 1 and refused.stderr.contains("line 1 of journal.jsonl is damaged")
    expect read_file("count/journal.jsonl") == "shopping list"
  })
}

test "it says so if the count's folder is a file" with scenarios {
  scenarios.run(main.main, autostart: false, () => {
    write_file("count", "shopping list")
    refused = run_command("count")
    expect refused.exit_code == 1 and refused.stderr.starts_with("ballots: can't make the folder:")
  })
}

test "it says so if there's no terminal" with scenarios {
  scenarios.run(main.main, autostart: false, () => {
    refused = run_command("count")
    expect refused.exit_code == 1 and refused.stderr.contains("can't use the terminal")
  })
}

test "a start that fails doesn't use up the alert for a journal that was cut short" with scenarios {
  scenarios.run(main.main, autostart: false, () => {
    election = `{"title":"Harbor Works","box":5,"seats":2,"lists":["Office"]}`
    write_file("count/journal.jsonl", election + "\n" + `{"key":{"bal`)
    expect run_command("count").stderr.contains("can't use the terminal")

    var window = Window.open("cut short")
    window.finish("\x03", code: 130)
  })
}

test "a slip onto q doesn't end the program, and y then does" with scenarios {
  scenarios.run(main.main, autostart: false, () => {
    var window = Window.new_count()
    window.press("12q21x", "Quit?")
    window.press(escape, "Ballot 3")
    window.finish("qy")
    expect read_file("count/journal.jsonl") is some(entries) and entries.lines().size == 3
    expect read_file("count/record.txt") is some(saved)
      and saved.contains("PROVISIONAL")
      and not saved.contains("fingerprint")
  })
}

test "however it's stopped, the record is saved and the terminal is put back" with scenarios {
  scenarios.run(main.main, autostart: false, () => {
    var window = Window.new_count()
    window.press("11211\r1", "Second pass (4)")
    match each(0..3) {
      0 => window.program.type_text("qy")
      1 => window.program.type_text("\x03")
      else => window.program.signal(:term)
    }

    expect window.program.wait_for_exit(1s) is not none
    expect window.program.terminal_output().contains("\x1b[?1049l")  // This leaves the full screen.
    expect read_file("count/record.txt") is some(saved) and saved.contains("1 valid + 0 invalid")
  })
}

test "a count carries on after a kill or a power cut, to its final record" with scenarios {
  scenarios.run(main.main, autostart: false, () => {
    var first = Window.new_count()
    first.press("1122d\r11", "Ballot 3")
    if each(true, false) { first.program.signal(:kill) } else { scenarios.power_loss() }

    var second = Window.open("Ballot 3")
    second.press("22d\r", "The 1 doubtful ballot can't move a seat.")
    second.press("x\rfy", "The count record is in")
    second.program.signal(:kill)
    expect read_file("count/record.txt") is some(saved) and saved.contains("FINAL")
  })
}

test "candidates survive a kill, and can't change once the result is final" with scenarios {
  scenarios.run(main.main, autostart: false, () => {
    var first = Window.new_count()
    first.press("11122\r11122\rc1\rS1\t\rc2\rO1\rO2\r\r  O3 * \t\rm", "minimum of seats")
    if each(true, false) { first.program.signal(:kill) } else { scenarios.power_loss() }

    var second = Window.open("PROVISIONAL")
    second.press("c2\r", "Candidates of 2 Office")
    expect second.screen().contains("O3*")
    _ = second.tap(escape)
    second.press("fy", "The count record is in")
    (declared, entries) = (file_text("record.txt"), file_text("journal.jsonl"))
    second.press("\r{each("c2\rO4\t\r", "m1\r")}", "The result is final")
    for _ in 0..2 { _ = second.tap(escape) }
    second.finish("q")
    expect file_text("journal.jsonl") == entries and file_text("record.txt") == declared
    expect declared.ends_with("\n{journal_digest()}\n")
  })
}

test "an announcement with no line after it is harmless, unless the count is final" with scenarios {
  scenarios.run(main.main, autostart: false, () => {
    Window.new_count().finish("11122\r11122\rc1\rSam\rAnna*\t\rq")
    lines = file_text("journal.jsonl").lines().map(line => "{line}\n")
    expect lines.size == 13 and lines[11] == `{"announce_line":111}` + "\n"
    expect lines[12].starts_with(`{"set_candidates":`)

    announced = lines[..12].join("")
    write_file("count/journal.jsonl", announced)
    var window = Window.open("PROVISIONAL")
    expect not window.screen().contains("Stop") and not window.screen().contains("candidates have")
    window.finish("fy\rq")
    expect file_text("journal.jsonl").starts_with(announced)
    expect file_text("record.txt").ends_with("\n{journal_digest()}\n")

    added_to = file_text("journal.jsonl") + `{"announce_line":200}` + "\n"
    write_file("count/journal.jsonl", added_to)
    refused = run_command("count")
    expect refused.stderr == "ballots: line 14 of journal.jsonl is damaged\n"
    expect refused.exit_code == 1 and file_text("journal.jsonl") == added_to
  })
}

test "the warning of a slip is back after a kill, and isn't in the record" with scenarios {
  scenarios.run(main.main, autostart: false, () => {
    warning = "The passes may be out of step from ballot 4 to ballot 11."
    var first = Window.new_count(12, 3, "A\rB\rC")
    first.press("121322131231\r12122131231x\r", warning)
    first.press("{right}{right}s", "The count record is in")
    expect first.screen().contains(warning) and not file_text("record.txt").contains("out of step")
    (entries, saved) = (file_text("journal.jsonl"), file_text("record.txt"))
    expect entries.lines().size == 1 + 12 + 12
    first.program.signal(:kill)

    Window.open(warning).finish("qy")
    expect file_text("journal.jsonl") == entries and file_text("record.txt") == saved
  })
}
