// What's written in the count's folder, and what's left alone there.
import io
import server/scenarios { read_file, remove_file, write_file }
import ../keys { escape }
import ../main
import ./window { Window, file_text, journal_digest }

const not_saved = "This count's journal is missing or has changed, so its record wasn't saved."

// Runs "A count in a minute" from README.md, and returns its record.
fn readme_count() -> Text {
  Window.new_count(6).finish("1121xd\r1122xd\r1\r2\rfy\rq")
  file_text("record.txt")
}

// Counts a box of six, and leaves the window on its final result.
fn declared_count(votes: Str) -> Window {
  var window = Window.new_count(6)
  window.press("{votes}\r{votes}\rfy", "The count record is in")
  _ = window.tap("\r")
  window
}

// Each file in the folder, with its bytes.
fn files_in(folder: Str) -> List<(Text, List<u8>)> {
  scenarios.main_host().run_function(() => {
    io.list_names("./{folder}").map(name => (name, io.read("./{folder}/{name}")))
  })
}

test "a new count keeps the final record that's in its folder" with scenarios {
  scenarios.run(main.main, autostart: false, () => {
    declared = readme_count()
    remove_file("count/journal.jsonl")
    Window.new_count().finish("qy")
    expect read_file("count/record-1.txt") == declared
    expect file_text("record.txt").contains("PROVISIONAL")
  })
}

test "a final record that's saved again stays as it was" with scenarios {
  scenarios.run(main.main, autostart: false, () => {
    declared = readme_count()
    expect declared.ends_with("\n{journal_digest()}\n")
    Window.open("FINAL").finish("s\rq")
    expect file_text("record.txt") == declared and read_file("count/record-1.txt") is none
  })
}

test "an edited journal has another fingerprint, and each final record is kept" with scenarios {
  scenarios.run(main.main, autostart: false, () => {
    declared = readme_count()
    ruling = `"step":"committee","mark":{"vote":`
    write_file("count/journal.jsonl", file_text("journal.jsonl").replace("{ruling}2", "{ruling}1"))
    Window.open("FINAL").finish("q")
    edited = file_text("record.txt")
    expect edited.contains("1 Shop Floor      4      2")
      and edited.ends_with("\n{journal_digest()}\n")
    expect declared.contains("1 Shop Floor      3      1")
      and not declared.contains(journal_digest())
    expect file_text("record-1.txt") == declared

    remove_file("count/journal.jsonl")
    Window.new_count().finish("qy")
    expect file_text("record-1.txt") == declared and file_text("record-2.txt") == edited
    expect file_text("record.txt").contains("PROVISIONAL")

    Window.open("Ballot 1").finish("1qy")
    expect read_file("count/record-3.txt") is none
  })
}

test "a count that was declared before there were fingerprints gets one" with scenarios {
  scenarios.run(main.main, autostart: false, () => {
    declared = readme_count()
    unsealed = declared.cut_text("\nJournal fingerprint").0
    write_file("count/record.txt", unsealed)
    Window.open("FINAL").finish("q")
    expect file_text("record.txt") == declared and file_text("record-1.txt") == unsealed
  })
}

test "a record that can't be saved is reported on the screen, and at the end" with scenarios {
  scenarios.run(main.main, autostart: false, () => {
    var window = Window.new_count()
    window.press("11122\r11122\r", "PROVISIONAL")
    scenarios.main_host().run_function(() => io.make_folders("count/record.txt"))
    window.press("s", "│ The count is saved, but not its record:")
    _ = window.tap(escape)
    window.finish("q", code: 1)
    expect window.screen().starts_with("ballots: the count is saved, but not its record:")
  })
}

test "an old window leaves a recount in its folder's place alone" with scenarios {
  scenarios.run(main.main, autostart: false, () => {
    var first = declared_count("111112")
    scenarios.main_host().run_function(() => io.rename("count", "count-first"))
    declared_count("111222").finish("q")
    before = (files_in("count"), files_in("count-first"))
    expect before.0.size == 2 and before.1.size == 2

    first.press("s", "This count's journal is missing or has")
    expect first.screen().contains("changed, so its record wasn't saved.")
    _ = first.tap(escape)
    ending = each("q", "\x03", "")
    if ending == "" { first.program.signal(:hup) } else { first.program.type_text(ending) }
    code = first.program.wait_for_exit(1s)
    expect code is not none and (code == 1 or ending == "")
    expect first.program.terminal_output().contains(not_saved)
    expect (files_in("count"), files_in("count-first")) == before
  })
}

test "once its journal is removed, a window writes nothing and says so" with scenarios {
  scenarios.run(main.main, autostart: false, () => {
    var window = Window.new_count()
    window.press("11", "Ballot 3")
    removed = each("count/journal.jsonl", "count")
    scenarios.main_host().edit_disk(disk => {
      disk.files.clear()
      if removed == "count" { disk.folders.clear() }
    })

    window.press("1", "couldn't be saved")
    _ = window.tap(escape)
    window.finish("qy", code: 1)
    expect window.program.terminal_output().contains(not_saved)
    expect scenarios.main_host().edit_disk(disk => disk.files.is_empty())
    expect scenarios.main_host().edit_disk(disk => disk.is_folder("count")) == (removed != "count")
  })
}
