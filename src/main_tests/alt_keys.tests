// Alt keys and Ctrl-Z, as a terminal's bytes.
import server/scenarios { read_file }
import ../keys { ctrl_z, escape }
import ../main
import ./window { Window, file_text, form }

const filled_form = form(2, 1)

const to_a_tie = "{filled_form}\r12\r12\r"
const to_a_winner = "{filled_form}\r11\r11\r"

// What a terminal sends for Alt with each ASCII key, a letter that isn't ASCII, Shift-Tab and a
// keypad's 5, and in both of the usual forms with the arrows, Home, End, Delete and Page Down.
fn alt_keys() -> List<Text> {
  var keys = List.filled_by(128, code => "{escape}{Char(u8(code))}")
  keys.extend(["{escape}é", "{escape}{escape}[Z", "{escape}{escape}[E"])
  for end in ["A", "B", "C", "D", "H", "F"] {
    keys.extend(["{escape}[1;3{end}", "{escape}{escape}[{end}"])
  }

  for code in [3, 6] {
    keys.extend(["{escape}[{code};3~", "{escape}{escape}[{code}~"])
  }

  keys
}

fn typing_candidates() -> Window {
  var window = Window.new_count()
  window.press("11122\r11122\rc1\rSam Berg\rAnna Lind*\rCarl", "Carl")
  window
}

test "Alt-F in the middle of a name doesn't declare the result" with scenarios {
  scenarios.run(main.main, autostart: false, () => {
    var window = typing_candidates()
    _ = window.tap("{escape}f")
    window.press(" Meyer", "Carl Meyer")
    expect window.screen().contains("not final")
    window.press("\t\r", "No candidates have been entered for Office.")
    expect file_text("journal.jsonl").contains(`{"name":"Carl Meyer","is_marked":false}]`)
  })
}

test "Alt-B, Alt-Backspace and Alt-Enter keep the names, and Esc alone cancels" with scenarios {
  scenarios.run(main.main, autostart: false, () => {
    var window = typing_candidates()
    entries = file_text("journal.jsonl")
    _ = window.tap("{escape}{each("b", "\x7f", "\r")}")
    for text in ["Candidates of", "Sam Berg", "Anna Lind*"] {
      expect window.screen().contains(text)
    }

    _ = window.tap(escape)
    expect not window.screen().contains("Candidates of") and file_text("journal.jsonl") == entries
  })
}

test "Alt-2 in a pile is a wrong key" with scenarios {
  scenarios.run(main.main, autostart: false, () => {
    Window.new_count().press("1{escape}2", "carry on from ballot 2.")
    expect file_text("journal.jsonl").lines().size == 2
  })
}

test "in a pile, each Alt key and Ctrl-Z is a wrong key" with scenarios {
  scenarios.run(main.main, autostart: false, () => {
    var window = Window.open("New count")
    before = window.tap("{filled_form}\r{each("1", "11", "1d\r2", "1d\r2d\r", "1d\r2d\r1\r")}")
    entries = read_file("count/journal.jsonl")
    for key in alt_keys() + [Text(ctrl_z)] {
      expect (key, window.tap(key).contains("That key has no use here.")) == (key, true)
      expect (key, window.tap(escape)) == (key, before)
    }

    expect read_file("count/journal.jsonl") == entries
  })
}

test "in a text field, no Alt key or Ctrl-Z closes it or answers it" with scenarios {
  scenarios.run(main.main, autostart: false, () => {
    (keys, title) = each(
      (Text("Harbor Works"), "New count"),
      ("{filled_form}\rg2", "Go to ballot"),
      ("{to_a_winner}n2", "Correct the number of seats"),
      ("{to_a_winner}c1\rSam\rAnna", "Candidates of"),
    )
    var window = Window.open("New count")
    _ = window.tap(keys)
    entries = read_file("count/journal.jsonl")
    for key in alt_keys() + [Text(ctrl_z)] {
      shown = window.tap(key)
      expect (key, shown.contains(title), shown.contains("Stop")) == (key, true, false)
    }

    expect window.program.exit_code() is none and read_file("count/journal.jsonl") == entries
  })
}

test "anywhere else, no Alt key or Ctrl-Z does anything" with scenarios {
  scenarios.run(main.main, autostart: false, () => {
    (keys, title) = each(
      (Text(filled_form), "Start counting"),
      ("{filled_form}\r7", "Stop"),
      ("{filled_form}\rq", "Quit?"),
      (Text(to_a_tie), "PROVISIONAL"),
      ("{to_a_tie}t", "The committee's decision"),
      ("{to_a_tie}t \t\t", "The committee's decision"),
      ("{to_a_winner}c1\rSam\t", "Candidates of"),
      ("{to_a_winner}f", "Declare the result final?"),
      ("{to_a_winner}s", "Saved"),
    )
    var window = Window.open("New count")
    expect window.tap(keys).contains(title)
    (entries, bytes_drawn) = (read_file("count/journal.jsonl"), window.bytes_seen)
    for key in alt_keys() + [Text(ctrl_z)] {
      _ = window.tap(key)
      expect (key, window.bytes_seen) == (key, bytes_drawn)
    }

    expect window.program.exit_code() is none and read_file("count/journal.jsonl") == entries
  })
}
