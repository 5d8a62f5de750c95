// Counts that earlier versions of the program saved.
import codec
import sha256
import server/scenarios { read_file, write_file }
import ../keys { escape }
import ../main
import ./window { Window, file_text }

// The journal that the program wrote for `11122` in both passes and then these lines.
fn earlier_journal(later_lines: [Text], lists: Str = `["Shop Floor","Office"]`) -> Text {
  var lines = `{"title":"Harbor Works","box":5,"seats":2,"lists":` + lists + "}\n"
  for step in ["first_pass", "second_pass"] {
    for at, list in [1, 1, 1, 2, 2] {
      lines.add(
        "\{\"key\":\{\"ballot\":{at + 1},\"step\":\"{step}\",\"mark\":\{\"vote\":{list}}}}\n"
      )
    }
  }

  lines + later_lines.join("\n") + "\n"
}

fn earlier_list(list: Int, people: [(Str, Bool)]) -> Text {
  entries = people.map(((name, mark)) => "\{\"name\":\"{name}\",\"is_marked\":{mark}}").join(",")
  line = "\{\"set_candidates\":\{\"list\":{list},\"candidates\":[{entries}]}}"
  "\{\"announce_line\":{line.size + 1}}\n{line}"
}

// Bea's line was saved as her name, with no mark.
fn with_unmarked_bea(name: Str) -> List<Text> {
  [
    earlier_list(1, [("Sam", false), ("Anna", true)]),
    earlier_list(2, [("Olaf", false), (name, false)]),
    `{"set_minimum":1}`,
  ]
}

fn with_anna_twice() -> List<Text> {
  [earlier_list(1, [("Anna Meier", false)]), earlier_list(2, [("Anna\u{a0}Meier", false)])]
}

// The program wrote both of these files before it knew of candidates.
test "a count that was declared before there were candidates keeps its record" with scenarios {
  scenarios.run(main.main, autostart: false, () => {
    entries: List<Text> = [
      `{"title":"Harbor Works","box":2,"seats":1,"lists":["Shop Floor","Office"]}`,
      `{"key":{"ballot":1,"step":"first_pass","mark":{"vote":1}}}`,
      `{"key":{"ballot":2,"step":"first_pass","mark":{"vote":2}}}`,
      `{"key":{"ballot":1,"step":"second_pass","mark":{"vote":1}}}`,
      `{"key":{"ballot":2,"step":"second_pass","mark":{"vote":2}}}`,
      `{"decide_tie":[1]}`,
      `{"declare_final":"2027-01-06T16:22:28.114327Z"}`,
    ]

    declared = """
      Count record: Harbor Works
      FINAL, declared 2027-01-06 16:22 UTC

      2 valid + 0 invalid + 0 unsettled = 2 in the box
      Every ballot is settled.

      Seats (1)
      ---------
      List          Votes  Seats
      1 Shop Floor      1      1
      2 Office          1      0

      Tie
      ---
      Shop Floor and Office tie for the last seat.
      The committee decided for Shop Floor.

      Highest quotients
      -----------------
      Seat  List          Division  Exactly
         1  1 Shop Floor  1 / 1     1
         -  2 Office      1 / 1     1
         -  1 Shop Floor  1 / 2     1/2

      Disagreements between the passes
      --------------------------------
      None.

      Doubtful ballots
      ----------------
      None.

      Journal fingerprint (SHA-256)
      -----------------------------
      755c65318fc018db2d88448f9caa50ce586062fd81c337e19d9d671ab4d77153

      """

    write_file("count/journal.jsonl", entries.join("\n") + "\n")
    write_file("count/record.txt", declared)
    Window.open("FINAL").finish("q")
    expect file_text("record.txt") == declared and read_file("count/record-1.txt") is none
  })
}

// Each digest is that of the record.txt that the program wrote when it still accepted these names.
test "a count that was declared under the earlier rules for names keeps its record" with scenarios {
  scenarios.run(main.main, autostart: false, () => {
    (lines, second, digest) = each(
      (
        with_unmarked_bea("Bea*\u{200b}"),
        "25.035366",
        "d8971bada6ad1feacb5a8d31976cb8ba5e9c348e03df81d8fc31127a4db10589",
      ),
      (
        with_anna_twice(),
        "25.867729",
        "d94c69de5bf5a12dcc426a46d33b51f4e0086321418d4d334efc6d2e0833f5a1",
      ),
      (
        with_unmarked_bea("*Bea"),
        "26.697497",
        "36e739b669ebfc5972e760287a6e3ad09d8708bc4156c0ca25e486e6ace2fd73",
      ),
    )
    entries = earlier_journal(lines + ["\{\"declare_final\":\"2027-01-07T08:34:{second}Z\"}"])
    write_file("count/journal.jsonl", entries)
    for _ in 0..2 {
      Window.open("FINAL").finish("q")
      expect codec.hex(sha256.sha256(file_text("record.txt"))) == digest
    }

    expect file_text("journal.jsonl") == entries and read_file("count/record-1.txt") is none
  })
}

test "a mark that was lost counts once its list is saved again" with scenarios {
  scenarios.run(main.main, autostart: false, () => {
    write_file("count/journal.jsonl", earlier_journal(with_unmarked_bea("Bea*\u{200b}")))
    Window.open("PROVISIONAL").finish("q")
    expect file_text("record.txt").contains("1 Shop Floor\n  Sam\n  Anna*\nVacant seats: 0")
    Window.open("PROVISIONAL").finish("c2\r\t\rq")
    expect file_text("record.txt")
      .contains("1 Shop Floor\n  Sam\n2 Office\n  Bea*\nVacant seats: 0")
  })
}

test "a name that an earlier count has twice is refused when either list is saved" with scenarios {
  scenarios.run(main.main, autostart: false, () => {
    entries = earlier_journal(with_anna_twice())
    write_file("count/journal.jsonl", entries)
    var window = Window.open("PROVISIONAL")
    window.press("c{each(1, 2)}\r\t\r", "Two candidates are called")
    expect file_text("journal.jsonl") == entries
    _ = window.tap(escape)
    window.finish(" (Stores)\t\rq")
    expect file_text("record.txt").contains("Meier (Stores)\n")
  })
}

test "a name that an earlier count has twice stops only the lists that it's on" with scenarios {
  scenarios.run(main.main, autostart: false, () => {
    lists = "[\"Shop Floor\",\"Shop\u{a0}Floor\",\"Drivers\"]"
    write_file("count/journal.jsonl", earlier_journal(with_anna_twice(), lists))
    var window = Window.open("PROVISIONAL")
    expect not window.tap("c3\rDora\t\r").contains("Stop")
    entries = file_text("journal.jsonl")
    expect entries.contains(`{"list":3,"candidates":[{"name":"Dora","is_marked":false}]}`)

    window.press("c{each(1, 2)}\r\t\r", "Two candidates are called")
    expect file_text("journal.jsonl") == entries
  })
}
