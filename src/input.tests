import system { FakeDisk }
import ./count { Nomination }
import ./samples { election, new_journal }

with Fs, Disk, FileInfo, FileControl = FakeDisk.new()

table Piece      | text: Str   | is_seen: Bool {
  letter         | "é"         | true
  comma          | ","         | true
  look_alike     | "＊"        | true
  blank_braille  | "\u{2800}"  | true
  star           | "*"         | true
  space          | " "         | false
  no_break_space | "\u{a0}"    | false
  zero_width     | "\u{200b}"  | false
  soft_hyphen    | "\u{ad}"    | false
  variation      | "\u{fe0f}"  | false
  tag            | "\u{e0041}" | false
}

type Pieces = List<Piece> where it.size <= 6

test "a line is marked by its closing stars, and refused for any other" (pieces: Pieces) {
  line = "Bea{pieces.map(piece => piece.text).join("")}"
  first_star = pieces.find(:star) else pieces.size
  if pieces[first_star..].any(piece => piece.is_seen and piece != :star) {
    expect parse_candidates(line) fails Mistake { .. }
  } else {
    name = "Bea{pieces[..first_star].map(piece => piece.text).join("")}"
    expect parse_candidates(line)
      == [Candidate { name: Name(Text(unicode.trim(name))), is_marked: pieces.has(:star) }]
  }
}

test "no space or invisible character hides a mark" {
  for code in u32(0)..0x110000 {
    char = Char.of(code) else continue
    if char == '\n' or not (char.is_space() or unicode.is_default_ignorable(char)) { continue }
    expect parse_candidates("Bea*{char}*{char}") == [Candidate { name: "Bea", is_marked: true }]
  }
}

// Each row has ways to type one thing that a reader sees.
const alike: List<List<Text>> = [
  ["i", "I", "ı", "İ", "I\u{307}", "i\u{307}", "i\u{200b}\u{307}"],
  ["í", "Í", "ı\u{301}", "İ\u{301}"],
  ["ị", "Ị", "İ\u{323}", "ı\u{323}"],
  ["z", "Z"],
  ["ż", "Ż", "z\u{307}", "Z\u{34f}\u{307}"],
  [" ", "\u{a0}", "\u{202f}", "\u{3000}", "  ", " \u{200b} "],
]

const unseen: List<Text> = ["", "", "\u{200b}", "\u{ad}", "\u{2060}", "\u{fe0f}", "\u{e0041}"]

type Glyph = Int where 0 <= it < 6
type Glyphs = List<Glyph> where it.size <= 4

// The name that these glyphs and an x make. `ways` chooses how each is typed, and what hides by it.
fn spelled(glyphs: [Glyph], ways: [u8; 8]) -> Text {
  var name = ""
  for at, glyph in glyphs {
    name.add(unseen[ways[at + 4] % unseen.size] + alike[glyph][ways[at] % alike[glyph].size])
  }

  "{name}x"
}

fn as_read(glyphs: [Glyph]) -> Text {
  "{glyphs.map(glyph => Text(alike[glyph][0])).join("")}x".words().list().join(" ")
}

test "two candidates or lists are refused just when their names read the same" (
  one: Glyphs,
  other: Glyphs,
  ways: [[u8; 8]; 2],
) {
  again = each(one, other)
  (first, second) = (spelled(one, ways[0]), spelled(again, ways[1]))
  is_same = as_read(one) == as_read(again)

  var journal = new_journal(election(1, 1))
  journal.enter(:set_candidates(Nomination { list: 1, candidates: parse_candidates(first) }))
  (list, typed) = each((1, "{first}\n{second}"), (2, "{second}*"))
  nomination = Nomination { list, candidates: parse_candidates(typed) }
  if is_same {
    expect journal.enter(:set_candidates(nomination)) fails count.Refusal.repeated_name(_)
    expect parse_lists("{first}\n{second}") fails Mistake { message }
      and message.starts_with("Two lists are called")
  } else {
    journal.enter(:set_candidates(nomination))
    expect parse_lists("{first}\n{second}").size == 2
  }
}

const blank = "A name can't be blank, or hold a tab or a control code."

test "a name with nothing to see is blank" {
  name = each("\u{200b}", "\u{ad}", "\u{fe0f} \u{3164}")
  expect parse_candidates("Sam\n{name}{each("", "*")}") fails Mistake { message: blank }
  expect parse_lists("Office\n{name}") fails Mistake { message: blank }
}
