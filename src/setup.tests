const filled = Form { title: " Harbor ", box: "120", seats: "7 ", lists: "Shop Floor\n\n Büro\n" }

expect filled.election()
  == Election { title: "Harbor", box: 120, seats: 7, lists: ["Shop Floor", "Büro"] }

test "a mistake names its field" {
  number = each("", "0", "-1", "12x", "1000000", "99999999999999999999")
  expect Form { ..filled, box: number }.election() fails Mistake { field: "box", .. }
  expect Form { ..filled, seats: number }.election() fails Mistake { field: "seats", .. }
  expect Form { ..filled, title: " " }.election() fails Mistake { field: "title", .. }
}

test "lists need different names that can be shown" {
  lists = each("\n", "Büro\nBÜRO", "a\tb", "Shop Floor\nShop\u{a0}Floor")
  expect Form { ..filled, lists }.election() fails Mistake { field: "lists", .. }
}

test "the form goes back to the field that's wrong" {
  var form = Form {}, session = ui.Session.new((80, 24))
  session.send_keys("Harbor\r120\rseven\rOffice\t\r")
  frame = session.render((edit provider) => with ui.View = edit provider {
    expect show(edit form) is none
  })

  expect frame.text().contains("1 to 999 seats") and session.focused_name() == "seats"
}

table Piece      | text: Str   | is_seen: Bool {
  letter         | "é"         | true
  comma          | ","         | true
  look_alike     | "＊"        | true
  blank_braille  | "\u{2800}"  | true
  star           | "*"         | true
  space          | " "         | false
  no_break_space | "\u{a0}"    | false
  zero_width     | "\u{200b}"  | false
  soft_hyphen    | "\u{ad}"    | false
  variation      | "\u{fe0f}"  | false
  tag            | "\u{e0041}" | false
}

type Pieces = List<Piece> where it.size <= 6

test "a line is marked by its closing stars, and refused for any other" (pieces: Pieces) {
  line = "Bea{pieces.map(piece => piece.text).join("")}"
  first_star = pieces.find(:star) else pieces.size
  if pieces[first_star..].any(piece => piece.is_seen and piece != :star) {
    expect parse_candidates(line) fails Mistake { .. }
  } else {
    name = "Bea{pieces[..first_star].map(piece => piece.text).join("")}"
    expect parse_candidates(line)
      == [Candidate { name: Name(Text(unicode.trim(name))), is_marked: pieces.has(:star) }]
  }
}

test "no space or invisible character hides a mark" {
  for code in u32(0)..0x110000 {
    char = Char.of(code) else continue
    if char == '\n' or not (char.is_space() or unicode.is_default_ignorable(char)) { continue }
    expect parse_candidates("Bea*{char}*{char}") == [Candidate { name: "Bea", is_marked: true }]
  }
}
