// The form that starts a new count, and the reading of what's typed there or in a correction.
import unicode
import extra/term_ui as ui
import extra/tui { Style }
import ./candidates { Candidate, Slate }
import ./count { BoxSize, Election, ListNames, Name }
import ./names
import ./seats { Minimum, Seats, max_ballots, max_seats }

pub data Form {
  title: Text = "",
  box: Text = "",
  seats: Text = "",
  lists: Text = "",
  problem: Text = "",
}

pub data Mistake { field: Text, message: Text }

pub fn parse_box(typed: Str) -> BoxSize {
  if typed.trim().to_int() is some(number) and BoxSize.of(number) is some(box) { return box }
  fail Mistake { field: "box", message: "The box holds 1 to {max_ballots.with_commas()} ballots." }
}

pub fn parse_seats(typed: Str) -> Seats {
  if typed.trim().to_int() is some(number) and Seats.of(number) is some(seats) { return seats }
  fail Mistake { field: "seats", message: "The council has 1 to {max_seats} seats." }
}

pub fn parse_minimum(typed: Str) -> Minimum {
  if typed.trim().to_int() is some(number) and Minimum.of(number) is some(minimum) {
    return minimum
  }

  fail Mistake { field: "minimum", message: "The minimum is from 0 to the number of seats." }
}

pub fn parse_candidates(typed: Str) -> Slate {
  // Each line that isn't empty is one candidate, who is marked just when that line has a *.
  claim if succeeds {
    result.map(candidate => candidate.is_marked)
      == typed.lines().filter(line => not unicode.trim(line).is_empty()).map(line => line.has('*'))
  }

  // So the record never shows a * beside someone who isn't marked.
  claim if succeeds {
    every candidate in result { not candidate.name.has('*') }
  }

  var slate = Slate()
  for at, line in typed.lines() {
    if not unicode.trim(line).is_empty() { slate.push(parse_candidate(line, at + 1)) }
  }

  slate
}

fn parse_candidate(line: Str, number: Int) -> Candidate {
  (name, after_star) = line.cut('*')
  if after_star is some(rest) and not rest.chars.all(char => can_follow_a_mark(char)) {
    fail Mistake { field: "names", message: "The * on line {number} isn't at its end." }
  }

  Candidate { name: parse_name("names", name), is_marked: after_star is not none }
}

fn can_follow_a_mark(char: Char) -> Bool {
  char == '*' or char.is_space() or unicode.is_default_ignorable(char)
}

fn parse_name(field: Str, typed: Str) -> Name {
  if Name.of(Text(unicode.trim(typed))) is some(name) and names.key(name) != "" { return name }
  fail Mistake { field, message: "A name can't be blank, or hold a tab or a control code." }
}

fn parse_lists(typed: Str) -> ListNames {
  var lists = List<Name>(), seen = Set<Text>()
  for line in typed.lines() {
    if unicode.trim(line).is_empty() { continue }
    name = parse_name("lists", line)
    key = names.key(name)
    if seen.has(key) {
      fail Mistake { field: "lists", message: "Two lists are called {name}." }
    }

    seen.add(key)
    lists.push(name)
  }

  ListNames.of(lists) else fail Mistake { field: "lists", message: "Name at least one list." }
}

fn Form.election(self) -> Election {
  Election {
    title: parse_name("title", @title),
    box: parse_box(@box),
    seats: parse_seats(@seats),
    lists: parse_lists(@lists),
  }
}

// Returns the election when the user starts the count.
pub fn show(edit form: Form) -> Election? {
  var is_submitted = false
  ui.panel("New count", height: :fill, gap: 1, padding: (2, 1), () => {
    line_field("title", "Election", edit form.title, next: "box")
    line_field("box", "Ballots in the box", edit form.box, next: "seats")
    line_field("seats", "Seats", edit form.seats, next: "lists")
    ui.row(() => {
      ui.text("Candidate lists,\none on each line", width: caption_width)
      _ = ui.text_input(
        "lists",
        edit form.lists,
        placeholder: "as ordered on the ballot, then Tab",
        max_rows: 9,
        submits_on_enter: false,
      )
    })

    ui.row(() => is_submitted = ui.button("start", "Start counting"))
    ui.text(form.problem, style: Style { color: :red, bold: true })
  })

  ui.label("Tab next field   Shift-Tab previous field   Ctrl-C quit", style: Style { dim: true })

  if not is_submitted { return none }
  form.election() catch mistake {
    form.problem = mistake.message
    ui.focus(mistake.field)
    return none
  }
}

const caption_width: ui.Length = :fixed(21)

fn line_field(name: Str, caption: Str, edit value: Text, next: Str) {
  ui.row(() => {
    ui.label(caption, width: caption_width)
    if ui.text_input(name, edit value) { ui.focus(next) }
  })
}
