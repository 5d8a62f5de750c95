// The form that starts a new count.
import extra/term_ui as ui
import extra/tui { Style }
import ./count { Election }
import ./input { Mistake, parse_box, parse_lists, parse_name, parse_seats }

pub data Form {
  title: Text = "",
  box: Text = "",
  seats: Text = "",
  lists: Text = "",
  problem: Text = "",
}

data WrongField { field: Text, message: Text }

fn Form.election(self) -> Election {
  Election {
    title: in_field("title", () => parse_name(@title)),
    box: in_field("box", () => parse_box(@box)),
    seats: in_field("seats", () => parse_seats(@seats)),
    lists: in_field("lists", () => parse_lists(@lists)),
  }
}

fn in_field<T>(field: Str, parse: fn() -> T fails Mistake) -> T {
  parse() catch mistake { fail WrongField { field, message: mistake.message } }
}

// Returns the election when the user starts the count.
pub fn show(edit form: Form) -> Election? {
  var is_submitted = false
  ui.panel("New count", height: :fill, gap: 1, padding: (2, 1), () => {
    line_field("title", "Election", edit form.title, next: "box")
    line_field("box", "Ballots in the box", edit form.box, next: "seats")
    line_field("seats", "Seats", edit form.seats, next: "lists")
    ui.row(() => {
      ui.text("Candidate lists,\none on each line", width: caption_width)
      _ = ui.text_input(
        "lists",
        edit form.lists,
        placeholder: "as ordered on the ballot, then Tab",
        max_rows: 9,
        submits_on_enter: false,
      )
    })

    ui.row(() => is_submitted = ui.button("start", "Start counting"))
    ui.text(form.problem, style: Style { color: :red, bold: true })
  })

  ui.label("Tab next field   Shift-Tab previous field   Ctrl-C quit", style: Style { dim: true })

  if not is_submitted { return none }
  form.election() catch wrong {
    form.problem = wrong.message
    ui.focus(wrong.field)
    return none
  }
}

const caption_width: ui.Length = :fixed(21)

fn line_field(name: Str, caption: Str, edit value: Text, next: Str) {
  ui.row(() => {
    ui.label(caption, width: caption_width)
    if ui.text_input(name, edit value) { ui.focus(next) }
  })
}
