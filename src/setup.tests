const filled = Form { title: " Harbor ", box: "120", seats: "7 ", lists: "Shop Floor\n\n Büro\n" }

expect filled.election()
  == Election { title: "Harbor", box: 120, seats: 7, lists: ["Shop Floor", "Büro"] }

test "a mistake names its field" {
  number = each("", "0", "-1", "12x", "1000000", "99999999999999999999")
  expect Form { ..filled, box: number }.election() fails WrongField { field: "box", .. }
  expect Form { ..filled, seats: number }.election() fails WrongField { field: "seats", .. }
  expect Form { ..filled, title: " " }.election() fails WrongField { field: "title", .. }
}

test "lists need different names that can be shown" {
  lists = each("\n", "Büro\nBÜRO", "a\tb", "Shop Floor\nShop\u{a0}Floor", "Office\n\u{200b}")
  expect Form { ..filled, lists }.election() fails WrongField { field: "lists", .. }
}

test "the form goes back to the field that's wrong" {
  var form = Form {}, session = ui.Session.new((80, 24))
  session.send_keys("Harbor\r120\rseven\rOffice\t\r")
  frame = session.render((edit provider) => with ui.View = edit provider {
    expect show(edit form) is none
  })

  expect frame.text().contains("1 to 999 seats") and session.focused_name() == "seats"
}
