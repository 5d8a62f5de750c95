// A count on a screen of 80 by 24, with no terminal, for the other tests in this folder.
import io
import extra/term_ui as ui
import extra/tui
import ../app { App }
import ../count { Election, ListNames }
import ../journal
import ../keys { pasted, right }
import ../record
import ../samples { election, example_slates, three_lists }
import ../seats { Seats }
import ../view

pub data Desk { app: App, session: ui.Session }

// Starts a count, in place of any that's in the folder, and presses the keys.
pub fn Desk.new(chosen: Election, keys: Str = "", folder: Path = "count") -> Desk {
  io.remove_tree(folder)
  io.make_folders(folder)
  app = App.new(journal.create(folder, chosen))
  var desk = Desk { app, session: ui.Session.new((80, 24)) }
  if not keys.is_empty() { _ = desk.press(keys) }
  desk
}

// Keys these ballots in both passes, and opens the result.
pub fn Desk.counted(letters: Str, seats: Seats = 3, lists: ListNames = three_lists) -> Desk {
  past_the_committee = if letters.has('d') { right } else { "" }
  Desk.new(election(letters.size, seats, lists), "{letters}\r{letters}\r{past_the_committee}")
}

// Returns the screen after these keys. An Esc among them is pressed on its own, and isn't Alt.
pub fn Desk.press(edit self, keys: Str) -> Text {
  @session.send_keys(keys, uses_alt: false)
  @frame().text()
}

// Types in the candidates of README.md's worked example, for these lists.
pub fn Desk.nominate(edit self, lists: [Int]) {
  for list in lists {
    _ = @press("c{list}\r{example_slates[list - 1].replace(" ", "\r")}\t\r")
  }
}

// Pastes the names into a list's editor, and saves them. Returns the screen.
pub fn Desk.paste_names(edit self, list: Int, names: Str) -> Text {
  @press("c{list}\r{pasted(names)}\t\r")
}

pub fn Desk.frame(edit self) -> tui.Frame {
  @session.render((edit provider) => with ui.View = edit provider { view.show(edit @app) })
}

// Returns the screen, with its colors, before the first of these keys and after each.
pub fn Desk.screens(edit self, keys: [Text]) -> List<List<List<tui.Run>>> {
  var screens: List<List<List<tui.Run>>> = [@frame().runs()]
  for key in keys {
    _ = @press(key)
    screens.push(@frame().runs())
  }

  screens
}

// The words in the alert's box, which is 50 columns wide, in the middle of the screen.
pub fn Desk.alert_text(edit self) -> Text {
  rows = @frame()
    .text()
    .lines()
    .map(line => line.pad_end(80).char_list()[16..64].map(char => "{char}").join(""))
  rows.join(" ").words().list().join(" ")
}

// The rows of the panel on the right, without its border.
pub fn Desk.lists_panel(edit self) -> List<Text> {
  @frame().text().lines().filter_map(line => {
    row = try line.cut_text("││ ").1
    Text(row.cut_text("│").0.cut_text("┃").0)
  })
}

// The lines of one section of the record, with single spaces.
pub fn Desk.section(self, title: Str) -> List<Text> {
  samples.section(record.text(@app.journal), title).map(line => line.words().list().join(" "))
}

// Every key with these modifiers, and a paste.
pub fn all_events(mods: tui.Mods) -> List<tui.Event> {
  var keys: List<tui.Key> = [:enter, :tab, :backspace, :escape, :insert, :delete, :home, :end]
  keys.extend([:up, :down, :left, :right, :page_up, :page_down])
  for number in 1..=12 { keys.push(:function(number)) }
  for code in u8(32)..127 { keys.push(:char(Char(code))) }
  keys.map(key => tui.Event.key(key, mods)) + [tui.Event.paste("12")]
}
