// The real main on a simulated machine, for the other tests in this folder.
import codec
import sha256
import extra/tui
import server/scenarios { HostProcess, becomes_true, read_file, start_command }

// The program, in a terminal of 80 by 24.
pub data Window { program: HostProcess, pane: tui.Pane, bytes_seen: Size = 0 }

// Starts the program in the folder "count", and waits for the screen to show the text.
pub fn Window.open(expected: Str) -> Window {
  program = start_command("count", has_terminal: true)
  var window = Window { program, pane: tui.Pane.new(80, 24, 0) }
  window.press("", expected)
  window
}

// The keys that fill in the form, and stop on its button.
pub fn form(box: Int, seats: Int, lists: Str = "Shop Floor\rOffice") -> Text {
  "Harbor Works\r{box}\r{seats}\r{lists}\t"
}

pub fn Window.new_count(box: Int = 5, seats: Int = 2, lists: Str = "Shop Floor\rOffice") -> Window {
  var window = Window.open("New count")
  window.press("{form(box, seats, lists)}\r", "{box} in the box")
  window
}

// This goes through the program's output only once, so it stays quick after many keys.
pub fn Window.screen(edit self) -> Text {
  output = @program.terminal_output()
  _ = @pane.push(output.bytes[@bytes_seen..])
  @bytes_seen = output.size
  @pane.frame(0).text()
}

// Types the keys, and waits for the screen to show the text.
pub fn Window.press(edit self, keys: Str, expected: Str) {
  @program.type_text(keys)
  expect becomes_true(2s, () => @screen().contains(expected))
}

// Types a key with a pause after it, so that it can't be read together with the next. Returns the
// screen.
pub fn Window.tap(edit self, key: Str) -> Text {
  @program.type_text(key)
  scenarios.wait(100ms)
  @screen()
}

// Types the keys, which have to end the program with this exit code.
pub fn Window.finish(self, keys: Str, code: Int = 0) {
  @program.type_text(keys)
  expect @program.wait_for_exit(1s) == code
}

pub fn file_text(name: Str) -> Text { read_file("count/{name}") else panic("the file is missing") }

pub fn journal_digest() -> Text { codec.hex(sha256.sha256(file_text("journal.jsonl"))) }
