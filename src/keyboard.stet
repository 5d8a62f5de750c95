// Keeps the terminal library from taking the start of an Alt key for Esc.
import screen_io { ScreenIo }
import extra/tui

const escape: u8 = 0x1b

// Alt-Esc arrives as Esc twice. So does the start of Alt with a key that the library doesn't know,
// on some terminals. This passes them on as Ctrl-Alt-Space, an Alt key that has no use either.
pub data AltEscape {}

pub AltEscape is ScreenIo {
  forward size, palette, is_full_screen, hold, release, draw, write, wait_for_resize, suspend

  fn read(self, max_bytes: Size) -> ScreenIo.read {
    match ScreenIo.read(max_bytes) {
      :bytes(bytes) => :bytes(without_alt_escape(bytes))
      other => other
    }
  }
}

fn without_alt_escape(take bytes: List<u8>) -> List<u8> {
  var at = 1
  while at < bytes.size {
    if bytes[at - 1] == escape and bytes[at] == escape {
      if bytes.get(at + 1) is not some('[' | 'O') {
        bytes[at] = 0
      } else if first_event(bytes[at - 1..]) == :key(:escape, :plain) {
        bytes.insert(at, 0)  // The second Esc starts a sequence, which has to stay whole.
      }
    }

    at += 1
  }

  bytes
}

fn first_event(bytes: [u8]) -> tui.Event? {
  var parser = tui.InputParser.new(bytes.size)
  parser.push(bytes)
  parser.next()
}
