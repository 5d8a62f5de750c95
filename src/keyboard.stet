// Keeps the terminal library from taking Alt-Esc for Esc.
import screen_io { ScreenIo }

const escape: u8 = 0x1b

// Alt-Esc arrives as Esc twice, which the library reads as two presses. This passes it on as
// Ctrl-Alt-Space, which is an Alt key of the same length that has no use either.
pub data AltEscape {}

pub AltEscape is ScreenIo {
  forward size, palette, is_full_screen, hold, release, draw, write, wait_for_resize, suspend

  fn read(self, max_bytes: Size) -> ScreenIo.read {
    match ScreenIo.read(max_bytes) {
      :bytes(bytes) => :bytes(without_alt_escape(bytes))
      other => other
    }
  }
}

fn without_alt_escape(take bytes: List<u8>) -> List<u8> {
  for at in 1..bytes.size {
    // Before [ or O, the second one starts a key such as an arrow.
    starts_a_key = bytes.get(at + 1) is some('[' | 'O')
    if bytes[at - 1] == escape and bytes[at] == escape and not starts_a_key { bytes[at] = 0 }
  }

  bytes
}
