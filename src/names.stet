// When two names that people have typed are the same name.
import unicode

const dot_above = '\u{307}'

// Two names have the same key if they differ only in case, invisible characters, the kind or number
// of spaces between words, the dot of an i, or how an accent was typed.
pub fn key(name: Str) -> Text {
  claim never panics
  claim terminates

  var visible = ""
  for char in name.chars {
    if not unicode.is_default_ignorable(char) { visible.push_char(char) }
  }

  // İ is now an i and a dot, which another of its accents may come between.
  var letters = "", is_on_an_i = false
  for char in unicode.nfd(unicode.name_key(visible)).chars {
    if unicode.category(char) != :nonspacing_mark { is_on_an_i = char is 'i' | 'ı' }
    if is_on_an_i and char == dot_above { continue }
    letters.push_char(if char == 'ı' { 'i' } else { char })
  }

  unicode.words(letters).join(" ")
}
