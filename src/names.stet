// Whether a name can be seen, and how it's shown.
import unicode

const empty_braille_cell: Char = '\u{2800}'
const replacement_char: Char = '\u{fffd}'

// `is_blank` isn't enough for a name, since it misses text direction marks and soft hyphens.
pub fn has_visible_char(text: Str) -> Bool {
  text.chars.any(char => {
    unicode.char_width(char) > 0
      and not char.is_space()
      and not unicode.is_default_ignorable(char)
      and char != empty_braille_cell
  })
}

// A name as the tables, the warnings and the CSV all show it. It can't break a line, send a command
// to a terminal or reorder the text around it.
pub fn shown(name: Str) -> Text {
  if not name.chars.any(char => char.is_unsafe_to_print()) { return name }

  var text = ""
  for char in name.chars {
    if is_direction_mark(char) { continue }
    text.push_char(if char.is_unsafe_to_print() { replacement_char } else { char })
  }

  text
}

// These are invisible, and common in Hebrew and Arabic text.
fn is_direction_mark(char: Char) -> Bool { char is '\u{200e}' | '\u{200f}' | '\u{61c}' }
