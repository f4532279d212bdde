// Estimates how much room text takes. The viewer picks the font, so the estimates lean wide.
import unicode

pub fn width(text: Str, font_size: F64) -> F64 {
  var total = 0.0
  for c in text.chars { total += char_width(c) }
  total * font_size
}

// These are in ems, for Helvetica and Arial.
fn char_width(c: Char) -> F64 {
  match c {
    ' ' | ',' | '.' | ':' | 'i' | 'j' | 'l' | 'f' | 't' => 0.31
    'm' | 'w' | 'M' | 'W' | '@' | '%' => 0.98
    'A'..='Z' => 0.76
    '!'..='~' => 0.59
    else => min(0.8 * F64(unicode.char_width(c)), 1.3)
  }
}

// Breaks text into lines that fit in `room`. A word is only split if it's too wide by itself.
pub fn wrap(text: Str, font_size: F64, room: F64) -> List<Text> {
  var lines = List<Text>(), line = ""
  for word in unicode.words(text) {
    if not line.is_empty() {
      if width("{line} {word}", font_size) <= room {
        line.add(" {word}")
        continue
      }

      lines.push(replace(edit line, ""))
    }

    for letter in unicode.graphemes(word) {
      if not line.is_empty() and width(line + letter, font_size) > room {
        lines.push(replace(edit line, ""))
      }

      line.add(letter)
    }
  }

  if not line.is_empty() { lines.push(line) }
  lines
}

expect wrap("one two  three\nfour", 10.0, 55.0) == ["one two", "three four"]
expect wrap("a 0123456789", 10.0, 30.0) == ["a", "01234", "56789"]
expect wrap(" ", 10.0, 30.0).is_empty()
