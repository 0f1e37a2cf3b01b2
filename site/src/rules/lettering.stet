// Fits words to the room that they have, on the screen and on paper.
import unicode

// The start of some words and an ellipsis, which together are no wider than `ems`.
pub fn cut_off(words: Str, ems: F64) -> Text {
  var kept = "", left = ems - ems_of("…")
  for letter in unicode.graphemes(words) {
    left -= ems_of(letter)
    if left < 0.0 { break }
    kept.add(letter)
  }

  "{kept.trim_end()}…"
}

// Shrinks words that would run off the picture.
pub fn fitted(font_size: F64, words: Str, width: Int) -> F64 {
  min(font_size, F64(width) / max(ems_of(words), 1.0)).round_to(1)
}

// How wide some words are at a size of 1. It's an estimate, on the generous side.
pub fn ems_of(words: Str) -> F64 {
  var ems = 0.0
  for letter in words.chars {
    ems += match letter {
      ' ' | ',' | '.' | '·' | '\'' | '’' | 'i' | 'j' | 'l' => 0.32
      'f' | 't' => 0.4
      'G' | 'O' | 'Q' => 0.8
      'm' | 'w' | 'M' | 'W' => 0.95
      'a'..='z' | '0'..='9' => 0.6
      'A'..='Z' => 0.74
      '★' => 1.0
      // Emoji are wider than they're tall.
      '@' | '\u{2600}'..='\u{2bff}' | '\u{1f000}'..='\u{1faff}' => 1.4
      else => 1.0
    }
  }

  ems
}
