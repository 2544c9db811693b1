// The marks that typeset text has in and around its words, which a reader doesn't see.

// The soft hyphen, the word joiner and the two direction marks.
pub fn is_mark(c: Char) -> Bool { c is '\u{ad}' | '\u{2060}' | '\u{200e}' | '\u{200f}' }

pub fn without_marks(word: Str) -> Text {
  var visible = ""
  for c in word.chars {
    if not is_mark(c) { visible.push_char(c) }
  }

  visible
}
