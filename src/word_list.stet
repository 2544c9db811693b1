// Reads the user's word list, which has one word on each line.

must not panic

import unicode

const byte_order_mark = '\u{feff}'

pub data NotUtf8 { line_number: Int }

NotUtf8 is Shown {
  fn text(self) -> LogLine { "line {@line_number} isn't UTF-8" }
}

// A list that's joined from several files may have a byte order mark on any line.
pub fn is_padding(c: Char) -> Bool { c.is_space() or c == byte_order_mark }

// Returns the word on a line, which is empty if the line is blank.
pub fn word_on(line: Str) -> Str { unicode.trim_where(line, is_padding) }

// Returns each word once, in the order of their bytes.
pub fn parse(text: [u8]) -> List<Str> fails NotUtf8 {
  claim if succeeds {
    every i in 1..result.size { result[i - 1] < result[i] }
  }

  // Every line that isn't blank is a word, and nothing else is.
  claim if succeeds {
    every bytes in text.lines() {
      bytes.utf8() is some(line) and (word_on(line).is_empty() or result.has(word_on(line)))
    }
  }

  claim if succeeds {
    every word in result {
      not word.is_empty()
        and any bytes in text.lines() { bytes.utf8() is some(line) and word == word_on(line) }
    }
  }

  var words = List<Str>()
  lines = text.lines()
  for index, bytes in lines {
    word = word_on(bytes.utf8() else fail NotUtf8 { line_number: index + 1 })
    if not word.is_empty() { words.push(word) }
  }

  words.sort_by(word => word)
  words.dedup()
  words
}
