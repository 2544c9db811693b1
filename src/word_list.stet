// Reads the user's word list, which has one word on each line.

must not panic

import ./header
import ./trimming { may_be_taken_off, trimmed }

const byte_order_mark = '\u{feff}'

pub type Refusal = packed | not_utf8(line_number: Int) | cr_or_nul(line_number: Int)

Refusal is Shown {
  fn text(self) -> LogLine {
    match self {
      :packed => "this is a packed dictionary, not a word list"
      :not_utf8(line_number) => "line {line_number} isn't UTF-8"
      :cr_or_nul(line_number) => "line {line_number} has a CR or NUL in a word"
    }
  }
}

// A list that's joined from several files may have a byte order mark on any line.
pub fn is_padding(c: Char) -> Bool {
  claim result == may_be_taken_off(Int(c))

  c.is_space() or c == byte_order_mark
}

// Returns the word on a line, which is empty if the line is blank.
pub fn word_on(line: Str) -> Str {
  claim utf8_chars(result) == trimmed(utf8_chars(line))

  var word = line
  loop {
    invariant trimmed(utf8_chars(word)) == trimmed(utf8_chars(line))

    if split_first(word) is some((c, rest)) and is_padding(c) {
      word = rest
    } else if split_last(word) is some((rest, c)) and is_padding(c) {
      word = rest
    } else {
      return word
    }
  }
}

fn split_first(text: Str) -> (Char, Str)? {
  claim match result {
    some((c, rest)) => utf8_chars(text) == [Int(c)] + utf8_chars(rest)
    none => text.is_empty()
  }

  var rest = text
  c = try rest.next_char()
  (c, rest)
}

fn split_last(text: Str) -> (Str, Char)? {
  claim match result {
    some((rest, c)) => utf8_chars(text) == utf8_chars(rest) + [Int(c)]
    none => text.is_empty()
  }

  var rest = text
  c = try rest.next_back()
  proof utf8_chars_cut(text, rest.size)
  (rest, c)
}

// These show that a list has other line ends, or another encoding.
fn has_cr_or_nul(word: Str) -> Bool {
  claim result == any code in utf8_chars(word) { code == 0xd or code == 0 }

  for c in word.chars {
    if c is '\r' | '\0' { return true }
  }

  false
}

spec fn is_well_read(line: [u8]) -> Bool {
  is_utf8(line) and every code in trimmed(utf8_chars(line)) { code != 0xd and code != 0 }
}

// Returns each word once, in the order of their bytes.
pub fn parse(text: [u8]) -> List<Str> fails Refusal {
  claim if succeeds {
    every i in 1..result.size { result[i - 1] < result[i] }
  }

  claim succeeds == (not header.begins(text) and every line in text.lines() { is_well_read(line) })

  // Every line that isn't blank is a word once it's trimmed, and nothing else is.
  claim if succeeds {
    every line in text.lines() {
      trimmed(utf8_chars(line)).size == 0
        or any word in result { utf8_chars(word) == trimmed(utf8_chars(line)) }
    }
  }

  claim if succeeds {
    every word in result {
      not word.is_empty()
        and any line in text.lines() { utf8_chars(word) == trimmed(utf8_chars(line)) }
    }
  }

  if header.begins(text) { fail :packed }
  var words = List<Str>()
  lines = text.lines()
  for index, bytes in lines {
    word = word_on(bytes.utf8() else fail :not_utf8(index + 1))
    if has_cr_or_nul(word) { fail :cr_or_nul(index + 1) }
    if not word.is_empty() { words.push(word) }
  }

  words.sort_by(word => word)
  words.dedup()
  words
}
