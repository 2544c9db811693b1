// Reads the user's word list, which has one word on each line.

must not panic

const byte_order_mark = "\u{feff}"

pub data NotUtf8 { line_number: Int }

NotUtf8 is Shown {
  fn text(self) -> LogLine { "line {@line_number} isn't UTF-8" }
}

// Returns each word once, in the order of their bytes.
pub fn parse(text: [u8]) -> List<Str> fails NotUtf8 {
  tested claim if succeeds {
    every i in 1..result.size { result[i - 1] < result[i] }
  }

  var words = List<Str>()
  for index, line in (text.strip_prefix(byte_order_mark) else text).lines() {
    word = line.trim().utf8() else fail NotUtf8 { line_number: index + 1 }
    if not word.is_empty() { words.push(word) }
  }

  words.sort_by(word => word)
  words.dedup()
  words
}
