// Reads the user's word list, which has one word on each line.

must not panic

const byte_order_mark = "\u{feff}"

pub data NotUtf8 { line_number: Int }

NotUtf8 is Shown {
  fn text(self) -> LogLine { "line {@line_number} isn't UTF-8" }
}

// Returns each word once, in the order of their bytes.
pub fn parse(text: [u8]) -> List<Str> fails NotUtf8 {
  claim if succeeds {
    every i in 1..result.size { result[i - 1] < result[i] }
  }

  // Every line that isn't blank is a word, and nothing else is.
  claim if succeeds {
    every line in lines_of(text) {
      line.trim().is_empty() or any word in result { word.bytes == line.trim() }
    }
  }

  claim if succeeds {
    every word in result {
      not word.is_empty() and any line in lines_of(text) { word.bytes == line.trim() }
    }
  }

  var words = List<Str>()
  lines = lines_of(text)
  for index, line in lines {
    invariant every done in lines[..index] {
      done.trim().is_empty() or any word in words { word.bytes == done.trim() }
    }

    word = line.trim().utf8() else fail NotUtf8 { line_number: index + 1 }
    if not word.is_empty() { words.push(word) }
  }

  spec listed = words
  words.sort_by(word => word)
  words.dedup()
  prove every word in listed { words.has(word) }
  words
}

fn lines_of(text: [u8]) -> List<[u8]> { (text.strip_prefix(byte_order_mark) else text).lines() }
