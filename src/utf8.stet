// Finds the edges of characters, for code that handles words as bytes.

// Returns the start of the character that byte `at` is in, or `at` itself at the end of the text.
pub fn char_start(text: [u8], at: Size) -> Size {
  claim result <= at

  var start = at
  while 0 < start < text.size and text[start] & 0xc0 == 0x80 { start -= 1 }
  start
}

expect [0, 1, 2, 3, 4, 5].map(at => char_start("a€b", at)) == [0, 1, 1, 1, 4, 5]
