import unicode

test "words come out sorted, and once each" {
  expect parse("walks\nwalk\nWalk\nwalk\nétude") == ["Walk", "walk", "walks", "étude"]
}

test "blank lines, spaces around a word and a byte order mark are left out" {
  expect parse("\u{feff}b\r\n\r\n \t\n  a \nNew York\n") == ["New York", "a", "b"]
  expect parse("").is_empty()
}

test "a word keeps a mark or a joiner at its ends" {
  expect parse("  C#\u{a0}\n#tag\nco\u{ad}op\nx\u{200c}\n\u{200e}y\u{ad}\n")
    == ["#tag", "C#", "co\u{ad}op", "x\u{200c}", "\u{200e}y\u{ad}"]
}

test "of all characters, only spaces and the byte order mark are taken off a line" {
  spaces = unicode.property_ranges("White_Space") else panic("Unicode has this property")
  for code in 0..=0x10ffff {
    c = Char.of(u32(code)) else continue
    if c == '\n' { continue }
    if c is '\r' | '\0' {
      expect parse("{c}a{c}b{c}") fails :cr_or_nul(1)
      continue
    }

    is_dropped = code == 0xfeff or spaces.chunks(2).any(range => range[0] <= code <= range[1])
    line = "{c}a{c}b{c}"
    expect parse(line) == [if is_dropped { "a{c}b" } else { line }]
  }
}

test "a line that isn't UTF-8 is refused" {
  expect parse(['a', '\n', '\n', 'b', 0xe9, '\n']) fails :not_utf8(3)
}

test "CRs around a word are ignored, but not NULs" {
  expect parse("walk\r\n\rtalk\r\r\n \r \nsing \r ") == ["sing", "talk", "walk"]
  expect parse("a\n{each("\0", "\0b", "b\0", "b \r c")}\n") fails :cr_or_nul(2)
}

test "only the first bad line is named, and first of all for not being UTF-8" {
  expect parse(['a', 0, '\n', 0xe9]) fails :cr_or_nul(1)
  expect parse([0xe9, '\n', 'a', 0]) fails :not_utf8(1)
  expect parse(['\n', 'a', '\r', 0, 0xe9]) fails :not_utf8(2)
}

test "a dictionary of any version is refused, whatever follows its header" (rest: List<u8>) {
  expect parse(concat(["STEM", [u8(each(0..9))], rest])) fails :packed
}

type Letter = Int where 0 <= it <= 3

// Lays out ASCII as UTF-8, or as UTF-16 or UTF-32 with no byte order mark.
fn encoded(text: Str, width: Int, is_big_endian: Bool) -> List<u8> {
  zeros = List.filled(width - 1, u8(0))
  text.bytes.flat_map(byte => if is_big_endian { zeros + [byte] } else { [byte] + zeros })
}

test "however a list is saved, it gives the words that I wrote, or it's refused" (
  spellings: List<List<Letter>>,
) {
  lines = spellings.map(letters => letters.map(letter => ["a", "b", "-", "C"][letter]).join(""))
  (line_end, width) = (each("\n", "\r\n", "\r", "\n\r", "\0"), each(1, 2, 4))
  saved = encoded(lines.join(line_end), width, each(false, true))
  words = parse(saved) catch _ {
    expect width > 1 or not line_end.has('\n')
    return
  }

  expect words.map(word => "{word}") == Set.of(lines.filter(line => line != "")).keys().sorted()
}
