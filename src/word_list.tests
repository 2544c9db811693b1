import unicode

test "words come out sorted, and once each" {
  expect parse("walks\nwalk\nWalk\nwalk\nétude") == ["Walk", "walk", "walks", "étude"]
}

test "blank lines, spaces around a word and a byte order mark are left out" {
  expect parse("\u{feff}b\r\n\r\n \t\n  a \nNew York\n") == ["New York", "a", "b"]
  expect parse("").is_empty()
}

test "a word keeps a mark or a joiner at its ends" {
  expect parse("  C#\u{a0}\n#tag\nco\u{ad}op\nx\u{200c}\n\u{200e}y\u{ad}\n")
    == ["#tag", "C#", "co\u{ad}op", "x\u{200c}", "\u{200e}y\u{ad}"]
}

test "of all characters, only spaces and the byte order mark are taken off a line" {
  spaces = unicode.property_ranges("White_Space") else panic("Unicode has this property")
  for code in 0..=0x10ffff {
    c = Char.of(u32(code)) else continue
    if c == '\n' { continue }
    is_dropped = code == 0xfeff or spaces.chunks(2).any(range => range[0] <= code <= range[1])
    line = "{c}a{c}b{c}"
    expect parse(line) == [if is_dropped { "a{c}b" } else { line }]
  }
}

test "a line that isn't UTF-8 is refused" {
  expect parse(['a', '\n', '\n', 'b', 0xe9, '\n']) fails :not_utf8(3)
}

test "a dictionary of any version is refused, whatever follows its header" (rest: List<u8>) {
  expect parse(concat(["STEM", [u8(each(0..9))], rest])) fails :packed
}
