test "words come out sorted, and once each" {
  expect parse("walks\nwalk\nWalk\nwalk\nétude") == ["Walk", "walk", "walks", "étude"]
}

test "blank lines, spaces around a word and a byte order mark are left out" {
  expect parse("\u{feff}b\r\n\r\n \t\n  a \nNew York\n") == ["New York", "a", "b"]
  expect parse("").is_empty()
}

test "a line that isn't UTF-8 is refused" {
  expect parse(['a', '\n', '\n', 'b', 0xe9, '\n']) fails NotUtf8 { line_number: 3 }
}
