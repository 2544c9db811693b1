// A few pieces, so that generated stems often share their beginnings, and some need long counts.
table Piece | text: Str {
  a         | "a"
  b         | "b"
  zero      | "\u{0}"
  accent    | "é"
  long      | "aaaaaaaaaaaaaa"
}

fn spell(pieces: [Piece]) -> Text { pieces.map(piece => piece.text).join("") }

fn written(entries: [Entry]) -> List<u8> {
  var bytes = List<u8>()
  write(entries, edit bytes)
  bytes
}

fn opened(bytes: [u8]) -> Table {
  open(bytes, set_count: 1 << 16, (_, _) => {})
}

test "the format, worked by hand" {
  entries = [
    Entry { stem: "walk", set: 1 },
    Entry { stem: "wall", set: 0 },
    Entry { stem: "wallflowerishnesslike", set: 300 },
    Entry { stem: "x", set: 0 },
  ]

  expect written(entries) == concat([
    [0x04],
    "walk",
    [1],
    [0x11],
    "l",
    [0],
    [0x0f, 2],
    "flowerishnesslike",
    [0xac, 0x02],
    [0xf1, 6],
    "x",
    [0],
  ])
}

test "a search finds just the stems that were written" (stems: List<(List<Piece>, u16)>) {
  sets = Map.of(stems.filter(pair => not pair.0.is_empty()), pair => (spell(pair.0), Int(pair.1)))
  keys = sets.keys().sorted()
  bytes = written(keys.map(key => Entry { stem: key, set: sets[key] }))
  table = opened(bytes)

  var listed = List<Text>()
  table.each_entry(entry => listed.push(entry.stem.utf8_lossy()))
  expect listed == keys

  for (pieces, _) in stems {
    for size in 0..=pieces.size {
      start = spell(pieces[..size])
      expect table.find(start) == sets.get(start)

      // The filter would hide most of the searches that miss.
      for piece in Piece.all {
        expect table.search(start + piece.text) == sets.get(start + piece.text)
      }
    }
  }
}

test "a search works across many bookmarks" {
  start = each("", "sixsix", "more than eight bytes")
  stems = List.filled_by(2000, n => "{start}{n * 3}").sorted()
  bytes = written(stems.map(stem => Entry { stem, set: stem.size }))
  table = opened(bytes)
  for n in 0..6000 {
    stem = "{start}{n}"
    expected = if n % 3 == 0 { some(stem.size) } else { none }
    expect table.find(stem) == expected and table.search(stem) == expected
  }
}

test "a table that a search would misread is refused" {
  expect opened([0x01, 'b', 0, 0x11, 'a', 0]) fails Malformed {}  // Out of order.
  expect opened([0x01, 'a', 0, 0x00, 0]) fails Malformed {}  // The same stem twice.
  expect opened([0x01, 'a', 0, 0x12, 'a', 'b', 0]) fails Malformed {}  // It drops a shared byte.
  expect opened([0x01, 'a', 0, 0x21, 'b', 0]) fails Malformed {}  // It drops more than there is.
  expect opened([0x01, 'a']) fails Malformed {}
  expect opened([0x0f, 0xff, 0xff, 0xff, 0xff, 0xff, 0xff, 0xff, 0xff, 0x7f]) fails Malformed {}
}
