import ./stem_table { Entry }

fn sample() -> List<u8> {
  encode(Layout {
    sets: [[""], ["", "ed", "s"], ["ies", "y"]],
    entries: [
      Entry { stem: "cit", set: 2 },
      Entry { stem: "go", set: 0 },
      Entry { stem: "walk", set: 1 },
    ],
  })
}

// Makes a file with a correct header and checksum.
fn sealed(body: [u8]) -> List<u8> {
  var file = concat(["STEM", [1], body])
  file.put_le32(crc.crc32(0, file))
  file
}

test "the format, worked by hand" {
  sets = concat([[2], [3, 0, 2], "ed", [1], "s", [2, 3], "ies", [1], "y"])
  stems = concat([[0x03], "cit", [2, 0x32], "go", [0, 0x24], "walk", [1]])
  expect sample() == sealed(sets + stems)
}

test "a stem takes only the endings of its own set" {
  file = sample()
  dictionary = open(file)
  expect dictionary.accepts(each("cities", "city", "go", "walk", "walked", "walks"))
  expect not dictionary.accepts(each("", "s", "cit", "cits", "goed", "walky", "walke", "Walk"))
}

test "an empty dictionary accepts nothing" {
  file = encode(layout.plain([]))
  expect not open(file).accepts(each("", "a"))
}

test "other files are refused" {
  expect open("walk\nwalks\n") fails :not_a_dictionary
  expect open("") fails :not_a_dictionary
  var newer = sample()
  newer[4] = 2
  expect open(newer) fails :unknown_version
}

test "a file that has the magic but no header is damaged, or of another version" {
  expect not header.begins("STEM") and not header.begins("STEMS and leaves")
  expect open("STEM") fails :damaged
  expect open("STEMS and leaves") fails :unknown_version
}

test "any flipped bit is refused, and so is a file that's cut short" {
  file = sample()
  for at in 5..file.size {
    expect open(file[..at]) fails :damaged
    for bit in 0..8 {
      var flipped = copy file
      flipped[at] ^= u8(1) << bit
      expect open(flipped) fails :damaged
    }
  }
}

test "impossible contents are refused, even with the right checksum" {
  expect open(sealed([0, 0x01, 'a', 1])) fails :damaged  // There's no set 1.
  expect open(sealed([1, 2, 1, 'b', 1, 'a'])) fails :damaged  // The endings are out of order.
  expect open(sealed([1, 1, 1, 0xff])) fails :damaged  // An ending isn't UTF-8.
  expect open(sealed([0, 0x02, 0xc3, 0xa9, 0, 0x12, 0xc3, 0xa9, 0])) fails :damaged  // Nor a stem.
  expect open(sealed([0xff, 0xff, 0xff, 0xff, 0xff, 0x7f])) fails :damaged  // Sets are missing.
}

test "a forged file is refused, or else accepts all that it lists" (changes: List<(u8, u8)>) {
  original = sample()
  var body = copy original[5..original.size - 4]
  for (at, byte) in changes.first_items(3) { body[Int(at) % body.size] = byte }
  file = sealed(body)
  dictionary = open(file) catch :damaged { return }
  dictionary.each_stem(entry => {
    for ending in dictionary.sets[entry.set] {
      expect dictionary.accepts(concat([entry.stem, ending]))
    }
  })
}
