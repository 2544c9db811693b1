test "a word that has several capitals and no small letter is all in capitals" {
  word = each("PARSI", "OK", "ÉTÈ", "МРИ", "DOSN’T", "A2B", "ICE CRAEM", "A語B", "𐐀𐐁")
  expect style_of(word) == :all_capitals
}

test "any other word that begins with a capital has just a first one" {
  word = each("Wlak", "WAlk", "NASa", "X", "X2", "X語", "Мри", "STRAßE", "ǅep")
  expect style_of(word) == :first_capital
}

test "a word that doesn't begin with a capital leaves its corrections as listed" {
  expect style_of(each("", "wlak", "wALK", "2ND", "'TIS", "語AB")) == :as_listed
  expect Style.as_listed.apply("iPhone") == "iPhone"
}

test "invisible marks don't change which capitals a word has" {
  mark = each("\u{ad}", "\u{2060}", "\u{200e}", "\u{200f}")
  expect style_of("{mark}X{mark}O") == :all_capitals
  expect style_of("{mark}{mark}X{mark}") == :first_capital
  expect style_of(mark) == :as_listed
}

test "a correction is written in capitals in any alphabet, and nothing else changes" {
  (entry, first, all) = each(
    ("doesn't", "Doesn't", "DOESN'T"),
    ("it’s", "It’s", "IT’S"),
    ("ice cream", "Ice cream", "ICE CREAM"),
    ("co\u{ad}op", "Co\u{ad}op", "CO\u{ad}OP"),
    ("e\u{301}te\u{301}", "E\u{301}te\u{301}", "E\u{301}TE\u{301}"),
    ("'tis", "'Tis", "'TIS"),
    ("мир", "Мир", "МИР"),
    ("λόγος", "Λόγος", "ΛΌΓΟΣ"),
    ("ǆep", "ǅep", "ǄEP"),
    ("ენა", "Ენა", "ᲔᲜᲐ"),
    ("𐐨𐐩", "𐐀𐐩", "𐐀𐐁"),
    ("語a", "語a", "語A"),
    ("42", "42", "42"),
  )

  expect Style.first_capital.apply(entry) == first
  expect Style.all_capitals.apply(entry) == all
}

test "a correction that has a capital of its own gets no first one" {
  entry = each("iPhone", "NASA", "Paris", "d'Été")
  expect Style.first_capital.apply(entry) == entry
  expect Style.all_capitals.apply("iPhone") == "IPHONE"
}

test "a name has one capital, which is its first character" {
  (entry, small) = each(("Paris", "paris"), ("A", "a"), ("İzmir", "izmir"), ("ǅep", "ǆep"))
  expect small_name(entry) == small
  expect small_name(each("", "paris", "McDonald", "iPhone", "'Tis", "New York")) is none
}

test "no character's capitals are more than max_growth times as long or as short" {
  for code in 0..=0x10ffff {
    c = Char.of(u32(code)) else continue
    size = unicode.upper("{c}").size
    expect size <= c.utf8_size() * max_growth and c.utf8_size() <= size * max_growth
  }
}
