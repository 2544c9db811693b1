// Compares the checker with two slow models, each of which says why it's needed, and with itself on
// inputs that should make no difference.

import ./key_model {
  Key, Word, Words, all_meanings, markings, plain_text, shown, targets, typed_text,
}
import ./ranking_model { is_big, ranked_entries }
import ./samples { is_one_slip, picked, text_of, with_changes, with_words }
import ./vocabulary { Changes }

// Every kind of character that matters in finding a word. A sigma's small form depends on what's
// around it.
const glyphs = "aaAAΣσς'’\u{200d}\u{301}1-+—  "

// Which of the dictionary, the added lists and the removed lists have a word.
data Placing { is_packed: Bool, is_added: Bool, is_removed: Bool }

// Spells each word with up to four characters of the alphabet, and leaves out the empty ones.
fn placed_words(alphabet: Str, words: [(List<u8>, Placing)]) -> List<(Text, Placing)> {
  words
    .filter(word => not word.0.is_empty())
    .map(word => (picked(alphabet, word.0.first_items(4)), word.1))
}

data Report { word: Text, column: Int, offered: List<Text> }

fn reports_with(list: [Text], changes: Changes, options: Options, lines: [Text]) -> List<Report> {
  with_changes(list, changes, accepted => {
    var speller = Checker(accepted, options), found = List<Report>()
    for line in lines {
      speller.check_line(line, (word, column, offered) => found.push(Report {
        word,
        column,
        offered,
      }))
    }

    found
  })
}

fn reports(list: [Text], is_prose: Bool, line: Str) -> List<Report> {
  reports_with(list, Changes {}, Options { prose: is_prose }, [line])
}

// Against the models, on seven keys.

// Returns the corrections, or none if the word isn't reported.
fn Checker.verdict(edit self, word: Word) -> List<Text>? {
  var verdict: List<Text>? = none
  @check_line(typed_text(word), (_, _, offered) => { verdict = copy offered })
  verdict
}

// Checks each word twice, so that the second answer is a remembered one.
fn compare_with_list(list: [Word], document: [Word], is_prose: Bool) {
  listed = Set.of(list.map(word => typed_text(word))).keys().sorted()
  with_words(listed, accepted => {
    var speller =
      Checker(accepted, Options { prose: is_prose, lines: true, suggestions: listed.size })
    for word in document + document {
      meant = all_meanings(word, is_prose)
      verdict = speller.verdict(word)
      expect (verdict is none) == meant.any(entry => listed.has(entry))
      offered = verdict else continue
      near = list.filter(entry => {
        targets(listed, word, entry, is_prose)
          .any(target => meant.any(each => is_one_slip(each, target)))
      })

      expect offered.sorted()
        == Set.of(near.map(entry => shown(listed, word, entry, is_prose))).keys().sorted()

      // Whatever a word may stand for, only capitals, curls and invisible marks are forgiven.
      for entry in near {
        b = plain_text(entry)
        expect markings(word, is_prose)
          .map(keys => plain_text(keys))
          .any(a => a == b or is_one_slip(a, b))
      }
    }
  })
}

test "the reports and their corrections are a plain list's" (
  list: Words,
  document: Words,
  is_prose: Bool,
) {
  compare_with_list(list, document + list, is_prose)
}

test "every word of up to three keys is reported and corrected as by a plain list" {
  var words: List<Word> = Key.all.map(key => [key])
  for at in 0..56 {
    for key in Key.all { words.push(words[at] + [key]) }
  }

  first = each(0..5)
  list = List.filled_by(words.size / 5, i => words[first + 5 * i])
  compare_with_list(list, words, each(false, true))
}

test "my capitals keep the order of the corrections, and -n counts those that are shown" (
  list: Words,
  document: Words,
) {
  limit = each(1, 2, 5)
  entries = Map.of(list, entry => (typed_text(entry), entry))
  listed = entries.keys().sorted()
  with_words(listed, accepted => {
    var speller = Checker(accepted, Options { prose: true, lines: true, suggestions: limit })
    for word in document {
      offered = speller.verdict(word) else continue
      as_listed = ranked_entries(listed, typed_text(word))
      in_order = Set.of(as_listed.map(entry => shown(listed, word, entries[entry], true))).keys()
      expect offered == in_order.first_items(limit)
    }
  })
}

// Against the model of ranking, with odd letters.

// Few characters, so that words overlap. Each set has some that don't pair off as "a" and "A" do.
const alphabets = [
  "abAB",
  "aAσςΣ",
  "iIıİ\u{307}",
  "sSßẞa",
  "aAǆǅǄ",
  "kK\u{212a}ℂª",
  "aA'’\u{ad}1",
  "ιΙΐ\u{308}\u{301}",
]

fn expect_ranked_as_by_list(list: [Text], changes: Changes, lines: [Text]) {
  listed = Set.of(list + changes.added.keys()).keys().filter(word => not changes.removed.has(word))
  options = Options { prose: true, lines: true, suggestions: listed.size }
  for report in reports_with(list, changes, options, lines) {
    expected = ranked_entries(listed, report.word).map(entry => {
      styled = capitals.style_of(report.word).apply(entry)
      if prose.readings(styled).any(reading => listed.has(reading)) { styled } else { entry }
    })

    expect (report.word, report.offered) == (report.word, Set.of(expected).keys())
  }
}

test "with --prose, no correction is missed or out of order, whatever the letters" (
  words: List<(List<u8>, Placing)>,
) {
  alphabet = each(alphabets)
  placed = placed_words(alphabet, words.first_items(12))

  // Each word is typed with a slip at each end, and then in capitals and with a first one.
  lines = placed.flat_map(word => {
    chars = word.0.char_list()
    slipped = [
      chars[1..] + chars[..1],
      chars.first_items(2).reversed() + chars[min(2, chars.size)..],
    ] + alphabet.char_list().flat_map(c => [[c] + chars, chars + [c]])
    slipped
      .map(each => text_of(each))
      .flat_map(text => [unicode.upper(text), Style.first_capital.apply(unicode.lower(text)), text])
  })

  added = placed.filter(word => word.1.is_added).map(word => word.0)
  removed = placed.filter(word => word.1.is_removed and word.1.is_packed).map(word => word.0)
  list = placed.filter(word => word.1.is_packed or not word.1.is_added).map(word => word.0)
  expect_ranked_as_by_list(list, Changes { added: Set.of(added), removed: Set.of(removed) }, lines)
}

test "with --prose, no correction is missed for any word of up to three odd letters" {
  letters = each(alphabets).char_list()
  var words = letters.map(c => "{c}")
  for at in 0..letters.size * (letters.size + 1) {
    for c in letters { words.push("{words[at]}{c}") }
  }

  step = each(3, 7, 13)
  first = each(0..3)
  list = List.filled_by(words.size / step, i => words[first + step * i])
  expect_ranked_as_by_list(list, Changes {}, words)
}

test "with --prose, no correction is missed for any letter that has a case, listed or typed" {
  for code in 0..0x20000 {
    c = Char.of(u32(code)) else continue
    if not is_big(c) and not unicode.is_lower(c) { continue }
    big = unicode.upper("{c}")
    list: List<Text> = ["ab{c}", "a{c}b", "{c}ab", "aB{c}", "ab{unicode.lower("{c}")}", "bad"]
    lines: List<Text> = [
      "AB",
      "ABD",
      "A{big}",
      "BA{big}",
      "A{big}{big}B",
      "{big}AD",
      "B{big}D",
      "AB{big}A",
    ]
    expect_ranked_as_by_list(list, Changes {}, lines)
  }
}

test "with --prose, no correction is missed for a long word, whose capitals may change its size" {
  (odd, plain) = each(("σ", "σ"), ("ɐ", "ɐ"), ("ı", "i"), ("ΐ", "ι\u{308}\u{301}"))
  count = each(170, 340, 510, 1100)
  start = unicode.upper(odd.repeat(count))
  list: List<Text> = ["{odd.repeat(count)}aς", "{plain.repeat(count)}aς", "{plain.repeat(count)}ab"]
  changes = Changes { added: Set.of(["{plain.repeat(count)}σa"]) }
  expect_ranked_as_by_list(
    list,
    changes,
    ["ΣA", "AΣA", "AA", "Σ", "A\u{ad}A"].map(end => start + end),
  )
}

// Corrections that are pasted in, or remembered.

// Letters whose capitals are shared, missing, or more than one character.
const odd_glyphs = "sSßẞiIıİσςΣǆǅǄᾳაᲐ'1\u{ad}"

test "a correction that I paste in is never reported, and none is shown twice" (
  words: List<List<u8>>,
) {
  list = words
    .filter(picks => not picks.is_empty())
    .map(picks => picked(odd_glyphs, picks.first_items(3)))
  lines = list.flat_map(word => [unicode.upper(word), "S{word}", "S{unicode.upper(word)}"])
  options = Options { prose: true, lines: true }
  found = reports_with(list, Changes {}, options, lines)
  expect found.all(report => Set.of(report.offered).size == report.offered.size)
  expect reports_with(list, Changes {}, options, found.flat_map(report => report.offered))
    .is_empty()
}

test "the corrections stay right after the remembered ones are cleared" {
  with_words(["ab"], accepted => {
    var speller = Checker(accepted, Options {})
    expect speller.corrections("ba") == ["ab"]
    for n in 0..max_remembered { expect speller.corrections("too long {n}").is_empty() }
    expect speller.remembered.size == 1 and speller.corrections("ba") == ["ab"]
  })
}

// Invisible marks.

table Mark      | char: Char {
  soft_hyphen   | '\u{ad}'
  word_joiner   | '\u{2060}'
  left_to_right | '\u{200e}'
  right_to_left | '\u{200f}'
}

// Checks a line without its marks and with them. Each part is a glyph and the marks before it.
fn expect_same_reports(list: [Text], is_prose: Bool, parts: [(List<Mark>, u8)]) {
  plain = picked(glyphs, parts.map(part => part.1))
  var marked = List<Char>(), places = List<Size>()
  for at, glyph in plain.char_list() {
    marked.append(parts[at].0.map(mark => mark.char))
    places.push(marked.size)
    marked.push(glyph)
  }

  expected = reports(list, is_prose, plain).map(report => {
    (first, last) =
      (places[report.column - 1], places[report.column + report.word.char_count() - 2])
    Report { ..report, word: text_of(marked[first..=last]), column: first + 1 }
  })

  expect reports(list, is_prose, text_of(marked)) == expected
}

test "words are found as if invisible marks weren't there" (parts: List<(List<Mark>, u8)>) {
  expect_same_reports(["unrelated"], each(false, true), parts)
}

test "with --prose, invisible marks change no report and no correction" (
  parts: List<(List<Mark>, u8)>,
  cuts: List<(u8, u8)>,
) {
  // The list has pieces of the line, so that some words are known and others are one slip away.
  line = picked(glyphs, parts.map(part => part.1)).char_list()
  list = cuts.flat_map(((start, size)) => {
    piece = text_of(line[Int(start) % (line.size + 1)..].first_items(1 + Int(size) % 6))
    [piece, unicode.lower(piece)].filter(word => word != "")
  })

  expect_same_reports(list, true, parts)
}

test "a listed word passes by itself, wherever it has invisible marks" (gaps: [List<Mark>; 8]) {
  var listed = ""
  for i, c in each("a", "it's", "¡¿a-b?!").char_list() {
    listed.add(text_of(gaps[i].map(mark => mark.char) + [c]))
  }

  listed.add(text_of(gaps[7].map(mark => mark.char)))
  expect reports([listed], each(false, true), "{listed} ({listed}),").is_empty()
}

test "--prose drops the four invisible marks, and no other character" {
  with_words(["ab"], accepted => {
    for code in 0..0x11000 {
      c = Char.of(u32(code)) else continue
      expect knows(accepted, Options { prose: true }, "a{c}b")
        == Mark.all.any(mark => mark.char == c)
    }
  })
}

// My own words.

fn expect_reports_as_if_packed(words: [(Text, Placing)], options: Options, lines: [Text]) {
  list = words.filter(word => word.1.is_packed).map(word => word.0)
  added = words.filter(word => word.1.is_added).map(word => word.0)
  removed = words.filter(word => word.1.is_removed).map(word => word.0)
  changes = Changes { added: Set.of(added), removed: Set.of(removed) }
  found = reports_with(list, changes, options, lines)
  left = (list + added).filter(word => not removed.has(word))
  expect found == reports_with(left, Changes {}, options, lines)

  // A word that I kept may be written like one that I removed, but only to suit my capitals.
  for report in found {
    style: Style = if options.prose { capitals.style_of(report.word) } else { :as_listed }
    for word in report.offered.filter(word => removed.has(word)) {
      expect style != :as_listed and left.any(kept => style.apply(kept) == word)
    }
  }
}

test "with my own words, the reports are those of a dictionary of the accepted words" (
  words: List<(List<u8>, Placing)>,
  options: Options,
) {
  placed = placed_words(glyphs, words)

  // Each word is typed as it is, and with a slip at each end.
  lines = placed.flat_map(word => [
    word.0,
    "{word.0}a",
    text_of(word.0.char_list()[1..]),
    "({word.0}), A{word.0}",
  ])

  expect_reports_as_if_packed(placed, options, lines)
}

test "a word of mine is treated as if packed, even if it's far longer or has new characters" {
  start = "a".repeat(each(0, 20, 1020, 2000))
  placed = [
    ("go", Placing { is_packed: true, is_added: false, is_removed: false }),
    ("{start}to", Placing { is_packed: each(false, true), is_added: true, is_removed: false }),
    ("{start}tö𝒳", Placing { is_packed: false, is_added: true, is_removed: false }),
    ("{start}tox", Placing { is_packed: each(false, true), is_added: true, is_removed: true }),
  ]

  lines = ["to𝒳", "tö", "tö𝒳𝒳", "t𝒳ö", "tox", "toy"].map(end => start + end)
  expect_reports_as_if_packed(placed, Options {}, lines)
}
