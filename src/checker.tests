// Compares the checker with a plain list, with and without --prose.
import ./packing
import ./samples { is_one_slip }

// `plain` is what a key becomes without its capital or its curl.
table Key  | typed: Char | plain: Char | is_small: Bool | is_capital: Bool {
  a        | 'a'         | 'a'         | true           | false
  big_a    | 'A'         | 'a'         | false          | true
  e        | 'é'         | 'é'         | true           | false
  big_e    | 'É'         | 'é'         | false          | true
  straight | '\''        | '\''        | false          | false
  curly    | '’'         | '\''        | false          | false
}

type Word = List<Key> where 1 <= it.size <= 4
type Words = List<Word> where it.size <= 40

fn typed_text(word: [Key]) -> Text { word.map(key => "{key.typed}").join("") }
fn plain_text(word: [Key]) -> Text { word.map(key => "{key.plain}").join("") }

// Returns the entries that a word may stand for. It may lose its first capital, and its other
// capitals if it starts with one and has no small letter, and all of its curls.
fn meanings(word: Word, is_prose: Bool) -> List<Text> {
  if not is_prose { return [typed_text(word)] }
  is_heading = word[0].is_capital and not word.any(key => key.is_small)
  var found = List<Text>()
  for choice in 0..8 {
    (first, others, curls) = (choice & 1 != 0, choice & 2 != 0 and is_heading, choice & 4 != 0)
    var entry = ""
    for i, key in word {
      is_plain = if key == :curly { curls } else if i == 0 { first } else { others }
      entry.push_char(if is_plain { key.plain } else { key.typed })
    }

    found.push(entry)
  }

  found
}

// Returns the corrections, or none if the word isn't reported.
fn Checker.verdict(edit self, word: Word) -> List<Text>? {
  var verdict: List<Text>? = none
  @check_line(typed_text(word), (_, _, offered) => { verdict = copy offered })
  verdict
}

// Checks each word twice, so that the second answer is a remembered one.
fn compare_with_list(list: [Word], document: [Word], is_prose: Bool) {
  listed = Set.of(list.map(word => typed_text(word))).keys().sorted()
  file = packing.pack(listed.map(word => word[..]))
  packed = dictionary.open(file)
  var speller = Checker(packed, Options { prose: is_prose, lines: true, suggestions: listed.size })
  for word in document + document {
    meant = meanings(word, is_prose)
    verdict = speller.verdict(word)
    expect (verdict is none) == meant.any(entry => listed.has(entry))
    offered = verdict else continue
    expect offered.sorted() == listed.filter(entry => meant.any(each => is_one_slip(each, entry)))

    // Whatever a word may stand for, only capitals and curls are forgiven.
    for entry in list.filter(entry => offered.has(typed_text(entry))) {
      (a, b) = (plain_text(word), plain_text(entry))
      expect a == b or is_one_slip(a, b)
    }
  }
}

test "the reports and their corrections are a plain list's" (
  list: Words,
  document: Words,
  is_prose: Bool,
) {
  compare_with_list(list, document + list, is_prose)
}

test "so are those of every word of up to three characters" {
  var words: List<Word> = Key.all.map(key => [key])
  for at in 0..42 {
    for key in Key.all { words.push(words[at] + [key]) }
  }

  first = each(0..5)
  list = List.filled_by(words.size / 5, i => words[first + 5 * i])
  compare_with_list(list, words, each(false, true))
}

test "the corrections stay right after the remembered ones are cleared" {
  file = packing.pack(["ab"])
  packed = dictionary.open(file)
  var speller = Checker(packed, Options {})
  expect speller.corrections("ba") == ["ab"]
  for n in 0..max_remembered { expect speller.corrections("too long {n}").is_empty() }
  expect speller.remembered.size == 1 and speller.corrections("ba") == ["ab"]
}
