import ./layout { Layout }
import ./samples { Language, with_changes, with_words }
import ./stem_table { Entry }

test "words are added and removed exactly, and removing wins" {
  words: List<Text> = ["Polish", "polish", "talk", "talked", "talks", "walk", "walked", "walks"]
  changes = Changes {
    added: Set.of(["stalk", "walk", "both", "talked"]),
    removed: Set.of(["talked", "polish", "both", "absent"]),
  }

  with_changes(words, changes, accepted => {
    expect accepted.accepts(each("stalk", "walk", "talk", "talks", "walked", "Polish"))
    expect not accepted.accepts(each("stalks", "Stalk", "talked", "polish", "both", "absent", ""))
  })
}

test "the words and the counts are those of plain lists" (
  language: Language,
  placings: List<(Bool, Bool, Bool)>,
) {
  var before = List<Text>(), changes = Changes {}
  for at, word in language.words() {
    (is_packed, is_added, is_removed) = placings.get(at) else (true, false, false)
    if is_packed { before.push(word) }
    if is_added { changes.added.add(word) }
    if is_removed { changes.removed.add(word) }
  }

  after = language.words().filter(word => {
    (before.has(word) or changes.added.has(word)) and not changes.removed.has(word)
  })

  with_changes(before, changes, accepted => {
    expect accepted.words() == after
    expect accepted.count_gained() == after.count(word => not before.has(word))
    expect accepted.count_lost() == before.count(word => not after.has(word))
  })
}

test "a word that a file stores twice comes out once" {
  file = dictionary.encode(Layout {
    sets: [[""], ["", "s"]],
    entries: [Entry { stem: "a", set: 1 }, Entry { stem: "as", set: 0 }],
  })

  packed = dictionary.open(file)
  expect Vocabulary(packed, Changes {}).words() == ["a", "as"]
}

test "a heading leads to each accepted word that's written so in capitals" {
  words: List<Text> = [
    "LaTeX", "Straße", "latex", "latexes", "straSSe", "strasse", "ΐ", "προς", "προσ",
  ]
  at = each(0..=words.size)
  changes = Changes { added: Set.of(words[at..]), removed: Set.of(["straSSe"]) }
  with_changes(words[..at], changes, accepted => {
    expect accepted.spellings_of("LATEX").sorted() == ["LaTeX", "latex"]
    expect accepted.spellings_of("STRASSE").sorted() == ["Straße", "strasse"]
    expect accepted.spellings_of("ΠΡΟΣ").sorted() == ["προς", "προσ"]
    expect accepted.spellings_of("Ι\u{308}\u{301}") == ["ΐ"]
    expect accepted.spellings_of(each("", "LATE", "LATEXE", "latex")).is_empty()
  })
}

test "a heading leads to its words wherever they're cut into stems and endings" (
  language: Language,
) {
  words =
    language.words().flat_map(word => [word, word.replace("ss", "ß"), word.replace("in", "ıN")])
  listed = Set.of(words).keys().sorted()
  with_words(listed, accepted => {
    for heading, spellings in listed.group_by(word => unicode.upper(word)) {
      expect accepted.spellings_of(heading).sorted() == spellings
    }
  })
}
