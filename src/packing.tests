import ./layout { Layout }
import ./samples { Language, Piece, measured_saving }
import ./stem_table { Entry }

test "a dictionary accepts just the listed words" (language: Language) {
  words = language.words()
  listed = Set.of(words)
  file = pack(words.map(word => word[..]))
  packed = dictionary.open(file)
  for word in words {
    expect packed.accepts(word)

    // Each beginning of the word, with each piece as an ending.
    for size in 0..=word.size {
      start = word.bytes[..size].utf8() else continue
      expect packed.accepts(start) == listed.has(start)
      for piece in Piece.all {
        expect packed.accepts(start + piece.text) == listed.has(start + piece.text)
      }
    }
  }
}

test "every set in a packed file saves bytes, and so do all together" (language: Language) {
  texts = language.words()
  words = texts.map(word => word[..])
  file = pack(words)
  packed = dictionary.open(file)
  var stems = List<(List<u8>, Size)>()
  packed.each_stem(entry => stems.push((copy entry.stem, entry.set)))
  contents = Layout {
    sets: packed.sets,
    entries: stems.map(pair => Entry { stem: pair.0, set: pair.1 }),
  }

  for set in 1..packed.sets.size { expect measured_saving(contents, set) > 0 }
  expect file.size <= dictionary.encode(layout.plain(words)).size
}

test "a missing form isn't invented by analogy" {
  file = pack([
    "jump", "jumped", "jumping", "jumps", "sing", "singing", "sings", "talk", "talked", "talking",
    "talks",
  ])
  packed = dictionary.open(file)
  expect packed.sets.size == 2
  expect packed.accepts("sings") and not packed.accepts("singed")
}

test "the final check notices a missing word, an extra word and a wrong word" {
  file = pack(["a", "b"])
  expect holds_exactly(file, ["a", "b"])
  expect not holds_exactly(file, ["a", "b", "c"])
  expect not holds_exactly(file, ["a"])
  expect not holds_exactly(file, ["a", "c"])
  expect not holds_exactly("a\nb\n", ["a", "b"])
}

test "sets that each save bytes but lose together are all left out" {
  // The set -d -nsbedadd is on "at" and "c", and the set - -dad is on "atnsbe" and "ddcd". Without
  // either one, the table has to spell out "atnsbedad", but without both, it only does that once.
  list = "atd atnsbe atnsbedad atnsbedadd cd cnsbedadd cnsbedtc ddcd ddcddad ddcddadadtnsbedad"
  words = list.words().list()
  learned = pruning.prune(learning.learn(words), words)
  expect learned.sets.size == 3 and [1, 2].all(set => measured_saving(learned, set) > 0)
  plain = dictionary.encode(layout.plain(words))
  expect dictionary.encode(learned).size > plain.size
  expect pack(words) == plain
}
