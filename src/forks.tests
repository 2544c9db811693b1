import ./samples { Piece, spell }

fn described(words: [Str]) -> List<(Text, Size, Size)> {
  find(words).map(fork => (copy words[fork.first][..fork.stem_size], fork.first, fork.end)).sorted()
}

test "a fork is where words part, and never inside a character" {
  expect described(["cafè", "café", "go", "walk", "walked", "walker", "wall"])
    == [("caf", 0, 2), ("wal", 3, 7), ("walk", 3, 6), ("walke", 4, 6)]
}

test "the forks are the longest common beginnings of each two words" (
  spellings: List<List<Piece>>,
) {
  texts =
    Set.of(spellings.first_items(20).map(pieces => spell(pieces.first_items(4)))).keys().sorted()
  var expected = Set<(Text, Size, Size)>()
  for i, a in texts {
    for b in texts[..i] {
      stem = a.char_list().common_prefix(b.char_list()).map(c => "{c}").join("")
      first = texts.find_where(text => text.starts_with(stem)) else panic("a has the stem")
      if stem != "" {
        expected.add((stem, first, first + texts.count(text => text.starts_with(stem))))
      }
    }
  }

  expect described(texts.map(text => text[..])) == expected.keys().sorted()
}

test "an ending that only one fork has is left out" {
  words: List<Str> = ["talk", "talks", "walk", "walks", "walkway"]
  splits = shared_splits(words, find(words))
  expect splits.map(row => row.map(split => split.word)) == [[0, 1], [2, 3]]
  expect splits[0][1].uses == 2
}
