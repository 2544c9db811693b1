import ./samples { Piece, measured_saving, spell, words_of }

fn some_sets() -> List<Endings> {
  [[""], ["", "s"], ["a", "ing"], ["", "a", "ationalization", "é"], ["sa", "è"]]
}

type SetNumber = Int where 0 <= it <= 4

// Leaves out the stems that would make a word or a stem appear twice.
fn compatible(stems: [(List<Piece>, SetNumber)]) -> List<(Text, Size)> {
  sets = some_sets()
  var used = Set<Text>(), chosen = List<(Text, Size)>()
  for (pieces, set) in stems {
    stem = spell(pieces.first_items(4))
    forms = sets[set].map(ending => stem + ending.utf8_lossy()) + [stem]
    if stem.is_empty() or forms.any(form => used.has(form)) { continue }
    used.extend(forms)
    chosen.push((stem, set))
  }

  chosen.sorted()
}

test "a saving is what packing the file both ways shows" (stems: List<(List<Piece>, SetNumber)>) {
  chosen = compatible(stems)
  draft = Layout {
    sets: some_sets(),
    entries: chosen.map(pair => Entry { stem: pair.0, set: pair.1 }),
  }

  expect savings(draft) == List.filled_by(4, i => measured_saving(draft, i + 1))

  words = words_of(draft)
  pruned = prune(draft, words.map(word => word[..]))
  expect words_of(pruned) == words
  for set in 1..pruned.sets.size { expect measured_saving(pruned, set) > 0 }
}

test "a saving counts the numbers that would get shorter" {
  set_count = each(127, 128, 130)
  stems = List.filled_by(2 * set_count, n => n.zero_pad(3))
  draft = Layout {
    sets: layout.built_in_sets() + List.filled(set_count, some_sets()[1]),
    entries: List.filled_by(stems.size, n => Entry { stem: stems[n], set: n % set_count + 1 }),
  }

  saved = savings(draft)
  for set in [1, 126, 127, set_count - 1, set_count] {
    expect saved[set - 1] == measured_saving(draft, set)
  }
}

test "a set that only breaks even is removed, and one that saves a byte is kept" {
  // The first set takes 6 bytes and saves 6, and the second takes 8 and saves 9.
  draft = Layout {
    sets: [[""], ["", "a", "s"], ["", "a", "o", "s"]],
    entries: [Entry { stem: "can", set: 1 }, Entry { stem: "pol", set: 2 }],
  }

  expect savings(draft) == [0, 1]
  pruned = prune(draft, ["can", "cana", "cans", "pol", "pola", "polo", "pols"])
  expect pruned.sets.size == 2
  expect pruned.entries.map(entry => (entry.stem.utf8_lossy(), entry.set))
    == [("can", 0), ("cana", 0), ("cans", 0), ("pol", 1)]
}
