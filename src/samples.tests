// Generated words, and a slow, plain way to measure a set, for the tests of several modules.

import ./dictionary
import ./layout { Layout }
import ./stem_table { Entry }

// There are few pieces, so that words overlap. The two accents share their first byte.
pub table Piece | text: Str {
  a             | "a"
  s             | "s"
  acute         | "é"
  grave         | "è"
  ing           | "ing"
  long          | "ationalization"
}

pub fn spell(pieces: [Piece]) -> Text { pieces.map(piece => piece.text).join("") }

pub fn words_of(contents: Layout) -> List<Text> {
  contents.entries
    .flat_map(
      entry => contents.sets[entry.set].map(ending => concat([entry.stem, ending]).utf8_lossy())
    )
    .sorted()
}

// Packs the whole file with the set and without it, and returns the difference in size.
pub fn measured_saving(contents: Layout, removed: Size) -> Int {
  var stems = List<(List<u8>, Size)>()
  for entry in contents.entries {
    if entry.set == removed {
      for ending in contents.sets[removed] { stems.push((concat([entry.stem, ending]), 0)) }
    } else {
      stems.push((copy entry.stem, if entry.set > removed { entry.set - 1 } else { entry.set }))
    }
  }

  stems.sort()
  var sets = copy contents.sets
  sets.remove(removed)
  other = Layout { sets, entries: stems.map(pair => Entry { stem: pair.0, set: pair.1 }) }
  dictionary.encode(other).size - dictionary.encode(contents).size
}
