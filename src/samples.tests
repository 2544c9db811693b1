// Generated words, a way to pack them, and slow, plain ways to measure a set and to tell a slip,
// for the tests of several modules.

import unicode
import ./dictionary
import ./layout { Layout }
import ./packing
import ./stem_table { Entry }
import ./vocabulary { Changes, Vocabulary }

// There are few pieces, so that words overlap. The two accents share their first byte.
pub table Piece | text: Str {
  a             | "a"
  s             | "s"
  acute         | "é"
  grave         | "è"
  ing           | "ing"
  long          | "ationalization"
}

pub fn spell(pieces: [Piece]) -> Text { pieces.map(piece => piece.text).join("") }

pub type Choice = Int where 0 <= it <= 3

// Gives each stem the endings of one of a few paradigms, and adds some stray words.
pub data Language {
  paradigms: [List<List<Piece>>; 4],
  stems: List<(List<Piece>, Choice)>,
  strays: List<List<Piece>>,
}

pub fn Language.words(self) -> List<Text> {
  var words = Set.of(@strays.map(pieces => spell(pieces.first_items(5))))
  for (stem, choice) in @stems.first_items(30) {
    for ending in @paradigms[choice].first_items(6) {
      words.add(spell(stem.first_items(3)) + spell(ending.first_items(2)))
    }
  }

  words.keys().filter(word => word != "").sorted()
}

pub fn text_of(chars: [Char]) -> Text { chars.map(c => "{c}").join("") }

// Turns generated bytes into a text, with a character of the alphabet for each.
pub fn picked(alphabet: Str, picks: [u8]) -> Text {
  chars = alphabet.char_list()
  text_of(picks.map(pick => chars[Int(pick) % chars.size]))
}

// Packs some words, which may be in any order and may repeat. Calls `use` with the words that are
// accepted after these changes.
pub fn with_changes<R: Owned>(words: [Text], changes: Changes, use: fn(Vocabulary) -> R) -> R {
  listed = Set.of(words).keys().sorted()
  file = packing.pack(listed.map(word => word[..]))
  packed = dictionary.open(file)
  use(Vocabulary(packed, changes))
}

pub fn with_words<R: Owned>(words: [Text], use: fn(Vocabulary) -> R) -> R {
  with_changes(words, Changes {}, use)
}

pub fn words_of(contents: Layout) -> List<Text> {
  contents.entries
    .flat_map(
      entry => contents.sets[entry.set].map(ending => concat([entry.stem, ending]).utf8_lossy())
    )
    .sorted()
}

// Packs the whole file with the set and without it, and returns the difference in size.
pub fn measured_saving(contents: Layout, removed: Size) -> Int {
  var stems = List<(List<u8>, Size)>()
  for entry in contents.entries {
    if entry.set == removed {
      for ending in contents.sets[removed] { stems.push((concat([entry.stem, ending]), 0)) }
    } else {
      stems.push((copy entry.stem, if entry.set > removed { entry.set - 1 } else { entry.set }))
    }
  }

  stems.sort()
  var sets = copy contents.sets
  sets.remove(removed)
  other = Layout { sets, entries: stems.map(pair => Entry { stem: pair.0, set: pair.1 }) }
  dictionary.encode(other).size - dictionary.encode(contents).size
}

// The plain definition: what's left between the common beginning and the common end is one slip.
pub fn is_one_slip(a: Str, b: Str) -> Bool {
  (x, y) = (a.char_list(), b.char_list())
  start = x.common_prefix(y).size
  end = x[start..].common_suffix(y[start..]).size
  match (x[start..x.size - end], y[start..y.size - end]) {
    ([], [_]) | ([_], []) | ([_], [_]) => true
    ([p, q], [r, s]) => p == s and q == r
    else => false
  }
}

// A slip's place in the order that NOTES.md gives: its kind, and then whether the start changes.
pub fn slip_place(typed: Str, meant: Str) -> (Int, Bool)? {
  if not is_one_slip(typed, meant) { return none }
  (x, y) = (typed.char_list(), meant.char_list())
  at = x.common_prefix(y).size
  longer = if x.size > y.size { x } else { y }
  kind = if x.size != y.size {
    if longer.get(at - 1) == longer[at] { 2 } else if x.size < y.size { 3 } else { 4 }
  } else if x[at + 1..] != y[at + 1..] {
    1
  } else {
    if y[at] == unicode.lower_char(x[at]) or y[at] == unicode.upper_char(x[at]) { 0 } else { 5 }
  }

  (kind, at == 0)
}
