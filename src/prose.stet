// How a word in running text may differ from its entry in a list, without being misspelled.

import unicode
import ./invisible

// Returns the word itself, and the entries that it could stand for if its capitals come from
// starting a sentence or from a heading, or if it was typeset with curled apostrophes or invisible
// marks.
pub fn readings(word: Str) -> List<Text> {
  var found: List<Text> = [word]
  if not word.is_ascii() {
    if word.chars.any(invisible.is_mark) { found.push(invisible.without_marks(word)) }
    if word.contains("’") {
      found.append(found.map(spelling => spelling.replace("’", "'")))
    }
  }

  for spelling in copy found {
    first = spelling.chars.first() else continue
    rest = spelling[first.utf8_size()..]
    if unicode.lower_char(first) == first { continue }
    found.push_unique("{unicode.lower_char(first)}{rest}")
    if not rest.chars.any(unicode.is_lower) {
      found.push_unique(unicode.lower(spelling))
      found.push_unique("{first}{unicode.lower(rest)}")
    }
  }

  found
}

// Counts a word's capitals, curly apostrophes and invisible marks. Its other readings have fewer.
pub fn count_forgivable(word: Str) -> Int {
  var count = 0
  for c in word.chars {
    if unicode.lower_char(c) != c or c == '’' or invisible.is_mark(c) { count += 1 }
  }

  count
}

expect readings("walk") == ["walk"]
expect readings("wALK") == ["wALK"]
expect readings("WaLK") == ["WaLK", "waLK"]
expect readings("Été") == ["Été", "été"]
expect readings("It’s") == ["It’s", "It's", "it’s", "it's"]
expect readings("PARIS") == ["PARIS", "pARIS", "paris", "Paris"]
expect readings("\u{200e}Go") == ["\u{200e}Go", "Go", "go"]
