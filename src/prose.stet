// How a word in running text may differ from its entry in a list, without being misspelled.

import unicode
import ./invisible
import ./letter_case { has_small_form, is_capital }

// Returns the word itself, and the entries that it could stand for if its capitals come from
// starting a sentence or from a heading, or if it was typeset with curled apostrophes or invisible
// marks.
//
// The two functions below rely on the details of this one, so a new kind of reading has to be
// allowed for in both. If it isn't, corrections are missed, or --unknown prints too much.
pub fn readings(word: Str) -> List<Text> {
  var found: List<Text> = [word]
  if not word.is_ascii() {
    if word.chars.any(invisible.is_mark) { found.push(invisible.without_marks(word)) }
    if word.contains("’") {
      found.append(found.map(spelling => spelling.replace("’", "'")))
    }
  }

  for spelling in copy found {
    first = spelling.chars.first() else continue
    rest = spelling[first.utf8_size()..]
    if not has_small_form(first) { continue }
    found.push_unique("{unicode.lower_char(first)}{rest}")
    if not rest.chars.any(unicode.is_lower) {
      found.push_unique(unicode.lower(spelling))
      found.push_unique("{first}{unicode.lower(rest)}")
    }
  }

  found
}

// Returns true if a slip among such characters, in a word that's all in capitals, is also a slip
// between the two words' readings. The search for corrections can then look among those instead.
//
// For that, `readings` has to read the character as itself or as its one small letter, whatever is
// around it, and capitals have to bring it back. "Σ" has two small letters, "İ" becomes two
// characters, and "ℂ" has none, so it keeps a word that it begins from being read in small letters.
pub fn slips_carry_to_readings(c: Char) -> Bool {
  if c is 'Σ' | '’' or invisible.is_mark(c) { return false }
  if not has_small_form(c) { return not is_capital(c) }
  unicode.upper(unicode.lower("{c}")) == "{c}"
}

// Counts a word's curly apostrophes, its invisible marks and its letters that have a small form.
// Its other readings have fewer.
pub fn count_forgivable(word: Str) -> Int {
  var count = 0
  for c in word.chars {
    if has_small_form(c) or c == '’' or invisible.is_mark(c) { count += 1 }
  }

  count
}

expect readings("walk") == ["walk"]
expect readings("wALK") == ["wALK"]
expect readings("WaLK") == ["WaLK", "waLK"]
expect readings("Été") == ["Été", "été"]
expect readings("It’s") == ["It’s", "It's", "it’s", "it's"]
expect readings("PARIS") == ["PARIS", "pARIS", "paris", "Paris"]
expect readings("\u{200e}Go") == ["\u{200e}Go", "Go", "go"]
expect readings("ℂAT") == ["ℂAT"]

expect "AÉЖ1'".chars.all(slips_carry_to_readings)
expect not "Σİℂẞ’\u{ad}".chars.any(slips_carry_to_readings)
