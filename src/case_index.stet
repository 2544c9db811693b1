// Leads from a heading, which is a text all in capitals, back to the ways that a list may spell it.
// "STRASSE" may be listed as "strasse", "Straße" or "straSSe".

import unicode
import ./dictionary { Dictionary }
import ./letter_case { has_small_form }

pub type CaseIndex {
  // The alphabet's letters that have a small form, by that form.
  capitals: Map<Char, List<Char>>,
  // All of the alphabet, by each character that it has in a heading.
  sources: Map<Char, List<Char>>,
  // The added words by their headings, unless they are just that heading in small letters.
  added: Map<Text, List<Text>>,
}

pub fn CaseIndex.new(alphabet: [Char], added: Set<Text>) -> CaseIndex {
  var index = CaseIndex { capitals: Map(), sources: Map(), added: Map() }
  for c in alphabet {
    if has_small_form(c) {
      index.capitals.get_or_insert(unicode.lower_char(c), []).push(c)
    }

    for part in unicode.upper("{c}").chars { index.sources.get_or_insert(part, []).push_unique(c) }
  }

  for word in added {
    heading = unicode.upper(word)
    if unicode.lower(heading) != word { index.added.get_or_insert(heading, []).push(word) }
  }

  index
}

// Returns the characters of the alphabet that are capitals of this small letter.
pub fn CaseIndex.capitals_of(self, small: Char) -> [Char] { @capitals.get(small) else [] }

// Returns the characters that the words have when they're written all in capitals.
pub fn CaseIndex.heading_alphabet(self) -> List<Char> { @sources.keys() }

// Returns some texts, which include each packed or added word that has this heading.
pub fn CaseIndex.possible_spellings(self, packed: Dictionary, heading: Str) -> Set<Text> {
  var found = Set.of(@added.get(heading) else [])
  found.add(unicode.lower(heading))

  // A spelling is only carried on while some word begins that way, so few are ever tried.
  var unfinished: List<(Text, Str)> = [("", heading)]
  while unfinished.pop() is some((start, rest)) {
    next = rest.chars.first() else {
      found.add(start)
      continue
    }

    for c in @sources.get(next) else [] {
      after = rest.strip_prefix(unicode.upper("{c}")) else continue
      longer = "{start}{c}"
      if packed.has_beginning(longer) { unfinished.push((longer, after)) }
    }
  }

  found
}
