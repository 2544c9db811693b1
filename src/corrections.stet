// Suggests corrections by undoing each possible typing slip, and asking the dictionary about the
// result. The word list is never expanded.

import unicode
import ./dictionary { Dictionary }

// The likeliest kinds come first.
type Slip = wrong_case | swapped | wrong_doubling | left_out | extra | wrong_letter

data Correction { word: Text, slip: Slip, changes_start: Bool }

// Returns the likeliest accepted words that are one slip from any reading of what was typed.
pub fn suggest(packed: Dictionary, readings: [Text], limit: Size) -> List<Text> {
  claim every word in result { packed.accepts(word) }
  claim result.size <= limit

  if limit == 0 { return [] }
  var found = List<Correction>()
  for typed in readings {
    invariant every each in found { packed.accepts(each.word) }

    // Undoing a slip takes away at most one character, of up to four bytes.
    if typed.size - 4 > packed.longest_word { continue }
    each_candidate(typed, packed.alphabet, (word, slip) => {
      if packed.accepts(word) {
        found.push(Correction {
          word,
          slip,
          changes_start: word.chars.first() != typed.chars.first(),
        })
      }
    })
  }

  // People seldom get the first letter wrong.
  found.sort_by(each => (Int(each.slip), each.changes_start, each.word[..]))
  var best = List<Text>()
  for correction in found {
    if best.size < limit and not best.has(correction.word) { best.push(correction.word) }
  }

  best
}

// Calls `visit` once with each text that's one slip from `typed`, and needs no new character
// outside the alphabet.
inline fn each_candidate(typed: Str, alphabet: [Char], visit: fn(Str, Slip)) {
  chars = typed.char_list()
  var candidate = ""
  var at: Size = 0
  for i in 0..=chars.size {
    (before, rest) = (typed[..at], typed[at..])
    (previous, here, next) = (chars.get(i - 1), chars.get(i), chars.get(i + 1))

    // In a run of equal characters, only the first place is tried, as the others give the same
    // text.
    for c in alphabet {
      if previous == c { continue }
      splice(edit candidate, before, [c], rest)
      visit(candidate, if here == c { :wrong_doubling } else { :left_out })
    }

    typed_char = here else break
    after = rest[typed_char.utf8_size()..]
    if previous != here {
      splice(edit candidate, before, [], after)
      visit(candidate, if next == here { :wrong_doubling } else { :extra })
    }

    if next is some(second) and second != typed_char {
      splice(edit candidate, before, [second, typed_char], after[second.utf8_size()..])
      visit(candidate, :swapped)
    }

    (lower, upper) = (unicode.lower_char(typed_char), unicode.upper_char(typed_char))
    for c in alphabet {
      if c == typed_char { continue }
      splice(edit candidate, before, [c], after)
      visit(candidate, if c == lower or c == upper { :wrong_case } else { :wrong_letter })
    }

    at += typed_char.utf8_size()
  }
}

inline fn splice(edit out: Text, before: Str, middle: [Char], after: Str) {
  out.clear()
  out.add(before)
  for c in middle { out.push_char(c) }
  out.add(after)
}
