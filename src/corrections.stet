// Suggests corrections by undoing each possible typing slip, and asking the dictionary about the
// result. The word list is never expanded.

import unicode
import ./dictionary { Dictionary }
import ./slips { codes, first_char, differ_by_slip }

// The likeliest kinds come first.
type Slip = wrong_case | swapped | wrong_doubling | left_out | extra | wrong_letter

data Correction { word: Text, slip: Slip, changes_start: Bool }

// Returns the likeliest accepted words that are one slip from any reading of what was typed.
pub fn suggest(packed: Dictionary, readings: [Text], limit: Size) -> List<Text> {
  claim every word in result { packed.accepts(word) }
  claim every word in result {
    any typed in readings { differ_by_slip(typed, word) }
  }

  claim result.size <= limit

  if limit == 0 { return [] }
  var found = List<Correction>()
  for typed in readings {
    invariant every each in found { packed.accepts(each.word) }
    invariant every each in found {
      any reading in readings { differ_by_slip(reading, each.word) }
    }

    // Undoing a slip takes away at most one character, of up to four bytes.
    if typed.size - 4 > packed.longest_word { continue }
    each_candidate(typed, packed.alphabet, (word, slip) => {
      prove differ_by_slip(typed, word)
      if packed.accepts(word) {
        found.push(Correction {
          word,
          slip,
          changes_start: word.chars.first() != typed.chars.first(),
        })
      }
    })
  }

  // People seldom get the first letter wrong.
  found.sort_by(each => (Int(each.slip), each.changes_start, each.word[..]))
  var best = List<Text>()
  for correction in found {
    if best.size < limit and not best.has(correction.word) { best.push(correction.word) }
  }

  best
}

// Calls `visit` once with each text that's one slip from `typed`, and needs no new character
// outside the alphabet.
inline fn each_candidate(typed: Str, alphabet: [Char], visit: fn(Str, Slip)) {
  chars = typed.char_list()
  spec points = utf8_chars(typed)
  var candidate = ""
  var at: Size = 0
  for i in 0..=chars.size {
    invariant at <= typed.size and utf8_chars(typed[at..]) == points[min(i, chars.size)..]

    (before, rest) = (typed[..at], typed[at..])
    proof utf8_chars_cut(typed, at)
    prove utf8_chars(before) == points[..i]
    (previous, here, next) = (chars.get(i - 1), chars.get(i), chars.get(i + 1))

    // In a run of equal characters, only the first place is tried, as the others give the same
    // text.
    for c in alphabet {
      if previous == c { continue }
      splice(edit candidate, before, [c], rest)
      visit(candidate, if here == c { :wrong_doubling } else { :left_out })
    }

    typed_char = here else break
    after = rest[typed_char.utf8_size()..]
    proof first_char(rest, typed_char)
    prove utf8_chars(after) == points[i + 1..]
    if previous != here {
      splice(edit candidate, before, [], after)
      visit(candidate, if next == here { :wrong_doubling } else { :extra })
    }

    if next is some(second) and second != typed_char {
      splice(edit candidate, before, [second, typed_char], after[second.utf8_size()..])
      proof first_char(after, second)
      visit(candidate, :swapped)
    }

    (lower, upper) = (unicode.lower_char(typed_char), unicode.upper_char(typed_char))
    for c in alphabet {
      if c == typed_char { continue }
      splice(edit candidate, before, [c], after)
      visit(candidate, if c == lower or c == upper { :wrong_case } else { :wrong_letter })
    }

    at += typed_char.utf8_size()
  }
}

inline fn splice(edit out: Text, before: Str, middle: [Char], after: Str) {
  claim utf8_chars(out) == utf8_chars(before) + codes(middle) + utf8_chars(after)

  out.clear()
  out.add(before)
  for i, c in middle {
    invariant utf8_chars(out) == utf8_chars(before) + codes(middle[..i])

    proof utf8_push(out, Int(u32(c)))
    out.push_char(c)
  }

  out.add(after)
}
