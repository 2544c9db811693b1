// Tells which typing slip parts two texts, and makes every text that's one slip from another. The
// claims have their own definition of a slip, in slips.stet.

import unicode
import ./slips { differ_by_slip }

// The likeliest kinds come first.
pub type Slip = wrong_case | swapped | wrong_doubling | left_out | extra | wrong_letter

// Returns the slip that turns `meant` into `typed`, or none if it takes more or fewer than one.
pub fn slip_between(typed: Str, meant: Str) -> Slip? {
  claim if result is not none { differ_by_slip(typed, meant) }

  (typed_chars, meant_chars) = (typed.char_list(), meant.char_list())
  at = typed_chars.common_prefix(meant_chars).size
  (wrong, right) = (typed_chars[at..], meant_chars[at..])
  previous = typed_chars.get(at - 1)
  if right.first() is some(missed) and wrong == right[1..] {
    return if previous == missed { :wrong_doubling } else { :left_out }
  }

  typed_char = try wrong.first()
  if wrong[1..] == right {
    return if previous == typed_char { :wrong_doubling } else { :extra }
  }

  meant_char = try right.first()
  if wrong[1..] == right[1..] {
    cases = [unicode.lower_char(typed_char), unicode.upper_char(typed_char)]
    return if cases.has(meant_char) { :wrong_case } else { :wrong_letter }
  }

  if wrong.get(1) == meant_char and right.get(1) == typed_char and wrong[2..] == right[2..] {
    return :swapped
  }

  none
}

// Calls `visit` once with each text that's one slip from `typed`, and needs no new character
// outside the alphabet.
pub inline fn each_edit(typed: Str, alphabet: [Char], visit: fn(Str)) {
  chars = typed.char_list()
  var candidate = ""
  var at: Size = 0
  for i in 0..=chars.size {
    (before, rest) = (typed[..at], typed[at..])
    (previous, here, next) = (chars.get(i - 1), chars.get(i), chars.get(i + 1))

    // In a run of equal characters, only the first place is tried, as the others give the same
    // text.
    for c in alphabet {
      if previous == c { continue }
      splice(edit candidate, before, [c], rest)
      visit(candidate)
    }

    typed_char = here else break
    after = rest[typed_char.utf8_size()..]
    if previous != here {
      splice(edit candidate, before, [], after)
      visit(candidate)
    }

    if next is some(second) and second != typed_char {
      splice(edit candidate, before, [second, typed_char], after[second.utf8_size()..])
      visit(candidate)
    }

    for c in alphabet {
      if c == typed_char { continue }
      splice(edit candidate, before, [c], after)
      visit(candidate)
    }

    at += typed_char.utf8_size()
  }
}

inline fn splice(edit out: Text, before: Str, middle: [Char], after: Str) {
  out.clear()
  out.add(before)
  for c in middle { out.push_char(c) }
  out.add(after)
}
