// Suggests corrections by undoing each possible typing slip, and asking whether the result is
// accepted. The word list is never expanded.

import unicode
import ./capitals { Style }
import ./edits { Slip, each_edit, slip_between }
import ./invisible
import ./slips { differ_by_slip }
import ./vocabulary { Vocabulary }

// A slip adds or takes away at most one character, of up to four bytes.
const max_size_change = 4

// The time to try every slip grows with the square of a word's size. From this many bytes on, one
// walk through the stems finds the few words of about that size, and they're compared with it.
const long_word = 1024

data Correction { word: Text, slip: Slip, changes_start: Bool }

// The entry is one slip from a reading of what was typed. If that begins with a capital, a name may
// be so with a small first letter instead. If it's all in capitals, so may an entry in capitals,
// provided that it passes that way.
pub spec fn is_near(accepted: Vocabulary, readings: [Text], style: Style, entry: Str) -> Bool {
  any typed in readings {
    differ_by_slip(typed, entry)
      or (style != :as_listed
        and capitals.small_name(entry) is some(small)
        and differ_by_slip(typed, small))
      or (style == :all_capitals
        and accepted.passes_in_prose(unicode.upper(entry))
        and differ_by_slip(typed, unicode.upper(entry)))
  }
}

// Returns the likeliest accepted words that are near what was typed. They're written in the given
// style, and those that come out alike count once.
pub fn suggest(
  accepted: Vocabulary,
  readings: [Text],
  limit: Size,
  style: Style = :as_listed,
) -> List<Text> {
  claim every word in result {
    any entry: Text {
      accepted.accepts(entry)
        and is_near(accepted, readings, style, entry)
        and word == style.write(accepted, entry)
    }
  }

  claim every word in result { accepted.passes_in_prose(word) }
  claim every word in result { result.count(other => other == word) == 1 }
  claim result.size <= limit

  if limit == 0 { return [] }

  // These are the word as it was typed, and without its curls and invisible marks.
  headings = readings.filter(typed => style == :all_capitals and capitals.style_of(typed) == style)
  var found = List<Correction>()
  for word in candidates(accepted, readings, headings, style) {
    invariant every each in found {
      accepted.accepts(each.word) and is_near(accepted, readings, style, each.word)
    }

    if not accepted.accepts(word) { continue }
    found.append(corrections_to(word, word, readings))
    if style != :as_listed and capitals.small_name(word) is some(small) {
      found.append(corrections_to(word, small, readings))
    }

    if style != :all_capitals { continue }
    heading = unicode.upper(word)
    if accepted.accepts_in_prose(heading) { found.append(corrections_to(word, heading, headings)) }
  }

  // People seldom get the first letter wrong.
  found.sort_by(each => (Int(each.slip), each.changes_start, each.word[..]))
  var best = List<Text>()
  for correction in found {
    if best.size == limit { break }
    best.push_unique(style.write(accepted, correction.word))
  }

  best
}

// Returns a word as a correction for each reading that's one slip from this form of it.
fn corrections_to(word: Str, form: Str, readings: [Text]) -> List<Correction> {
  claim every each in result {
    each.word == word and any typed in readings { differ_by_slip(typed, form) }
  }

  var found = List<Correction>()
  for typed in readings {
    slip = slip_between(typed, form) else continue
    found.push(Correction { word, slip, changes_start: form.chars.first() != typed.chars.first() })
  }

  found
}

// Returns some texts, which include each accepted word that's near what was typed.
fn candidates(accepted: Vocabulary, readings: [Text], headings: [Text], style: Style) -> Set<Text> {
  var found = Set<Text>()
  for typed in readings {
    add_neighbors(accepted, typed, edit found)
    if style != :as_listed { add_names(accepted, typed, readings, edit found) }
  }

  for typed in headings { add_headings(accepted, typed, edit found) }
  found
}

// Adds each accepted word that's one slip from `typed`.
fn add_neighbors(accepted: Vocabulary, typed: Str, edit found: Set<Text>) {
  each_candidate(accepted, typed, word => {
    if accepted.accepts(word) and slip_between(typed, word) is not none { found.add(word) }
  })
}

// Adds the names that are one slip from `typed` with a small first letter, unless they're a
// reading's neighbors as they are. That leaves those whose first letter was typed second, and those
// whose capital isn't the one that was typed, as "İ" isn't "I".
fn add_names(accepted: Vocabulary, typed: Str, readings: [Text], edit found: Set<Text>) {
  var rest = typed
  first = rest.next_char() else return
  for capital in accepted.cases.capitals_of(first) {
    name = "{capital}{rest}"
    if not readings.has(name) { add_neighbors(accepted, name, edit found) }
  }

  second = rest.next_char() else return
  for capital in accepted.cases.capitals_of(second) {
    found.add("{capital}{rest}")
    found.add("{capital}{first}{rest}")
  }
}

// Adds the words that pass in capitals, and are then one slip from `typed`. `found` has to have the
// neighbors of all of its readings already.
fn add_headings(accepted: Vocabulary, typed: Str, edit found: Set<Text>) {
  // A heading only passes for a word that has at least a byte for each of its visible characters.
  if invisible.without_marks(typed).char_count() - 1 > accepted.longest_word { return }
  if typed.size >= long_word {
    least = (typed.size - max_size_change) / capitals.max_growth
    most = (typed.size + max_size_change) * capitals.max_growth
    accepted.each_candidate_of_size(least, most, word => {
      if slip_between(typed, unicode.upper(word)) is not none { found.add(word) }
    })

    return
  }

  var headings = Set.of(
    found
      .map(word => unicode.upper(word))
      .filter(heading => slip_between(typed, heading) is not none)
  )

  // Asking whether a heading passes is slow. But where all the characters are ordinary, putting one
  // in or changing one is a slip in each reading too, so those headings are here already.
  var alphabet = accepted.cases.heading_alphabet()
  if typed.chars.all(capitals.is_ordinary) { alphabet.retain(c => not capitals.is_ordinary(c)) }
  each_edit(typed, alphabet, heading => {
    if accepted.accepts_in_prose(heading) { headings.add(heading) }
  })

  for heading in headings { found.extend(accepted.spellings_of(heading)) }
}

// Calls `visit` with some texts, which include each accepted word that's one slip from `typed`.
inline fn each_candidate(accepted: Vocabulary, typed: Str, visit: fn(Str)) {
  if typed.size - max_size_change > accepted.longest_word { return }
  if typed.size < long_word {
    each_edit(typed, accepted.alphabet, visit)
  } else {
    accepted.each_candidate_of_size(
      typed.size - max_size_change,
      typed.size + max_size_change,
      visit,
    )
  }
}
