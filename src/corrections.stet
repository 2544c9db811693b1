// Suggests corrections, without ever expanding the word list. There are three searches, and each
// compares what was typed with the accepted words in a form of its own:
//
//   neighbors  as they're listed, so "wlak" gets "walk"
//   names      with a small first letter, so "Apris" gets "Paris"
//   headings   all in capitals, so "ΠΡΣΟ" gets "προς"
//
// Names are for a word that begins with a capital, and headings for one that's all in capitals.
// Most of those are neighbors too, so both are given the neighbors, and only look for the rest.

import unicode
import ./capitals { Style }
import ./edits { Slip, each_edit, slip_between }
import ./invisible
import ./prose { slips_carry_to_readings }
import ./slips { differ_by_slip }
import ./vocabulary { Vocabulary }

// A slip adds or takes away at most one character, of up to four bytes.
const max_size_change = 4

// From this many bytes on, a word is too long to try every slip.
const long_word = 1024

data Correction { word: Text, slip: Slip, changes_start: Bool }

// The entry is one slip from a reading of what was typed. If that begins with a capital, a name may
// be so with a small first letter instead. If it's all in capitals, so may an entry in capitals,
// provided that it passes that way.
pub spec fn is_near(accepted: Vocabulary, readings: [Text], style: Style, entry: Str) -> Bool {
  any typed in readings {
    differ_by_slip(typed, entry)
      or (style != :as_listed
        and capitals.small_name(entry) is some(small)
        and differ_by_slip(typed, small))
      or (style == :all_capitals
        and accepted.passes_in_prose(unicode.upper(entry))
        and differ_by_slip(typed, unicode.upper(entry)))
  }
}

spec fn are_near(
  accepted: Vocabulary,
  readings: [Text],
  style: Style,
  found: [Correction],
) -> Bool {
  every each in found {
    accepted.accepts(each.word) and is_near(accepted, readings, style, each.word)
  }
}

// Returns the likeliest accepted words that are near what was typed. They're written in the given
// style, and those that come out alike count once.
pub fn suggest(
  accepted: Vocabulary,
  readings: [Text],
  limit: Size,
  style: Style = :as_listed,
) -> List<Text> {
  claim every word in result {
    any entry: Text {
      accepted.accepts(entry)
        and is_near(accepted, readings, style, entry)
        and word == style.write(accepted, entry)
    }
  }

  claim every word in result { accepted.passes_in_prose(word) }
  claim every word in result { result.count(other => other == word) == 1 }
  claim result.size <= limit

  if limit == 0 { return [] }

  neighbors = Set.of(readings.flat_map(typed => neighbors_of(accepted, typed))).into_list()
  var found = neighbor_corrections(accepted, readings, neighbors)
  if style != :as_listed {
    found.append(name_corrections(accepted, readings, neighbors))
  }

  if style == :all_capitals {
    found.append(heading_corrections(accepted, readings, neighbors))
  }

  // People seldom get the first letter wrong.
  found.sort_by(each => (Int(each.slip), each.changes_start, each.word[..]))
  var best = List<Text>()
  for correction in found {
    if best.size == limit { break }
    best.push_unique(style.write(accepted, correction.word))
  }

  best
}

// Returns a word as a correction for each reading that's one slip from this form of it.
fn corrections_to(word: Str, form: Str, readings: [Text]) -> List<Correction> {
  claim every each in result {
    each.word == word and any typed in readings { differ_by_slip(typed, form) }
  }

  var found = List<Correction>()
  for typed in readings {
    slip = slip_between(typed, form) else continue
    found.push(Correction { word, slip, changes_start: form.chars.first() != typed.chars.first() })
  }

  found
}

// Returns the accepted words that are one slip from `typed` when they're written in this form, by
// calling `try_slips`. But the time for that grows with the square of the size. So a long word is
// instead compared with the few of about its size, which one walk through the stems finds.
inline fn search(
  accepted: Vocabulary,
  typed: Str,
  form: Style,
  try_slips: fn() -> List<Text>,
) -> List<Text> {
  if typed.size < long_word { return try_slips() }

  growth = if form == :as_listed { 1 } else { capitals.max_growth }
  (least, most) = ((typed.size - max_size_change) / growth, (typed.size + max_size_change) * growth)
  var found = List<Text>()
  accepted.each_candidate_of_size(least, most, word => {
    if slip_between(typed, form.apply(word)) is not none and accepted.accepts(word) {
      found.push(word)
    }
  })

  found
}

// The search for neighbors.

fn neighbor_corrections(
  accepted: Vocabulary,
  readings: [Text],
  neighbors: [Text],
) -> List<Correction> {
  claim are_near(accepted, readings, :as_listed, result)

  var found = List<Correction>()
  for word in neighbors {
    if accepted.accepts(word) { found.append(corrections_to(word, word, readings)) }
  }

  found
}

// Returns the accepted words that are one slip from `typed`.
fn neighbors_of(accepted: Vocabulary, typed: Str) -> List<Text> {
  if typed.size - max_size_change > accepted.longest_word { return [] }
  search(accepted, typed, :as_listed, () => {
    var found = List<Text>()
    each_edit(typed, accepted.alphabet, word => if accepted.accepts(word) { found.push(word) })
    found
  })
}

// The search for names.

fn name_corrections(accepted: Vocabulary, readings: [Text], neighbors: [Text]) -> List<Correction> {
  claim are_near(accepted, readings, :first_capital, result)

  var found = List<Correction>()
  for word in neighbors + readings.flat_map(typed => other_names(accepted, typed, readings)) {
    if accepted.accepts(word) and capitals.small_name(word) is some(small) {
      found.append(corrections_to(word, small, readings))
    }
  }

  found
}

// Returns some texts, which include the names that are one slip from `typed` with a small first
// letter, and aren't a reading's neighbors. Those are the names whose first letter was typed
// second, and those whose capital isn't the one that was typed, as "İ" isn't "I".
fn other_names(accepted: Vocabulary, typed: Str, readings: [Text]) -> List<Text> {
  var found = List<Text>(), rest = typed
  first = rest.next_char() else return found
  for capital in accepted.cases.capitals_of(first) {
    name = "{capital}{rest}"
    if not readings.has(name) { found.append(neighbors_of(accepted, name)) }
  }

  second = rest.next_char() else return found
  for capital in accepted.cases.capitals_of(second) {
    found.push("{capital}{rest}")
    found.push("{capital}{first}{rest}")
  }

  found
}

// The search for headings. A word's heading is that word written all in capitals.

fn heading_corrections(
  accepted: Vocabulary,
  readings: [Text],
  neighbors: [Text],
) -> List<Correction> {
  claim are_near(accepted, readings, :all_capitals, result)

  // These are the word as it was typed, and without its curls and invisible marks.
  in_capitals = readings.filter(typed => capitals.style_of(typed) == :all_capitals)
  var found = List<Correction>()
  for word in Set.of(in_capitals.flat_map(typed => words_by_heading(accepted, typed, neighbors))) {
    invariant are_near(accepted, readings, :all_capitals, found)

    heading = unicode.upper(word)
    if accepted.accepts(word) and accepted.accepts_in_prose(heading) {
      found.append(corrections_to(word, heading, in_capitals))
    }
  }

  found
}

// Returns some words, which include each accepted one whose heading passes and is one slip from
// `typed`. `neighbors` has those of all its readings.
fn words_by_heading(accepted: Vocabulary, typed: Str, neighbors: [Text]) -> List<Text> {
  // A heading only passes for a word that has at least a byte for each of its visible characters.
  if invisible.without_marks(typed).char_count() - 1 > accepted.longest_word { return [] }
  search(accepted, typed, :all_capitals, () => {
    var headings = Set.of(
      neighbors
        .map(word => unicode.upper(word))
        .filter(heading => slip_between(typed, heading) is not none)
    )

    // Asking whether a heading passes is slow. So a character isn't tried if the slip would carry
    // to the readings, since the neighbors have those headings.
    var alphabet = accepted.cases.heading_alphabet()
    if typed.chars.all(slips_carry_to_readings) {
      alphabet.retain(c => not slips_carry_to_readings(c))
    }

    each_edit(typed, alphabet, heading => {
      if accepted.accepts_in_prose(heading) { headings.add(heading) }
    })

    headings.into_list().flat_map(heading => accepted.spellings_of(heading))
  })
}
