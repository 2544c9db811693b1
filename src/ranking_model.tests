// A slow model of the corrections that --prose finds, and their order, for words with any letters.
// It tries every entry, so it would notice one that the searches in corrections.stet miss. But it
// takes a word's readings and style from the program. key_model.tests checks those.

import unicode
import ./capitals
import ./invisible
import ./prose
import ./samples { slip_place, text_of }

pub fn is_big(c: Char) -> Bool {
  unicode.is_upper(c) or unicode.category(c) == :titlecase_letter
}

// Compares a word with every entry, in every way that --prose allows, and returns those that are
// one slip away. The likeliest come first, and one may come more than once.
pub fn ranked_entries(listed: [Text], word: Str) -> List<Text> {
  (style, readings) = (capitals.style_of(word), prose.readings(word))
  spellings =
    [word, invisible.without_marks(word)].flat_map(text => ["{text}", text.replace("’", "'")])
  var found = List<((Int, Bool), Text)>()
  for entry in listed {
    var pairs = readings.map(reading => (reading, entry))
    chars = entry.char_list()
    if style != :as_listed and is_big(chars[0]) and chars.count(is_big) == 1 {
      small = text_of([unicode.lower_char(chars[0])] + chars[1..])
      pairs.append(readings.map(reading => (reading, small)))
    }

    heading = unicode.upper(entry)
    if style == :all_capitals and prose.readings(heading).any(reading => listed.has(reading)) {
      pairs.append(spellings.map(spelling => (spelling, heading)))
    }

    for (typed, meant) in pairs {
      if slip_place(typed, meant) is some(place) { found.push((place, entry)) }
    }
  }

  found.sorted().map(pair => pair.1)
}
