// Writes a correction in capitals that suit the word it would replace.

import unicode
import ./invisible
import ./letter_case { is_capital }
import ./vocabulary { Vocabulary }

// A text in capitals has at most this many times its bytes, as "ΐ" does, and at least that share.
pub const max_growth = 3

pub type Style = as_listed | first_capital | all_capitals

pub fn style_of(word: Str) -> Style {
  visible = invisible.without_marks(word).char_list()
  [first, ..] = visible else return :as_listed
  if not is_capital(first) { return :as_listed }
  if visible[1..].any(is_capital) and not visible.any(unicode.is_lower) { return :all_capitals }
  :first_capital
}

// Returns an accepted word as it's offered. It stays as listed if --prose would report it in this
// style, as it does "MCDONALD" for "McDonald".
pub fn Style.write(self, accepted: Vocabulary, entry: Str) -> Text {
  claim if accepted.accepts(entry) { accepted.passes_in_prose(result) }
  claim if self == :as_listed { result == entry }

  if self == :as_listed { return entry }
  styled = @apply(entry)
  if accepted.accepts_in_prose(styled) { styled } else { entry }
}

pub fn Style.apply(self, entry: Str) -> Text {
  match self {
    :as_listed => entry
    :first_capital => if entry.chars.any(is_capital) { entry } else { with_first_capital(entry) }
    :all_capitals => unicode.upper(entry)
  }
}

// Returns a name with a small first letter. A name is an entry whose only capital is its first
// character.
pub fn small_name(entry: Str) -> Text? {
  first = try entry.chars.first()
  rest = entry[first.utf8_size()..]
  if not is_capital(first) or rest.chars.any(is_capital) { return none }
  "{unicode.lower_char(first)}{rest}"
}

fn with_first_capital(entry: Str) -> Text {
  (before, rest) = unicode.split_prefix_where(entry, c => not unicode.is_letter(c))
  letter = rest.chars.first() else return entry

  // Georgian has capitals, but none that are meant for the start of a word.
  title = unicode.title_char(letter)
  capital = if title == letter { unicode.upper_char(letter) } else { title }
  "{before}{capital}{rest[letter.utf8_size()..]}"
}
