// The two meanings of "capital", each of which has its own job. They agree on nearly every letter,
// but a few capitals, such as "ℂ", have no small form. So "ℂALK" is all in capitals and gets
// "TALK", yet --prose reports "ℂAT" for a listed "ℂat". Using either test for both jobs changes
// such answers.

import unicode

// Returns true if a reader sees a capital, which decides how a correction is written and which
// words are names. A letter such as "ǅ", which is for the start of a word, counts too.
pub fn is_capital(c: Char) -> Bool {
  unicode.is_upper(c) or unicode.category(c) == :titlecase_letter
}

// Returns true if there's a small letter that this one could stand for, which decides what --prose
// forgives.
pub fn has_small_form(c: Char) -> Bool { unicode.lower_char(c) != c }

expect "AÉΣİǅ".chars.all(c => is_capital(c) and has_small_form(c))
expect "aß1語".chars.all(c => not is_capital(c) and not has_small_form(c))
expect is_capital('ℂ') and not has_small_form('ℂ')
