// Generated texts, for the tests of --unknown and `update`.

import ../word_list

// Pieces that matter in finding a word, in --prose, or in reading a list.
const scraps = "go|Go|GO|a|A|Σ|İ|1|'|’|-|+|—|\u{ad}|\u{200e}|\u{200d}|\u{301}|\u{feff}|\u{a0}"
  + "|\u{85}|\u{1b}|\r| | |\n|\n"

pub fn scrawl(picks: [u8]) -> Text {
  pieces = scraps.split('|').list()
  picks.map(pick => pieces[Int(pick) % pieces.size]).join("")
}

pub fn has_cr_in_word(line: Str) -> Bool { word_list.word_on(line).has('\r') }

// Leaves out the lines for which a list would be refused.
pub fn usable(text: Str) -> Text {
  text.split('\n').filter(line => not has_cr_in_word(line)).join("\n")
}
