// Finds the unknown words in a line of a document.
//
// A word is a run of letters and digits, which may have accents and apostrophes inside it. A list
// may also have entries such as "e-mail", "etc." or "C++", so before a word is reported, the whole
// run of text between blanks that it's in gets a chance. A long dash may be in such an entry, as in
// "Bose–Einstein", or may stand between two words, so the run is tried both ways.
//
// Words are found as if invisible marks weren't there. A word includes those that fall inside it,
// and none at its ends.

import unicode
import ./invisible
import ./utf8

// How many punctuation marks may count as part of a listed word, at each end.
const max_outer_marks = 2

// An accent belongs to the character before it, and a joiner counts only inside a word.
type Kind = letter | digit | accent | joiner | invisible | blank | dash | other

fn kind_of(c: Char) -> Kind {
  if c is '\'' | '’' | '\u{200c}' | '\u{200d}' { return :joiner }
  if c is '\t'..='\r' { return :blank }
  if c is '–' | '—' { return :dash }
  if invisible.is_mark(c) { return :invisible }
  match unicode.category(c) {
    :uppercase_letter | :lowercase_letter | :titlecase_letter | :modifier_letter | :other_letter =>
      :letter
    :decimal_number => :digit
    :nonspacing_mark | :spacing_mark | :enclosing_mark => :accent
    :space_separator | :line_separator | :paragraph_separator => :blank
    else => :other
  }
}

const ascii_kinds: List<Kind> = List.filled_by(128, code => kind_of(Char(u8(code))))

// Returns the kind of the character at a byte offset, and the offset of the next one.
inline fn char_at(line: Str, at: Size) -> (Kind, Size) {
  byte = line[at]
  if byte < 128 { return (ascii_kinds[byte], at + 1) }
  (c, size) = line.bytes.decode_char(at) else panic("offsets move by whole characters")
  (kind_of(c), at + size)
}

// Returns the end of any invisible marks that start at a byte offset.
fn after_invisible(line: Str, at: Size) -> Size {
  at + unicode.split_prefix_where(line[at..], invisible.is_mark).0.size
}

// Returns the start of any invisible marks that end at a byte offset.
fn before_invisible(line: Str, at: Size) -> Size {
  unicode.split_suffix_where(line[..at], invisible.is_mark).0.size
}

fn is_letter_or_digit_next(line: Str, from: Size) -> Bool {
  at = after_invisible(line, from)
  at < line.size and char_at(line, at).0 is :letter | :digit
}

// Byte offsets in a line.
data Span { start: Size, end: Size }

// Returns the first word or number at or after `from`, and whether it has a letter.
inline fn next_word(line: Str, from: Size) -> (Span, Bool)? {
  var start = from
  loop {
    if start == line.size { return none }
    (kind, next) = char_at(line, start)
    if kind is :letter | :digit { break }
    start = next
  }

  var at = start, end = start, has_letter = false
  while at < line.size {
    (kind, next) = char_at(line, at)
    at = next
    match kind {
      :letter => has_letter = true
      :digit | :accent => {}
      :invisible => continue
      :joiner if is_letter_or_digit_next(line, next) => {}
      :joiner | :blank | :dash | :other => break
    }

    end = next
  }

  (Span { start, end }, has_letter)
}

// What a run of text ends at.
type Border = blanks | blanks_and_dashes

fn Border.has(self, c: Char) -> Bool {
  kind = kind_of(c)
  kind == :blank or (kind == :dash and self == :blanks_and_dashes)
}

// Returns the run of text that a word is in.
fn run_around(line: Str, word: Span, border: Border) -> Span {
  before = unicode.split_suffix_where(line[..word.start], c => not border.has(c)).0
  after = unicode.split_prefix_where(line[word.end..], c => not border.has(c)).1
  Span { start: before.size, end: line.size - after.size }
}

// Returns true if a run is known from its first word to its last, with or without the nearest of
// the punctuation marks around them.
fn is_known_run(run: Str, is_known: fn(Str) -> Bool) -> Bool {
  (first, _) = next_word(run, 0) else panic("a run has a word")
  var end = first.end
  while next_word(run, end) is some((word, _)) { end = word.end }

  any_start(run, first.start, start => any_end(run, end, last => is_known(run[start..last])))
}

// Tries each place where a listed word could start, going back from its first letter or digit.
// Invisible marks don't count as punctuation. A listed word may begin with some and still has to be
// accepted, so each place is tried both without and with those before it.
inline fn any_start(run: Str, from: Size, fits: fn(Size) -> Bool) -> Bool {
  var start = from
  for _ in 0..=max_outer_marks {
    outer = before_invisible(run, start)
    if fits(start) or (outer != start and fits(outer)) { return true }
    if outer == 0 { break }
    start = utf8.char_start(run, outer - 1)
  }

  false
}

// Does the same for the places where it could end.
inline fn any_end(run: Str, from: Size, fits: fn(Size) -> Bool) -> Bool {
  var end = from
  for _ in 0..=max_outer_marks {
    outer = after_invisible(run, end)
    if fits(end) or (outer != end and fits(outer)) { return true }
    if outer == run.size { break }
    end = char_at(run, outer).1
  }

  false
}

// Returns a known run that the word is a part of. `tried_ends` has, for each border, the end of the
// last run that was tried, so that a long run isn't read again for each of its words.
fn known_run_around(
  line: Str,
  word: Span,
  is_known: fn(Str) -> Bool,
  edit tried_ends: [Size; 2],
) -> Span? {
  for index, border in Border.all {
    if word.start < tried_ends[index] { continue }
    run = run_around(line, word, border)
    if run == word { break }
    if is_known_run(line[run.start..run.end], is_known) { return run }
    tried_ends[index] = run.end
  }

  none
}

// Calls `report` with each unknown word and its column, which counts characters from 1.
pub fn each_unknown<E>(line: Str, is_known: fn(Str) -> Bool, report: fn(Str, Int) fails E) fails E {
  var at: Size = 0
  var tried_ends: [Size; 2] = [0, 0]
  var counted = 0, column = 1
  while next_word(line, at) is some((span, has_letter)) {
    at = span.end
    word = line[span.start..span.end]
    if not has_letter or is_known(word) { continue }

    if known_run_around(line, span, is_known, edit tried_ends) is some(run) {
      at = run.end
      continue
    }

    column += line[counted..span.start].char_count()
    counted = span.start
    report(word, column)
  }
}
