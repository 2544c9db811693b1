// Checks the lines of a document against the accepted words, in the way that the user asked for.

import cli
import unicode
import ./capitals { Style }
import ./corrections
import ./document
import ./prose
import ./slips { differ_by_slip }
import ./vocabulary { Vocabulary }
import ./word_list

pub data Options {
  prose: Bool = false,    // allow for capitals, curly apostrophes and invisible marks
  lines: Bool = false,    // take each whole line as one word
  suggestions: Size = 5,  // offer at most N corrections for a word
  unknown: Bool = false,  // print just the unknown words, once each, the commonest first
}

pub Options is cli.Cli {
  prose as "-p --prose", lines as "-l --lines", suggestions as "-n --suggestions N"
}

// Documents repeat their unknown words, so corrections are remembered, up to this many words'
// worth.
const max_remembered = 1 << 16

pub type Checker { accepted: read Vocabulary, options: Options, remembered: Map<Text, List<Text>> }
  claim every typed, offered in @remembered {
    every word in offered { is_correction(@accepted, @options, typed, word) }
  }

  claim every _, offered in @remembered {
    every word in offered {
      passes(@accepted, @options, word) and offered.count(other => other == word) == 1
    }
  }

// The word is an accepted one that's near what was typed, and with --prose, is written to suit it.
spec fn is_correction(accepted: Vocabulary, options: Options, typed: Str, word: Str) -> Bool {
  any entry: Text {
    accepted.accepts(entry)
      and not accepted.changes.removed.has(entry)
      and is_near(accepted, options, typed, entry)
      and word
        == if options.prose { capitals.style_of(typed).write(accepted, entry) } else { entry }
  }
}

spec fn passes(accepted: Vocabulary, options: Options, word: Str) -> Bool {
  if options.prose { accepted.passes_in_prose(word) } else { accepted.accepts(word) }
}

// The word is one slip from what was typed, or with --prose, near something that it may stand for.
spec fn is_near(accepted: Vocabulary, options: Options, typed: Str, word: Str) -> Bool {
  if options.prose {
    corrections.is_near(accepted, prose.readings(typed), capitals.style_of(typed), word)
  } else {
    differ_by_slip(typed, word)
  }
}

pub fn Checker.new(accepted: read Vocabulary, options: Options) -> Checker {
  Checker { accepted, options, remembered: Map() }
}

// Calls `report` with each unknown word, its column and its corrections.
pub fn Checker.check_line<E>(edit self, line: Str, report: fn(Str, Int, [Text]) fails E) fails E {
  (accepted, options) = (@accepted, @options)
  each_unknown(accepted, options, line, (word, column) => report(word, column, @corrections(word)))
}

// Calls `report` with each unknown word and its column, and works out no corrections.
pub fn each_unknown<E>(
  accepted: Vocabulary,
  options: Options,
  line: Str,
  report: fn(Str, Int) fails E,
) fails E {
  if options.lines {
    word = word_list.word_on(line)
    if not word.is_empty() and not knows(accepted, options, word) {
      indent = unicode.split_prefix_where(line, word_list.is_padding).0
      report(word, indent.char_count() + 1)
    }
  } else {
    document.each_unknown(line, word => knows(accepted, options, word), report)
  }
}

fn knows(accepted: Vocabulary, options: Options, word: Str) -> Bool {
  claim result == passes(accepted, options, word)

  if options.prose { accepted.accepts_in_prose(word) } else { accepted.accepts(word) }
}

fn Checker.corrections(edit self, word: Str) -> List<Text> {
  claim every correction in result { is_correction(@accepted, @options, word, correction) }

  // A correction that's pasted in passes the same check, and none is shown twice.
  claim every correction in result { passes(@accepted, @options, correction) }
  claim every correction in result { result.count(other => other == correction) == 1 }

  if @remembered.get(word) is some(offered) { return offered }
  readings: List<Text> = if @options.prose { prose.readings(word) } else { [word] }
  style: Style = if @options.prose { capitals.style_of(word) } else { :as_listed }
  offered = corrections.suggest(@accepted, readings, @options.suggestions, style)
  if @remembered.size == max_remembered { @remembered.clear() }
  @remembered[word] = offered
  offered
}
