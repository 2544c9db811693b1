// Checks the lines of a document against a dictionary, in the way that the user asked for.

import cli
import ./corrections
import ./dictionary { Dictionary }
import ./document
import ./prose

pub data Options {
  prose: Bool = false,    // let capitals and curly apostrophes stand for plain ones
  lines: Bool = false,    // take each whole line as one word
  suggestions: Size = 5,  // offer at most N corrections for a word
}

pub Options is cli.Cli {
  prose as "-p --prose", lines as "-l --lines", suggestions as "-n --suggestions N"
}

pub type Checker { packed: read Dictionary, options: Options }

pub fn Checker.new(packed: read Dictionary, options: Options) -> Checker {
  Checker { packed, options }
}

// Calls `report` with each unknown word, its column and its corrections.
pub fn Checker.check_line<E>(self, line: Str, report: fn(Str, Int, [Text]) fails E) fails E {
  if @options.lines {
    word = line.trim()
    column = line.size - line.trim_start().size + 1
    if not word.is_empty() and not @knows(word) { report(word, column, @corrections(word)) }
  } else {
    document.each_unknown(
      line,
      word => @knows(word),
      (word, column) => report(word, column, @corrections(word)),
    )
  }
}

fn Checker.knows(self, word: Str) -> Bool {
  claim if not @options.prose { result == @packed.accepts(word) }

  @packed.accepts(word)
    or (@options.prose and prose.readings(word).any(entry => @packed.accepts(entry)))
}

fn Checker.corrections(self, word: Str) -> List<Text> {
  claim every correction in result { @packed.accepts(correction) }

  readings: List<Text> = if @options.prose { prose.readings(word) } else { [word] }
  corrections.suggest(@packed, readings, @options.suggestions)
}
