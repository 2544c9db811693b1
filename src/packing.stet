// Turns a word list into a dictionary file.

import ./dictionary
import ./layout
import ./learning
import ./pruning

// The words have to be sorted and distinct.
pub fn pack(words: [Str]) -> List<u8> {
  claim holds_exactly(result, words)
  claim result.size <= dictionary.encode(layout.plain(words)).size

  learned = dictionary.encode(pruning.prune(learning.learn(words), words))

  // Sets that each save bytes can still lose together, when they take credit for the same ones.
  plain = dictionary.encode(layout.plain(words))
  file = if learned.size < plain.size { learned } else { plain }
  if not holds_exactly(file, words) { panic("the packed dictionary differs from the word list") }
  file
}

// If a file accepts each of n distinct words, and has only n pairs of a stem and an ending, then it
// has none left for any other word.
fn holds_exactly(file: [u8], words: [Str]) -> Bool {
  packed = dictionary.open(file) catch _ { return false }
  var pairs = 0
  packed.each_stem(entry => { pairs += packed.sets[entry.set].size })
  pairs == words.size and words.all(word => packed.accepts(word))
}
