// Turns a word list into a dictionary file.

import ./dictionary
import ./layout
import ./learning
import ./pruning
import ./removal

// The file opens, and then accepts each of these words and nothing else.
pub spec fn accepts_just(file: [u8], words: [Str]) -> Bool {
  require file.size <= 1 << 48

  dictionary.open(file) returns packed and every text: [u8] {
    packed.accepts(text) == any word in words { word.bytes == text }
  }
}

pub fn pack(words: [Str]) -> List<u8> {
  proved require every word in words { not word.is_empty() }
  proved require every j in 0..words.size {
    every i in 0..j { words[i] < words[j] }
  }

  // This one holds because the file is checked below, and `pack` panics if it's wrong.
  claim accepts_just(result, words)

  // Each set in the file saves bytes, and together they don't lose any.
  claim any dictionary.encode(contents) returned encoded {
    encoded == result and removal.every_set_saves(contents)
  }

  claim result.size <= dictionary.encode(layout.plain(words)).size

  learned = dictionary.encode(pruning.prune(learning.learn(words), words))

  // Sets that each save bytes can still lose together, when they take credit for the same ones.
  plain = dictionary.encode(layout.plain(words))
  file = if learned.size < plain.size { learned } else { plain }
  if not holds_exactly(file, words) { panic("the packed dictionary differs from the word list") }
  file
}

// Packs words that own their text.
pub fn pack_texts(words: [Text]) -> List<u8> {
  proved require every word in words { not word.is_empty() }
  proved require every j in 0..words.size {
    every i in 0..j { words[i] < words[j] }
  }

  claim dictionary.open(result) returns packed and every text: [u8] {
    packed.accepts(text) == any word in words { word.bytes == text }
  }

  pack(words.map(word => word[..]))
}

fn holds_exactly(file: [u8], words: [Str]) -> Bool {
  proved require words.all_distinct(word => word.bytes)
  claim if result { accepts_just(file, words) }

  packed = dictionary.open(file) catch _ { return false }
  packed.holds_exactly(words)
}
