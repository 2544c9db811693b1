// What a dictionary holds, before it's packed into bytes.

import ./stem_table { Entry }

// Endings in the order of their bytes. The empty one means that the stem is a word by itself.
pub type Endings = List<[u8]>

// The number of the set that has just the empty ending. It isn't stored.
pub const whole_word = 0

// The entries are in the order of their stems, and each one's `set` is an index into `sets`.
//
// Each word comes from just one entry, and a word that's also a stem comes from that stem's entry.
// So any entry can be replaced by its whole words, and no stem will appear twice.
pub data Layout { sets: List<Endings>, entries: List<Entry> }

// Returns the sets that every dictionary starts with.
pub fn built_in_sets() -> List<Endings> { [[""]] }

// Stores each word whole. The words have to be sorted and distinct.
pub fn plain(words: [Str]) -> Layout {
  Layout {
    sets: built_in_sets(),
    entries: words.map(word => Entry { stem: word, set: whole_word }),
  }
}
