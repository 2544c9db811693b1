// Finds the places where a word might split into a stem and one of a dictionary's endings.

import ./filter { Filter }
import ./hash
import ./layout { Endings }

// `tails` has the last one, two and more bytes of each ending, so that a search from the end of a
// word can stop as soon as no ending ends like that.
pub type EndingIndex { endings: Filter, tails: Filter, pub readonly longest: Size }

// `stored_size` is the bytes that the sets take in the file. They have fewer tails than that.
pub fn EndingIndex.new(sets: [Endings], stored_size: Size) -> EndingIndex {
  var index = EndingIndex { endings: Filter(stored_size), tails: Filter(stored_size), longest: 0 }
  for set in sets {
    for ending in set {
      var key = u64(0)
      for byte in reverse ending {
        key = hash.combine(key, byte)
        index.tails.add(key)
      }

      index.endings.add(key)
      index.longest = max(index.longest, ending.size)
    }
  }

  index
}

// Returns true if `is_match` does for some size of stem. It's asked about each size that leaves the
// empty ending or an indexed one, and seldom about any other.
pub inline fn EndingIndex.any_split(self, word: [u8], is_match: fn(Size) -> Bool) -> Bool {
  if is_match(word.size) { return true }
  var key = u64(0)
  for split in reverse 1..word.size {
    key = hash.combine(key, word[split])
    if not @tails.may_have(key) { break }
    if @endings.may_have(key) and is_match(split) { return true }
  }

  false
}
