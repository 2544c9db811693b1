// Finds the places where a word might split into a stem and one of a dictionary's endings.

import ./filter { Filter }
import ./hash
import ./layout { Endings }

// `tails` has the last one, two and more bytes of each ending, so that a search from the end of a
// word can stop as soon as no ending ends like that.
pub type EndingIndex { endings: Filter, tails: Filter, pub readonly longest: Size }

// The hash of an ending, which takes in its bytes from the last to the first.
spec fn key_of(ending: [u8]) -> u64 {
  first = ending.first() else return 0
  hash.combine(key_of(ending[1..]), first)
}

// Neither filter stops a search on its way to this ending.
pub spec fn EndingIndex.lets_through(self, ending: [u8]) -> Bool {
  opaque

  @endings.may_have(key_of(ending))
    and every start in 0..ending.size { @tails.may_have(key_of(ending[start..])) }
}

// `stored_size` is the bytes that the sets take in the file. They have fewer tails than that.
pub fn EndingIndex.new(sets: [Endings], stored_size: Size) -> EndingIndex {
  claim every set in sets {
    every ending in set { result.lets_through(ending) }
  }

  var index = EndingIndex { endings: Filter(stored_size), tails: Filter(stored_size), longest: 0 }
  for set in sets {
    for ending in set { index.add(ending) }
  }

  index
}

fn EndingIndex.add(edit self, ending: [u8]) {
  claim @lets_through(ending)
  claim every other: [u8] {
    if (old self).lets_through(other) { @lets_through(other) }
  }

  var key = u64(0)
  for at, byte in reverse ending {
    invariant key == key_of(ending[at..])
    invariant every start in at..ending.size { @tails.may_have(key_of(ending[start..])) }
    invariant every other: u64 {
      if (old self).tails.may_have(other) { @tails.may_have(other) }
    }

    key = hash.combine(key, byte)
    @tails.add(key)
  }

  @endings.add(key)
  @longest = max(@longest, ending.size)
}

// Returns true if `is_match` does for some size of stem. It's asked about each size that leaves the
// empty ending or an indexed one, and seldom about any other.
pub inline fn EndingIndex.any_split(self, word: [u8], is_match: fn(Size) -> Bool) -> Bool {
  claim if result {
    any split in 0..=word.size { is_match(split) }
  }

  claim if not result {
    not is_match(word.size) and every split in 1..word.size {
      if @lets_through(word[split..]) { not is_match(split) }
    }
  }

  if is_match(word.size) { return true }
  var key = u64(0)
  for split in reverse 1..word.size {
    invariant key == key_of(word[split..])
    invariant every done in split..word.size {
      if @lets_through(word[done..]) { not is_match(done) }
    }

    key = hash.combine(key, word[split])
    prove key == key_of(word[split..])
    prove if @lets_through(word[split..]) { @endings.may_have(key) }
    if not @tails.may_have(key) {
      prove every start in 0..=split { not @lets_through(word[start..]) } by {
        prove word[start..][split - start..] == word[split..]
      }

      break
    }

    if @endings.may_have(key) and is_match(split) { return true }
  }

  false
}
