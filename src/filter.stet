// A Bloom filter, which rules out most of the keys that it wasn't given, in one read from memory.

// A key's top bits choose a word, and its low bits choose two of that word's bits.
pub type Filter { words: List<u64> } where words.size > 0

// With this many bits for each key, about one wrong key in 60 gets through.
const bits_per_key = 16

pub fn Filter.new(expected_keys: Size) -> Filter {
  Filter { words: List.filled(expected_keys / (64 / bits_per_key) + 1, u64(0)) }
}

inline fn Filter.index(self, key: u64) -> Int { Int(key.mul_high(u64(@words.size))) }

inline fn bits_of(key: u64) -> u64 { (u64(1) << (key & 63)) | (u64(1) << ((key >> 6) & 63)) }

// A key has to be a well-mixed hash.
pub fn Filter.add(edit self, key: u64) {
  // A key that was added is never ruled out, whatever is added later.
  claim @may_have(key)
  claim every other: u64 {
    if (old self).may_have(other) { @may_have(other) }
  }

  @words[@index(key)] |= bits_of(key)
}

pub inline fn Filter.may_have(self, key: u64) -> Bool {
  @words[@index(key)] & bits_of(key) == bits_of(key)
}
