// The accepted words: a dictionary's and those that the user adds, less those that they remove. The
// dictionary stays packed, and the user's words are looked up beside it.

import unicode
import ./case_index { CaseIndex }
import ./dictionary { Dictionary }
import ./prose

// The words of the user's own lists. A word may be in both sets, and then it's removed.
pub data Changes { added: Set<Text> = Set(), removed: Set<Text> = Set() }

// The rule, for the claims on what's accepted and what's saved.
pub spec fn is_accepted(packed: Dictionary, changes: Changes, text: [u8]) -> Bool {
  if any word in changes.removed { word.bytes == text } { return false }
  packed.stores(text) or any word in changes.added { word.bytes == text }
}

pub type Vocabulary {
  pub readonly packed: read Dictionary,
  pub readonly changes: Changes,
  pub readonly alphabet: List<Char>,  // Has every character of the accepted words.
  pub readonly longest_word: Int,     // No accepted word has more bytes than this.
  pub readonly cases: CaseIndex,
}

pub fn Vocabulary.new(packed: read Dictionary, take changes: Changes) -> Vocabulary {
  claim identical(result.packed, packed) and identical(result.changes, changes)

  var alphabet = Set.of(packed.alphabet), longest_word = packed.longest_word
  for word in changes.added {
    for c in word.chars { alphabet.add(c) }
    longest_word = max(longest_word, word.size)
  }

  cases = CaseIndex(alphabet.keys(), changes.added)
  Vocabulary { packed, changes, alphabet: alphabet.keys(), longest_word, cases }
}

pub inline fn Vocabulary.accepts(self, word: Str) -> Bool {
  claim result == is_accepted(@packed, @changes, word)

  (@packed.accepts(word) or is_in(@changes.added, word)) and not is_in(@changes.removed, word)
}

// The word is accepted, or may stand for one that is.
pub spec fn Vocabulary.passes_in_prose(self, word: Str) -> Bool {
  is_accepted(@packed, @changes, word)
    or any entry in prose.readings(word) { is_accepted(@packed, @changes, entry) }
}

pub inline fn Vocabulary.accepts_in_prose(self, word: Str) -> Bool {
  claim result == @passes_in_prose(word)

  @accepts(word) or prose.readings(word).any(entry => @accepts(entry))
}

// Each correction takes hundreds of lookups, so those in an empty set shouldn't even cost a call.
inline fn is_in(words: Set<Text>, word: Str) -> Bool { not words.is_empty() and words.has(word) }

// Calls `visit` with some words of `least` to `most` bytes, which include all the accepted ones.
pub fn Vocabulary.each_candidate_of_size(self, least: Int, most: Int, visit: fn(Str)) {
  @packed.each_word_of_size(least, most, visit)
  for word in @changes.added {
    if least <= word.size <= most { visit(word) }
  }
}

// Returns the accepted words that come out as this heading when they're written all in capitals.
pub fn Vocabulary.spellings_of(self, heading: Str) -> List<Text> {
  @cases.possible_spellings(@packed, heading)
    .into_list()
    .filter(word => { @accepts(word) and unicode.upper(word) == heading })
}

// Spells out each accepted word once, in the order of their bytes.
pub fn Vocabulary.words(self) -> List<Text> {
  claim every i in 1..result.size { result[i - 1] < result[i] }
  claim every word in result { is_accepted(@packed, @changes, word) }
  claim every text: [u8] {
    if is_accepted(@packed, @changes, text) {
      any word in result { word.bytes == text }
    }
  }

  claim if not @changes.added.has("") {
    every word in result { not word.is_empty() }
  }

  var words = @packed.words()
  words.append(@changes.added.keys())
  prove every word in words { @packed.stores(word) or @changes.added.has(word) }
  prove every word in @changes.added { words.has(word) }
  prove every text: [u8] {
    if is_accepted(@packed, @changes, text) {
      any word in words { word.bytes == text }
    }
  }

  prove if not @changes.added.has("") {
    every word in words { not word.is_empty() }
  }

  words.retain(word => not @changes.removed.has(word))
  prove every text: [u8] {
    if is_accepted(@packed, @changes, text) {
      any word in words { word.bytes == text }
    }
  }

  sorted_once(words)
}

fn sorted_once(take words: List<Text>) -> List<Text> {
  claim every i in 1..result.size { result[i - 1] < result[i] }
  claim every word in result { (old words).has(word) }
  claim every word in old words { result.has(word) }

  words.sort()
  words.dedup()
  words
}

// Counts the accepted words that the dictionary doesn't have.
pub fn Vocabulary.count_gained(self) -> Int {
  @changes.added.count(word => @accepts(word) and not @packed.accepts(word))
}

// Counts the dictionary's words that aren't accepted.
pub fn Vocabulary.count_lost(self) -> Int { @changes.removed.count(word => @packed.accepts(word)) }
