// Finds the possible stems of a word list, and how common each of their endings is.

import ./hash
import ./utf8

// Longer endings are too rare to be worth looking for. Their words are stored in other ways.
const max_ending_size = 32

// A beginning that several words share, and after which they don't all go on alike. Those words are
// `first..end` in the sorted list, and the beginning is their first `stem_size` bytes.
pub data Fork { stem_size: Size, first: Size, end: Size }

// Returns every fork of a sorted list of distinct words. None is empty or ends inside a character.
pub fn find(words: [Str]) -> List<Fork> {
  var forks = List<Fork>(), open = List<Fork>()
  for next in 1..=words.size {
    previous = words[next - 1].bytes
    shared_size = if words.get(next) is some(word) {
      utf8.char_start(previous, previous.common_prefix(word.bytes).size)
    } else {
      0
    }

    var first = next - 1
    while open.last() is some(fork) and fork.stem_size > shared_size {
      first = fork.first
      forks.push(Fork { ..fork, end: next })
      open.pop()
    }

    if shared_size > (open.last()?.stem_size else 0) {
      open.push(Fork { stem_size: shared_size, first, end: next })
    }
  }

  forks
}

// One way to cut a word in two: at a fork. `uses` is about how many forks have the same ending.
pub data Split { word: Size, ending_hash: u32, uses: u32 }

// Returns the splits of each fork, in the order of their words. It leaves out the endings that no
// other fork has, apart from the empty one.
pub fn shared_splits(words: [Str], forks: [Fork]) -> List<List<Split>> {
  // Endings are counted by their hashes, since most of them are only seen once.
  split_count = forks.sum(fork => fork.end - fork.first)
  var counts = List.filled(1 << u64(2 * split_count).bit_width(), u16(0))
  mask = counts.size - 1
  for fork in forks {
    each_ending(words, fork, (_, ending_hash) => {
      edit count = counts[Int(ending_hash) & mask]
      count = count.saturating_add(1)
    })
  }

  forks.map(fork => {
    var splits = List<Split>()
    each_ending(words, fork, (word, ending_hash) => {
      is_empty = words[word].size == fork.stem_size
      uses = if is_empty { u16.max_value() } else { counts[Int(ending_hash) & mask] }
      if uses >= 2 { splits.push(Split { word, ending_hash, uses }) }
    })

    splits
  })
}

inline fn each_ending(words: [Str], fork: Fork, visit: fn(Size, u32)) {
  for word in fork.first..fork.end {
    ending = words[word].bytes[fork.stem_size..]
    if ending.size <= max_ending_size { visit(word, u32.wrap(hash.of(ending))) }
  }
}
