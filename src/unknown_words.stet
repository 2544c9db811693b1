// Makes the list that `check --unknown` prints.

import ./prose

// Returns the words to print, given how often each would be reported. The commonest come first.
pub fn ranked(counts: Map<Text, Int>, is_prose: Bool) -> List<Text> {
  claim every word in result { counts.has(word) }
  claim every word, _ in counts {
    result.has(word) or (is_prose and any reading in prose.readings(word) { result.has(reading) })
  }

  words = if is_prose { plainest(counts.keys()) } else { counts.keys() }
  words.sorted_by(word => (-counts[word], word[..]))
}

// Leaves out each word that may stand for another that's kept. It isn't enough that the other was
// found: "AΣ" may stand for "Aσ", and that for "aσ", but "AΣ" can't stand for "aσ".
fn plainest(take words: List<Text>) -> List<Text> {
  claim every word in result { (old words).has(word) }
  claim every word in old words {
    result.has(word) or any reading in prose.readings(word) { result.has(reading) }
  }

  // This puts a word after all those that it may stand for.
  words.sort_by_int(word => prose.count_forgivable(word))
  var kept = Set<Text>()
  for at, word in words {
    invariant every done in kept { words.has(done) }
    invariant every done in words[..at] {
      kept.has(done) or any reading in prose.readings(done) { kept.has(reading) }
    }

    if not prose.readings(word).any(reading => kept.has(reading)) { kept.add(word) }
  }

  kept.into_list()
}
