// Discovers the sets of endings that a word list shares.
//
// Each fork proposes the endings of its words that no stem has taken yet. Forks that propose the
// same endings form a group, and a group becomes a set if that looks worth its bytes. That's done
// in rounds, each of which ignores more of the rare endings. So "walk" may be alone at first
// because of "walkway", and join "talk" and "jump" later.
//
// The savings here are estimates. pruning.stet has the last word.

import ./dictionary
import ./forks { Fork, Split }
import ./hash
import ./layout { Endings, Layout, whole_word }
import ./removal { is_in_order }
import ./stem_table { Entry, stems_of }

// A round looks at the endings that have at least `min_uses`, and starts a set only if it would
// save `payback` times its own size. Early rounds are choosy, to leave words for the common sets.
data Round { min_uses: u16, payback: Int }

// These packed English, French, German, Korean and Russian lists best, but not by much.
const paybacks = [4, 1]
const use_thresholds: [u16; 6] = [2, 8, 32, 128, 512, 2048]

// The bytes that an entry takes, apart from its stem.
const entry_overhead = 2

// The forks that propose the same endings, the first one's splits, and the bytes that the set would
// save at each.
data Group { forks: List<Size>, example: List<Split>, gain: Int }

type Learner {
  words: [Str],
  forks: List<Fork>,
  splits: List<List<Split>>,       // For each fork, the splits that it may still propose.
  is_taken: List<Bool>,            // For each word, whether a stem has it.
  sets: Map<Endings, List<Size>>,  // The forks that have each set.
}

// Returns a layout of exactly these words, which have to be sorted and distinct.
pub fn learn(words: [Str]) -> Layout {
  claim is_in_order(stems_of(result.entries))

  found = forks.find(words)
  var learner = Learner {
    words,
    splits: forks.shared_splits(words, found),
    forks: found,
    is_taken: List.filled(words.size, false),
    sets: Map(),
  }

  for payback in paybacks {
    for min_uses in use_thresholds {
      round = Round { min_uses, payback }
      for group in learner.groups(round) { learner.adopt(group, round) }
    }
  }

  learner.finish()
}

// Returns the words that a fork proposes to take, or none if it can't be a stem.
fn Learner.proposal(self, fork: Size, round: Round) -> List<Split>? {
  Fork { stem_size, first, .. } = @forks[fork]

  // A word that's also a stem has to belong to that stem.
  if @words[first].size == stem_size and @is_taken[first] { return none }
  splits = @splits[fork].filter(split => split.uses >= round.min_uses and not @is_taken[split.word])
  if splits.size < 2 { return none }
  splits
}

fn endings_of(words: [Str], fork: Fork, splits: [Split]) -> Endings {
  from words

  splits.map(split => words[split.word].bytes[fork.stem_size..])
}

// Returns the groups of this round, with those that save most at each stem first.
fn Learner.groups(self, round: Round) -> List<Group> {
  var proposals = List<(Int, Size)>()
  for fork in 0..@forks.size {
    splits = @proposal(fork, round) else continue
    var signature = u64(0)
    for split in splits { signature = hash.combine(signature, split.ending_hash) }
    proposals.push((Int(signature >> 1), fork))
  }

  proposals.sort_by_int(proposal => proposal.0)
  var groups = List<Group>()
  for alike in proposals.chunks_by(proposal => proposal.0) {
    fork = alike[0].1
    example = @proposal(fork, round) else panic("it has just been proposed")
    endings = endings_of(@words, @forks[fork], example)
    if alike.size >= 2 or @sets.has(endings) {
      groups.push(Group { forks: alike.map(proposal => proposal.1), example, gain: gain(endings) })
    }
  }

  groups.sort_by(group => (-group.gain, -group.forks.size))
  groups
}

// Estimates the bytes that one stem saves by having these endings, against storing its words whole.
fn gain(endings: Endings) -> Int {
  var bytes = entry_overhead * (endings.size - 1), previous: [u8] = []
  for ending in endings {
    bytes += ending.size - ending.common_prefix(previous).size
    previous = ending
  }

  bytes
}

// Gives the group's forks their words, if enough of them can still have the same endings.
fn Learner.adopt(edit self, group: Group, round: Round) {
  endings = endings_of(@words, @forks[group.forks[0]], group.example)
  var stems = List<Size>(), taken = List<Size>()
  for fork in group.forks {
    splits = @proposal(fork, round) else continue
    if endings_of(@words, @forks[fork], splits) != endings { continue }
    for split in splits {
      @is_taken[split.word] = true
      taken.push(split.word)
    }

    stems.push(fork)
  }

  pays = stems.size >= 2 and stems.size * group.gain >= round.payback * dictionary.set_size(endings)
  if pays or @sets.has(endings) {
    for fork in stems { @splits[fork].clear() }  // A stem has only one set.
    @sets.get_or_insert(endings, []).append(stems)
  } else {
    for word in taken { @is_taken[word] = false }
  }
}

// The sets with the most stems get the lowest numbers, which take the fewest bytes.
fn Learner.finish(take self) -> Layout {
  claim is_in_order(stems_of(result.entries))

  var sets = layout.built_in_sets(), entries = List<Entry>()
  for set in @sets.entry_list().sorted_by(set => -set.value.size) {
    for fork in set.value {
      Fork { stem_size, first, .. } = @forks[fork]
      entries.push(Entry { stem: @words[first].bytes[..stem_size], set: sets.size })
    }

    sets.push(set.key)
  }

  for index, word in @words {
    if not @is_taken[index] { entries.push(Entry { stem: word, set: whole_word }) }
  }

  entries.sort_by(entry => entry.stem)
  Layout { sets, entries }
}
