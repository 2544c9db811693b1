// What a file would be without one of its sets. This is the plain meaning of "saves bytes", which
// pruning.stet is proved against, and it shares no code with that module.

import ./dictionary
import ./layout { Layout }
import ./sizes
import ./stem_table { Entry, stems_of }

pub spec fn own_entries(entries: [Entry], set: Int) -> List<Entry> {
  entries.filter(entry => entry.set == set)
}

pub spec fn other_entries(entries: [Entry], set: Int) -> List<Entry> {
  entries.filter(entry => entry.set != set)
}

pub spec fn forms(entries: [Entry], endings: [[u8]]) -> List<[u8]> {
  entries.flat_map(entry => endings.map(ending => entry.stem + ending))
}

// The stems of the other sets, and this set's whole words.
pub spec fn stems_without(entries: [Entry], set: Int, endings: [[u8]]) -> List<[u8]> {
  stems_of(other_entries(entries, set)) + forms(own_entries(entries, set), endings)
}

pub spec fn is_in_order(stems: [[u8]]) -> Bool { stems.sorted((a, b) => a.less(b)) }

pub spec fn in_order(stems: [[u8]]) -> List<[u8]> {
  opaque

  claim is_permutation(result, stems) and is_in_order(result)

  last = stems.last() else return []
  before = in_order(stems[..stems.size - 1])
  at = before.find_where(stem => last.less(stem)) else before.size
  prove before == before[..at] + before[at..] and stems == stems[..stems.size - 1] + [last]
  before[..at] + [last] + before[at..]
}

pub spec fn number_without(number: Int, removed: Int) -> Int {
  if number > removed { number - 1 } else { number }
}

// The size of the file if this set were left out, its words were stored whole, and the sets after
// it moved down by one.
pub spec fn size_without(contents: Layout, set: Int) -> Int {
  require 1 <= set < contents.sets.size

  (entries, endings) = (contents.entries, contents.sets[set])
  sizes.of_file(
    contents.sets[1..set] + contents.sets[set + 1..],
    in_order(stems_without(entries, set, endings)),
    other_entries(entries, set).map(entry => number_without(entry.set, set))
      + forms(own_entries(entries, set), endings).map(_ => layout.whole_word),
  )
}

pub spec fn every_set_saves(contents: Layout) -> Bool {
  every set in 1..contents.sets.size {
    size_without(contents, set) > dictionary.file_size(contents)
  }
}
