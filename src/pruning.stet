// Works out exactly what each set of endings saves, and removes those that save nothing.

import leb128
import ./dictionary
import ./layout { Endings, Layout, whole_word }
import ./stem_table { Entry }

// Returns a layout of the same words in which every set saves bytes. `words` is the sorted list
// that the layout was made from.
pub fn prune(take draft: Layout, words: [Str]) -> Layout {
  claim savings(result).all(saved => saved > 0)

  // Removing a set changes its neighbors in the table, so the others have to be measured again.
  var contents = draft
  loop {
    saved = savings(contents)
    if saved.all(bytes => bytes > 0) { return contents }
    contents = without(contents, words, set => saved[set - 1] <= 0)
  }
}

// Returns, for each stored set from number 1 on, how much larger the file would be if that set
// alone were removed, and its words were stored whole.
pub fn savings(contents: Layout) -> List<Int> {
  var positions = List.filled(contents.sets.size, List<Size>())
  for position, entry in contents.entries { positions[entry.set].push(position) }

  // With a set gone, the count of sets and each later set's number go down by one, and some of
  // those numbers get shorter.
  last_set = contents.sets.size - 1
  var saved = List.filled(last_set, 0), renumbering = 0
  for set in reverse 1..=last_set {
    shortening = number_size(set) - number_size(set - 1)
    if set == last_set { renumbering += shortening }
    cost = dictionary.set_size(contents.sets[set]) + renumbering
    saved[set - 1] = table_saving(contents, set, positions[set]) - cost
    renumbering += shortening * positions[set].size
  }

  saved
}

fn number_size(number: Size) -> Size {
  var bytes = List<u8>()
  leb128.put(edit bytes, u64(number))
  bytes.size
}

// Returns how much the table would grow if the entries at these positions were spelled out. An
// entry's size depends only on the one before it, so it's enough to pack their surroundings.
fn table_saving(contents: Layout, set: Size, positions: [Size]) -> Int {
  nearby = surroundings(contents.entries, positions)
  var words = List<List<u8>>()
  for position in positions {
    for ending in contents.sets[set] {
      words.push(concat([contents.entries[position].stem, ending]))
    }
  }

  var spelled = nearby.filter(entry => entry.set != set)
  for word in words { spelled.push(Entry { stem: word, set: whole_word }) }
  spelled.sort_by(entry => entry.stem)
  stem_table.size_of(spelled) - stem_table.size_of(nearby)
}

// Returns the entries at these rising positions, all that their words could be sorted among, and
// one more entry at each end of such a run.
fn surroundings(entries: [Entry], positions: [Size]) -> List<Entry> {
  var nearby = List<Entry>(), copied = 0
  for position in positions {
    var after = position + 1
    while after < entries.size and entries[after].stem.starts_with(entries[position].stem) {
      after += 1
    }

    end = min(after + 1, entries.size)
    if end > copied {
      nearby.extend(entries[max(position - 1, copied)..end])
      copied = end
    }
  }

  nearby
}

// Stores the words of the removed sets whole, and renumbers the other sets.
fn without(contents: Layout, words: [Str], is_removed: fn(Size) -> Bool) -> Layout {
  var sets = List<Endings>(), new_numbers = List<Size?>()
  for set, endings in contents.sets {
    if set != whole_word and is_removed(set) {
      new_numbers.push(none)
    } else {
      new_numbers.push(sets.size)
      sets.push(endings)
    }
  }

  var entries = List<Entry>()
  for entry in contents.entries {
    if new_numbers[entry.set] is some(set) {
      entries.push(Entry { ..entry, set })
    } else {
      for ending in contents.sets[entry.set] {
        word = concat([entry.stem, ending])
        listed = words[words.partition_point(other => other.bytes.less(word))]
        entries.push(Entry { stem: listed, set: whole_word })
      }
    }
  }

  entries.sort_by(entry => entry.stem)
  Layout { sets, entries }
}
