// Works out exactly what each set of endings saves, and removes those that save nothing.

part proofs/pruning

import leb128
import ./dictionary
import ./layout { Endings, Layout, whole_word }
import ./removal { forms, in_order, is_in_order, other_entries, own_entries, stems_without }
import ./sizes
import ./stem_table { Entry, stems_of }

// Returns a layout of the same words in which every set saves bytes. `words` is the sorted list
// that the layout was made from.
pub fn prune(take draft: Layout, words: [Str]) -> Layout {
  proved require is_in_order(stems_of(draft.entries))
  claim removal.every_set_saves(result)

  // Removing a set changes its neighbors in the table, so the others have to be measured again.
  var contents = draft
  loop {
    saved = savings(contents)
    if saved.all(bytes => bytes > 0) { return contents }
    contents = without(contents, words, set => saved[set - 1] <= 0)
  }
}

// Returns, for each stored set from number 1 on, how much larger the file would be if that set
// alone were removed, and its words were stored whole.
pub fn savings(contents: Layout) -> List<Int> {
  proved require is_in_order(stems_of(contents.entries))
  claim result.size == contents.sets.size - 1
  claim every set in 1..contents.sets.size {
    result[set - 1] == removal.size_without(contents, set) - dictionary.file_size(contents)
  }

  positions = positions_by_set(contents)

  // With a set gone, the count of sets and each later set's number go down by one, and some of
  // those numbers get shorter.
  last_set = contents.sets.size - 1
  var saved = List.filled(last_set, 0), renumbering = 0
  for set in reverse 1..contents.sets.size {
    invariant renumbering
      == shortenings(contents.entries, set)
        + if set <= last_set { shortening_of(last_set) } else { 0 }
    invariant every done in set..contents.sets.size {
      saved[done - 1] == removal.size_without(contents, done) - dictionary.file_size(contents)
    }

    proof saving_in_parts(contents, set)
    proof one_more_shortening(contents.entries, set)
    shortening = number_size(set) - number_size(set - 1)
    if set == last_set { renumbering += shortening }
    cost = dictionary.set_size(contents.sets[set]) + renumbering
    saved[set - 1] = table_saving(contents, set, positions[set]) - cost
    renumbering += shortening * positions[set].size
  }

  saved
}

fn positions_by_set(contents: Layout) -> List<List<Size>> {
  claim result.size == contents.sets.size
  claim every set in 0..result.size { locates(result[set], contents.entries, set) }
  claim every entry in contents.entries { entry.set < contents.sets.size }

  var positions = List.filled(contents.sets.size, List<Size>())
  for position, entry in contents.entries {
    invariant every set in 0..positions.size {
      locates(positions[set], contents.entries[..position], set)
    }

    positions[entry.set].push(position)
  }

  positions
}

fn number_size(number: Size) -> Size {
  claim result == sizes.of_number(number)

  var bytes = List<u8>()
  leb128.put(edit bytes, u64(number))
  bytes.size
}

// Returns how much the table would grow if the entries at these positions were spelled out. An
// entry's size depends only on the one before it, so it's enough to pack their surroundings.
fn table_saving(contents: Layout, set: Size, positions: [Size]) -> Int {
  proved require set < contents.sets.size and is_in_order(stems_of(contents.entries))
  proved require locates(positions, contents.entries, set)
  claim result
    == growth(contents.entries, set, contents.sets[set])
      + forms(own_entries(contents.entries, set), contents.sets[set]).size
      - own_entries(contents.entries, set).sum(entry => sizes.of_number(entry.set))

  nearby = surroundings(contents, set, positions)
  var words = List<List<u8>>()
  (own, endings) = (nearby.filter(entry => entry.set == set), contents.sets[set])
  for i, entry in own {
    invariant words == forms(own[..i], endings)

    for j, ending in endings {
      invariant words == forms(own[..i], endings) + endings[..j].map(done => entry.stem + done)

      words.push(concat([entry.stem, ending]))
    }
  }

  var spelled = nearby.filter(entry => entry.set != set)
  spec others = spelled
  for i, word in words {
    invariant stems_of(spelled) == stems_of(others) + words[..i]
    invariant spelled.sum(entry => sizes.of_number(entry.set))
      == others.sum(entry => sizes.of_number(entry.set)) + i

    spelled.push(Entry { stem: word, set: whole_word })
  }

  spec unsorted = spelled
  prove stems_of(unsorted) == stems_without(nearby, set, endings)
  spelled.sort_by(entry => entry.stem)
  proof permutation_map(spelled, unsorted, entry => entry.stem)
  proof one_order(stems_of(spelled), stems_of(unsorted))
  prove nearby.sum(entry => sizes.of_number(entry.set))
    == others.sum(entry => sizes.of_number(entry.set))
      + own.sum(entry => sizes.of_number(entry.set))
  stem_table.size_of(spelled) - stem_table.size_of(nearby)
}

// Returns the entries at these rising positions, all that their words could be sorted among, and
// one more entry at each end of such a run.
fn surroundings(contents: Layout, set: Size, positions: [Size]) -> List<Entry> {
  from contents
  proved require set < contents.sets.size and is_in_order(stems_of(contents.entries))
  proved require locates(positions, contents.entries, set)
  claim own_entries(result, set) == own_entries(contents.entries, set)
  claim growth(result, set, contents.sets[set]) == growth(contents.entries, set, contents.sets[set])

  entries = contents.entries
  spec endings = contents.sets[set]
  var nearby = List<Entry>(), copied = 0
  for done, position in positions {
    invariant is_taken_from(nearby, entries, copied)
    invariant own_entries(nearby + entries[copied..], set) == own_entries(entries, set)
    invariant growth(nearby + entries[copied..], set, endings) == growth(entries, set, endings)
    invariant every i in 0..done {
      positions[i] < copied
        and (copied == entries.size
          or is_below(entries[positions[i]].stem, endings, entries[copied - 1].stem))
    }

    var after = position + 1
    while after < entries.size and entries[after].stem.starts_with(entries[position].stem) {
      after += 1
    }

    end = min(after + 1, entries.size)
    prove every j in 0..entries.size {
      every i in 0..=j { not entries[j].stem.less(entries[i].stem) }
    }

    prove if after < entries.size {
      is_below(entries[position].stem, endings, entries[after].stem)
    } by {
      past_its_words(entries[position].stem, endings, entries[after].stem)
    }

    if end > copied {
      start = max(position - 1, copied)
      prove if start > copied {
        growth(nearby + entries[start..], set, endings) == growth(entries, set, endings)
          and own_entries(nearby + entries[start..], set) == own_entries(entries, set)
      } by {
        ends_at_a_cut(nearby, entries, copied, set, endings)
        skip(nearby, entries, copied, start, set, endings)
      }

      nearby.extend(entries[start..end])
      copied = end
    }
  }

  prove if copied < entries.size {
    growth(nearby + entries[entries.size..], set, endings) == growth(entries, set, endings)
      and own_entries(nearby + entries[entries.size..], set) == own_entries(entries, set)
  } by {
    ends_at_a_cut(nearby, entries, copied, set, endings)
    skip(nearby, entries, copied, entries.size, set, endings)
  }

  nearby
}

// Stores the words of the removed sets whole, and renumbers the other sets.
fn without(contents: Layout, words: [Str], is_removed: fn(Size) -> Bool) -> Layout {
  claim is_in_order(stems_of(result.entries))

  var sets = List<Endings>(), new_numbers = List<Size?>()
  for set, endings in contents.sets {
    if set != whole_word and is_removed(set) {
      new_numbers.push(none)
    } else {
      new_numbers.push(sets.size)
      sets.push(endings)
    }
  }

  var entries = List<Entry>()
  for entry in contents.entries {
    if new_numbers[entry.set] is some(set) {
      entries.push(Entry { ..entry, set })
    } else {
      for ending in contents.sets[entry.set] {
        word = concat([entry.stem, ending])
        listed = words[words.partition_point(other => other.bytes.less(word))]
        entries.push(Entry { stem: listed, set: whole_word })
      }
    }
  }

  entries.sort_by(entry => entry.stem)
  Layout { sets, entries }
}
