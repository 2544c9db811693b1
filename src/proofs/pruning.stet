// Why it's enough to pack a set's surroundings.
//
// A table can be cut in two wherever the entries on both sides of the cut stay, and no word would
// be sorted across it. What spelling a set out adds to the whole is then what it adds to the
// halves.

part of pruning

// How much the stems grow when the set's entries are replaced by their words.
spec fn growth(entries: [Entry], set: Int, endings: [[u8]]) -> Int {
  opaque

  sizes.of_stems(in_order(stems_without(entries, set, endings))) - sizes.of_stems(stems_of(entries))
}

// `positions` says where all of the set's entries are, in rising order.
spec fn locates(positions: [Size], entries: [Entry], set: Int) -> Bool {
  opaque

  positions.size == own_entries(entries, set).size
    and (every at in positions { at < entries.size and entries[at].set == set })
    and (every at in 0..entries.size {
      entries[at].set != set or any position in positions { position == at }
    })
    and (every j in 0..positions.size {
      every i in 0..j { positions[i] < positions[j] }
    })
}

// The entry's stem and all of its words come before `other`.
spec fn is_below(stem: [u8], endings: [[u8]], other: [u8]) -> Bool {
  stem.less(other) and every ending in endings { (stem + ending).less(other) }
}

// The last entry stays, and stays last.
spec fn keeps_last(entries: [Entry], set: Int, endings: [[u8]]) -> Bool {
  last = entries.last() else return true
  last.set != set and every entry in entries {
    not last.stem.less(entry.stem)
      and (entry.set != set or is_below(entry.stem, endings, last.stem))
  }
}

// The first entry stays, and stays first.
spec fn keeps_first(entries: [Entry], set: Int) -> Bool {
  first = entries.first() else return true
  first.set != set and every entry in entries { not entry.stem.less(first.stem) }
}

// A later stem that doesn't start with this one comes after all of its words too.
proof fn past_its_words(stem: [u8], endings: [[u8]], other: [u8]) {
  require not other.less(stem), not stem.is_prefix_of(other)
  claim is_below(stem, endings, other)
}

proof fn one_order(sorted: [[u8]], stems: [[u8]]) {
  require is_permutation(sorted, stems), is_in_order(sorted)
  claim in_order(stems) == sorted
}

// Joining two tables only changes how the second one's first stem is stored.
proof fn size_of_join(a: [[u8]], b: [[u8]]) {
  require a.size > 0, b.size > 0
  claim sizes.of_stems(a + b)
    == sizes.of_stems(a)
      + sizes.of_stems(b)
      + sizes.of_stem(a[a.size - 1], b[0])
      - sizes.of_stem([], b[0])

  if b.size > 1 { size_of_join(a, b[..b.size - 1]) }
}

proof fn last_stays(entries: [Entry], set: Int, endings: [[u8]]) {
  require entries.size > 0, keeps_last(entries, set, endings)
  claim in_order(stems_without(entries, set, endings)).last() == entries[entries.size - 1].stem

  (stems, last) = (stems_without(entries, set, endings), entries[entries.size - 1].stem)
  prove other_entries(entries, set).has(entries[entries.size - 1])
  prove stems.has(last)
  prove every stem in stems { not last.less(stem) }
  prove in_order(stems).has(last)
  prove every stem in in_order(stems) { not last.less(stem) }
}

proof fn first_stays(entries: [Entry], set: Int, endings: [[u8]]) {
  require entries.size > 0, keeps_first(entries, set)
  claim in_order(stems_without(entries, set, endings)).first() == entries[0].stem

  (stems, first) = (stems_without(entries, set, endings), entries[0].stem)
  prove every entry in entries {
    every ending in endings { not (entry.stem + ending).less(first) }
  } by {
    less_past(entry.stem + ending, entry.stem, entry.stem.size)
  }

  prove other_entries(entries, set).has(entries[0])
  prove stems.has(first)
  prove every stem in stems { not stem.less(first) }
  prove in_order(stems).has(first)
  prove every stem in in_order(stems) { not stem.less(first) }
}

proof fn stems_of_join(a: [Entry], b: [Entry], set: Int, endings: [[u8]]) {
  claim is_permutation(
    stems_without(a, set, endings) + stems_without(b, set, endings),
    stems_without(a + b, set, endings),
  )

  prove own_entries(a + b, set) == own_entries(a, set) + own_entries(b, set)
  prove stems_of(other_entries(a + b, set))
    == stems_of(other_entries(a, set)) + stems_of(other_entries(b, set))
}

proof fn join_in_order(a: [[u8]], b: [[u8]]) {
  require is_in_order(a), is_in_order(b), a.size > 0, b.size > 0, not b[0].less(a[a.size - 1])
  claim is_in_order(a + b)
}

proof fn nothing_grows(entries: [Entry], set: Int, endings: [[u8]]) {
  require is_in_order(stems_of(entries)), every entry in entries { entry.set != set }
  claim growth(entries, set, endings) == 0

  prove other_entries(entries, set) == entries and own_entries(entries, set).is_empty()
}

// The growth of a table is the sum of its halves', if nothing moves at the cut.
proof fn cut(a: [Entry], b: [Entry], set: Int, endings: [[u8]]) {
  require keeps_last(a, set, endings), keeps_first(b, set)
  require a.is_empty() or b.is_empty() or not b[0].stem.less(a[a.size - 1].stem)
  claim growth(a + b, set, endings) == growth(a, set, endings) + growth(b, set, endings)

  if not a.is_empty() and not b.is_empty() {
    (x, y) = (stems_without(a, set, endings), stems_without(b, set, endings))
    last_stays(a, set, endings)
    first_stays(b, set, endings)
    stems_of_join(a, b, set, endings)
    join_in_order(in_order(x), in_order(y))
    prove is_permutation(in_order(x) + in_order(y), x + y)
    one_order(in_order(x) + in_order(y), stems_without(a + b, set, endings))
    size_of_join(in_order(x), in_order(y))
    size_of_join(stems_of(a), stems_of(b))
    prove stems_of(a + b) == stems_of(a) + stems_of(b)
  }
}

// Entries `from..to` can be left out, if they and the ones on both sides of them stay in place.
proof fn skip(nearby: [Entry], entries: [Entry], from: Int, to: Int, set: Int, endings: [[u8]]) {
  require 0 <= from < to <= entries.size, is_in_order(stems_of(entries))
  require every at in from..min(to + 1, entries.size) { entries[at].set != set }
  require keeps_last(nearby, set, endings)
  require nearby.is_empty() or (from > 0 and nearby.last() == entries[from - 1])
  claim growth(nearby + entries[from..], set, endings)
    == growth(nearby + entries[to..], set, endings)
  claim own_entries(nearby + entries[from..], set) == own_entries(nearby + entries[to..], set)

  (skipped, rest) = (entries[from..to], entries[to..])
  prove own_entries(skipped, set).is_empty()
  nothing_grows(skipped, set, endings)
  cut(skipped, rest, set, endings)
  cut(nearby, entries[from..], set, endings)
}

// `nearby` is made of entries from before `copied`, and ends with the last of those.
spec fn is_taken_from(nearby: [Entry], entries: [Entry], copied: Int) -> Bool {
  0 <= copied <= entries.size
    and nearby.last() == entries[..copied].last()
    and every entry in nearby { entries[..copied].has(entry) }
}

proof fn ends_at_a_cut(nearby: [Entry], entries: [Entry], copied: Int, set: Int, endings: [[u8]]) {
  require is_taken_from(nearby, entries, copied), is_in_order(stems_of(entries))
  require every at in 0..copied {
    entries[at].set != set or is_below(entries[at].stem, endings, entries[copied - 1].stem)
  }

  claim keeps_last(nearby, set, endings)
}

// The bytes that a number gives up by going down by one.
spec fn shortening_of(number: Int) -> Int { sizes.of_number(number) - sizes.of_number(number - 1) }

// The same for all the entries whose set is `first` or a later one.
spec fn shortenings(entries: [Entry], first: Int) -> Int {
  entries.sum(entry => if entry.set >= first { shortening_of(entry.set) } else { 0 })
}

proof fn one_more_shortening(entries: [Entry], set: Int) {
  claim shortenings(entries, set)
    == shortenings(entries, set + 1) + shortening_of(set) * own_entries(entries, set).size

  if entries.last() is some(last) { one_more_shortening(entries[..entries.size - 1], set) }
}

proof fn renumbered(entries: [Entry], set: Int) {
  claim other_entries(entries, set)
      .map(entry => removal.number_without(entry.set, set))
      .sum(number => sizes.of_number(number))
    == entries.sum(entry => sizes.of_number(entry.set))
      - own_entries(entries, set).sum(entry => sizes.of_number(entry.set))
      - shortenings(entries, set + 1)

  if entries.last() is some(last) {
    renumbered(entries[..entries.size - 1], set)
    prove entries == entries[..entries.size - 1] + [last]
  }
}

// The terms that `savings` adds up are the whole difference between the two files.
proof fn saving_in_parts(contents: Layout, set: Int) {
  require 1 <= set < contents.sets.size

  (entries, endings) = (contents.entries, contents.sets[set])
  claim removal.size_without(contents, set) - dictionary.file_size(contents)
    == growth(entries, set, endings)
      + forms(own_entries(entries, set), endings).size
      - own_entries(entries, set).sum(entry => sizes.of_number(entry.set))
      - sizes.of_set(endings)
      - shortening_of(contents.sets.size - 1)
      - shortenings(entries, set + 1)

  renumbered(entries, set)
  prove contents.sets.last_items(contents.sets.size - 1)
    == contents.sets[1..set] + [endings] + contents.sets[set + 1..]
  words = forms(own_entries(entries, set), endings)
  prove words.map(_ => whole_word).sum(number => sizes.of_number(number)) == words.size
}
