// The packed table of stems, each with the number of its set of endings.
//
// The stems are in the order of their bytes, and each is written as a change to the one before:
//
//   1 byte   two counts: in the high half, the bytes to drop from the end of the previous stem,
//            which are as few as possible, and in the low half, the bytes to add
//   varints  for each of those halves that holds 15, the rest of its count
//   bytes    the bytes to add
//   varint   the number of the set
//
// No stem is ever repeated in full, so an entry's size depends only on the entry before it. The
// starting points that a search needs are collected when the table is opened.

import leb128
import ./filter { Filter }
import ./hash
import ./sizes

// The value of a half byte whose count goes on in a varint.
const long_count = 15

// A search scans about this many bytes of the table.
const bookmark_spacing = 32

// About the least that an entry takes on average, which is enough to size the filter.
const typical_entry_size = 4

pub data Entry { stem: [u8], set: Size }

pub data Malformed {}

pub spec fn stems_of(entries: [Entry]) -> List<[u8]> { entries.map(entry => entry.stem) }

pub spec fn table_size(entries: [Entry]) -> Int {
  sizes.of_stems(stems_of(entries)) + entries.sum(entry => sizes.of_number(entry.set))
}

// The entries have to be in strictly rising order, and no stem may be empty.
pub fn write(entries: [Entry], edit out: List<u8>) {
  claim out.size == old out.size + table_size(entries)

  var previous: [u8] = []
  for at, entry in entries {
    invariant previous == (stems_of(entries[..at]).last() else [])

    spec start = out.size
    kept = previous.common_prefix(entry.stem).size
    dropped = previous.size - kept
    added = entry.stem[kept..]
    out.push(u8(min(dropped, long_count) * 16 + min(added.size, long_count)))
    if dropped >= long_count { leb128.put(edit out, u64(dropped - long_count)) }
    if added.size >= long_count { leb128.put(edit out, u64(added.size - long_count)) }
    out.extend(added)
    prove out.size == start + sizes.of_stem(previous, entry.stem)
    leb128.put(edit out, u64(entry.set))
    prove stems_of(entries[..at + 1]) == stems_of(entries[..at]) + [entry.stem]
    previous = entry.stem
  }
}

// Returns the bytes that it takes to store these entries as a table.
pub fn size_of(entries: [Entry]) -> Size {
  claim result == table_size(entries)

  var bytes = List<u8>()
  write(entries, edit bytes)
  bytes.size
}

// An entry as it's stored. `next` is the offset of the one after it.
data Change { dropped: Size, added: [u8], set: Size, next: Size }

inline fn read_number(bytes: [u8], edit at: Int) -> Size? {
  Size.of(try leb128.read(bytes, edit at))
}

inline fn read_count(half: u8, bytes: [u8], edit at: Int) -> Size? {
  if half < long_count { return Int(half) }
  Size.of(long_count + try read_number(bytes, edit at))
}

inline fn read_change(bytes: [u8], offset: Size) -> Change? {
  counts = try bytes.get(offset)
  var at = offset + 1
  dropped = try read_count(counts >> 4, bytes, edit at)
  added_size = try read_count(counts & 15, bytes, edit at)
  added = try bytes.slice(at, at + added_size)
  at += added_size
  set = try read_number(bytes, edit at)
  Change { dropped, added, set, next: at }
}

// An entry with its whole stem, and the offset of the next one. The default comes before the first.
pub data Row { stem: List<u8> = [], set: Size = 0, next: Size = 0 }

// The table's bytes turn `row` into `after`, whose stem parts from it with a greater or extra byte.
spec fn leads_to(bytes: [u8], row: Row, after: Row) -> Bool {
  opaque

  require bytes.size <= 1 << 48

  change = read_change(bytes, row.next) else return false
  kept = row.stem.size - change.dropped
  kept >= 0
    and change.added.size > 0
    and (kept == row.stem.size or row.stem[kept] < change.added[0])
    and after.stem == row.stem[..kept] + change.added
    and after.set == change.set
    and after.next == change.next
}

// Where a walk stands once it has read this many of the rows.
spec fn reached(rows: [Row], count: Int) -> Row {
  if 0 < count <= rows.size { rows[count - 1] } else { Row {} }
}

spec fn are_first_rows(bytes: [u8], rows: [Row]) -> Bool {
  require bytes.size <= 1 << 48

  every i in 0..rows.size { leads_to(bytes, reached(rows, i), rows[i]) }
}

spec fn is_rising(rows: [Row]) -> Bool {
  every j in 0..rows.size {
    every i in 0..j { rows[i].stem.less(rows[j].stem) }
  }
}

// Moves to the next row, and returns the number of bytes that its stem shares with this one. Fails
// at an entry that `write` couldn't have meant.
inline fn Row.advance(edit self, bytes: [u8]) -> Size fails Malformed {
  claim if succeeds { leads_to(bytes, old self, self) }
  claim if succeeds {
    (old self).stem.less(@stem) and old @next < @next <= bytes.size
  }

  change = read_change(bytes, @next) else fail Malformed {}
  kept = Size.of(@stem.size - change.dropped) else fail Malformed {}
  first_added = change.added.first() else fail Malformed {}
  if kept < @stem.size and first_added <= @stem[kept] { fail Malformed {} }
  @stem.truncate(kept)
  @stem.extend(change.added)
  (@set, @next) = (change.set, change.next)
  kept
}

pub type Table {
  bytes: [u8],
  bookmarks: List<Row>,  // A few rows are kept in memory, so that a search can start from them.
  heads: List<u64>,      // Each bookmark's `head_of`, side by side for the cache's sake.
  filter: Filter,        // Spares most of the searches that would find nothing.
  pub readonly rows: ProofOnly<List<Row>>,
}
  // The rows are what the bytes hold, from the first to the last.
  claim are_first_rows(@bytes, @rows) and reached(@rows, @rows.size).next == @bytes.size
  claim is_rising(@rows)
  claim every row in @rows { row.stem.size > 0 }
  // The filter and the bookmarks agree with them.
  claim every row in @rows { @filter.may_have(hash.of(row.stem)) }
  claim every bookmark in @bookmarks { @rows.has(bookmark) }
  claim @bookmarks.first() == @rows.first()
  claim @heads.size == @bookmarks.size
    and every i in 0..@heads.size { @heads[i] == head_of(@bookmarks[i].stem) }

// Returns a stem's first eight bytes as a number, which never sorts against the stems' order.
inline fn head_of(stem: [u8]) -> u64 { stem.load_le64_padded().swap_bytes() }

// Checks the table, whose sets have to be numbered below `set_count`. Calls `visit` with each stem,
// and the number of bytes that it shares with the one before.
pub fn open<E>(bytes: [u8], set_count: Size, visit: fn([u8], Size) fails E) -> Table
    fails E | Malformed {
  claim if succeeds {
    every row in result.rows { row.set < set_count }
  }

  var bookmarks = List<Row>(), filter = Filter(bytes.size / typical_entry_size)
  var row = Row {}
  spec var rows = List<Row>()
  while row.next < bytes.size {
    invariant row == reached(rows, rows.size) and row.next <= bytes.size

    // Each stem is greater than the one before, and so than all the others.
    invariant is_rising(rows)

    kept = row.advance(bytes)
    spec rows = rows + [row]
    if row.set >= set_count { fail Malformed {} }

    // Long stems get fewer bookmarks, so that their copies never outgrow the table.
    spacing = max(bookmark_spacing, row.stem.size)
    is_due = if bookmarks.last() is some(last) { row.next - last.next >= spacing } else { true }
    if is_due { bookmarks.push(row) }
    filter.add(hash.of(row.stem))
    visit(row.stem, kept)
  }

  Table {
    bytes,
    heads: bookmarks.map(bookmark => head_of(bookmark.stem)),
    bookmarks,
    filter,
    rows: proof_only(rows),
  }
}

// Moves a walk through the table on to its next row. There has to be one.
inline fn Table.step(self, edit row: Row) {
  claim leads_to(@bytes, old row, row)

  _ = row.advance(@bytes) catch _ { panic("the table was checked when it was opened") }
}

pub fn Table.each_entry<E>(self, visit: fn(Entry) fails E) fails E {
  var row = Row {}
  while row.next < @bytes.size {
    @step(edit row)
    visit(Entry { stem: row.stem, set: row.set })
  }
}

// Spells out every stem.
pub fn Table.unpack(self) -> List<Row> {
  claim result == @rows

  var row = Row {}, rows = List<Row>()
  while row.next < @bytes.size {
    invariant rows.size <= @rows.size and rows == @rows[..rows.size]
    invariant row == reached(@rows, rows.size)

    prove rows.size < @rows.size and leads_to(@bytes, row, @rows[rows.size])
    @step(edit row)
    prove row == @rows[rows.size]
    rows.push(row)
  }

  rows
}

// Adds up the weights of all the entries' sets.
pub fn Table.total(self, weights: [Size]) -> Int {
  claim result == @rows.sum(row => weights.get(row.set) else 0)

  var row = Row {}, total = 0
  spec var count = 0
  while row.next < @bytes.size {
    invariant 0 <= count <= @rows.size and row == reached(@rows, count)
    invariant total == @rows[..count].sum(done => weights.get(done.set) else 0)

    prove count < @rows.size and leads_to(@bytes, row, @rows[count])
    @step(edit row)
    prove row == @rows[count]
    spec count += 1
    total += weights[row.set]
  }

  prove if count < @rows.size { leads_to(@bytes, row, @rows[count]) }
  prove count == @rows.size
  total
}

// Returns the number of the stem's set, or none if the table doesn't have the stem.
pub inline fn Table.find(self, stem: [u8]) -> Size? {
  // A stem that's found is in the table, with that set, and a stem that's in the table is found.
  claim if result is some(set) {
    any row in @rows { row.stem == stem and row.set == set }
  }

  claim every row in @rows {
    if row.stem == stem { result == row.set }
  }

  if @filter.may_have(hash.of(stem)) { @search(stem) } else { none }
}

// Returns true if some stem begins with these bytes.
pub fn Table.has_beginning(self, start: [u8]) -> Bool {
  var row = if @bookmark_for(start) is some(bookmark) { copy bookmark } else { Row {} }
  while row.stem.less(start) and row.next < @bytes.size { @step(edit row) }

  row.stem.starts_with(start)
}

// Returns the last bookmark that isn't after the stem.
fn Table.bookmark_for(self, stem: [u8]) -> read Row? {
  from self
  claim if result is some(bookmark) {
    @rows.has(bookmark) and not stem.less(bookmark.stem)
  } else {
    every row in @rows { stem.less(row.stem) }
  }

  prove every i in 0..@heads.size {
    (@heads[i] >= head_of(stem) or @bookmarks[i].stem.less(stem))
      and (@heads[i] <= head_of(stem) or stem.less(@bookmarks[i].stem))
  } by {
    heads_keep_order(@bookmarks[i].stem, stem)
  }

  head = head_of(stem)
  var after = @heads.partition_point(other => other <= head)
  if @heads.get(after - 1) == head {
    tied = @heads[..after].partition_point(other => other < head)
    after = tied + @bookmarks[tied..after].partition_point(bookmark => not stem.less(bookmark.stem))
  }

  @bookmarks.get(after - 1)
}

fn Table.search(self, stem: [u8]) -> Size? {
  claim if result is some(set) {
    any row in @rows { row.stem == stem and row.set == set }
  }

  claim if result is none {
    every row in @rows { row.stem != stem }
  }

  start = try @bookmark_for(stem)

  // The stems on the way are never rebuilt. It's enough to know how long the current one is, and
  // how many of its bytes match.
  var size = start.stem.size, matched = stem.common_prefix(start.stem).size
  var set = start.set, offset = start.next

  // The search stands at this row.
  spec var at = @rows.find(start) else 0
  while matched < stem.size {
    invariant size == @rows[at].stem.size and set == @rows[at].set and offset == @rows[at].next
    invariant falls_short(@rows[at].stem, stem, matched)

    proof less_past(@rows[at].stem, stem, matched)
    prove every i in 0..=at { @rows[i].stem.less(stem) }
    prove if at + 1 < @rows.size { leads_to(@bytes, @rows[at], @rows[at + 1]) }
    change = try read_change(@bytes, offset)
    spec (current, after) = (@rows[at].stem, @rows[at + 1].stem)
    kept = size - change.dropped
    prove 0 <= kept <= size and change.added.size > 0 and after == current[..kept] + change.added
    prove kept == size or current[kept] < change.added[0]
    if kept < matched {
      proof less_past(stem, after, kept)
      return none  // A byte that matched has grown, so we're past the stem.
    }

    if kept == matched {
      common = change.added.common_prefix(stem[matched..]).size
      matched += common
      proof less_past(stem, after, matched)
      if change.added.get(common) is some(theirs) {
        if theirs > (try stem.get(matched)) { return none }
      }
    }

    spec at += 1
    (size, set, offset) = (kept + change.added.size, change.set, change.next)
  }

  set
}

// `current` matches this many of the stem's bytes, and then it ends or has a smaller one.
spec fn falls_short(current: [u8], stem: [u8], matched: Int) -> Bool {
  0 <= matched <= min(current.size, stem.size)
    and current[..matched] == stem[..matched]
    and (matched == current.size or (matched < stem.size and current[matched] < stem[matched]))
}

proof fn heads_keep_order(a: [u8], b: [u8]) {
  require a.size <= 1 << 48, b.size <= 1 << 48
  claim if head_of(a) < head_of(b) { a.less(b) }

  (x, y) = (a.load_le64_padded(), b.load_le64_padded())
  prove if x.swap_bytes() < y.swap_bytes() {
    any k in 0..8 {
      u8.wrap(x >> (8 * k)) < u8.wrap(y >> (8 * k))
        and every j in 0..8 { j >= k or u8.wrap(x >> (8 * j)) == u8.wrap(y >> (8 * j)) }
    }
  } by bits

  prove every k in 0..8 {
    if (a.get(k) else 0) < (b.get(k) else 0)
        and every j in 0..k { (a.get(j) else 0) == (b.get(j) else 0) } {
      a.less(b)
    }
  } by {
    less_past(a, b, min(k, a.size))
  }
}
