// The packed table of stems, each with the number of its set of endings.
//
// The stems are in the order of their bytes, and each is written as a change to the one before:
//
//   1 byte   two counts: in the high half, the bytes to drop from the end of the previous stem,
//            which are as few as possible, and in the low half, the bytes to add
//   varints  for each of those halves that holds 15, the rest of its count
//   bytes    the bytes to add
//   varint   the number of the set
//
// No stem is ever repeated in full, so an entry's size depends only on the entry before it. The
// starting points that a search needs are collected when the table is opened.

import leb128
import ./filter { Filter }
import ./hash

// The value of a half byte whose count goes on in a varint.
const long_count = 15

// A search scans about this many bytes of the table.
const bookmark_spacing = 32

// About the least that an entry takes on average, which is enough to size the filter.
const typical_entry_size = 4

pub data Entry { stem: [u8], set: Size }

pub data Malformed {}

// The entries have to be in strictly rising order, and no stem may be empty.
pub fn write(entries: [Entry], edit out: List<u8>) {
  var previous: [u8] = []
  for entry in entries {
    kept = previous.common_prefix(entry.stem).size
    dropped = previous.size - kept
    added = entry.stem[kept..]
    out.push(u8(min(dropped, long_count) * 16 + min(added.size, long_count)))
    if dropped >= long_count { leb128.put(edit out, u64(dropped - long_count)) }
    if added.size >= long_count { leb128.put(edit out, u64(added.size - long_count)) }
    out.extend(added)
    leb128.put(edit out, u64(entry.set))
    previous = entry.stem
  }
}

// Returns the bytes that it takes to store these entries as a table.
pub fn size_of(entries: [Entry]) -> Size {
  var bytes = List<u8>()
  write(entries, edit bytes)
  bytes.size
}

// An entry as it's stored. `next` is the offset of the one after it.
data Change { dropped: Size, added: [u8], set: Size, next: Size }

inline fn read_number(bytes: [u8], edit at: Int) -> Size? {
  Size.of(try leb128.read(bytes, edit at))
}

inline fn read_count(half: u8, bytes: [u8], edit at: Int) -> Size? {
  if half < long_count { return Int(half) }
  Size.of(long_count + try read_number(bytes, edit at))
}

inline fn read_change(bytes: [u8], offset: Size) -> Change? {
  counts = try bytes.get(offset)
  var at = offset + 1
  dropped = try read_count(counts >> 4, bytes, edit at)
  added_size = try read_count(counts & 15, bytes, edit at)
  added = try bytes.slice(at, at + added_size)
  at += added_size
  set = try read_number(bytes, edit at)
  Change { dropped, added, set, next: at }
}

// An entry with its whole stem, and the offset of the next one. The default comes before the first.
pub data Row { stem: List<u8> = [], set: Size = 0, next: Size = 0 }

// Moves to the next row, and returns the number of bytes that its stem shares with this one. Fails
// at an entry that `write` couldn't have meant.
inline fn Row.advance(edit self, bytes: [u8]) -> Size fails Malformed {
  change = read_change(bytes, @next) else fail Malformed {}
  kept = Size.of(@stem.size - change.dropped) else fail Malformed {}
  first_added = change.added.first() else fail Malformed {}
  if kept < @stem.size and first_added <= @stem[kept] { fail Malformed {} }
  @stem.truncate(kept)
  @stem.extend(change.added)
  (@set, @next) = (change.set, change.next)
  kept
}

pub type Table {
  bytes: [u8],
  bookmarks: List<Row>,  // A few rows are kept in memory, so that a search can start from them.
  heads: List<u64>,      // Each bookmark's `head_of`, side by side for the cache's sake.
  filter: Filter,        // Spares most of the searches that would find nothing.
}

// Returns a stem's first eight bytes as a number, which never sorts against the stems' order.
inline fn head_of(stem: [u8]) -> u64 { stem.load_le64_padded().swap_bytes() }

// Checks the table, whose sets have to be numbered below `set_count`. Calls `visit` with each stem,
// and the number of bytes that it shares with the one before.
pub fn open<E>(bytes: [u8], set_count: Size, visit: fn([u8], Size) fails E) -> Table
    fails E | Malformed {
  var bookmarks = List<Row>(), filter = Filter(bytes.size / typical_entry_size)
  var row = Row {}
  while row.next < bytes.size {
    kept = row.advance(bytes)
    if row.set >= set_count { fail Malformed {} }

    // Long stems get fewer bookmarks, so that their copies never outgrow the table.
    spacing = max(bookmark_spacing, row.stem.size)
    is_due = if bookmarks.last() is some(last) { row.next - last.next >= spacing } else { true }
    if is_due { bookmarks.push(row) }
    filter.add(hash.of(row.stem))
    visit(row.stem, kept)
  }

  Table { bytes, heads: bookmarks.map(bookmark => head_of(bookmark.stem)), bookmarks, filter }
}

pub fn Table.each_entry<E>(self, visit: fn(Entry) fails E) fails E {
  var row = Row {}
  while row.next < @bytes.size {
    _ = row.advance(@bytes) catch _ { panic("the table was checked when it was opened") }
    visit(Entry { stem: row.stem, set: row.set })
  }
}

// Returns the number of the stem's set, or none if the table doesn't have the stem.
pub inline fn Table.find(self, stem: [u8]) -> Size? {
  if @filter.may_have(hash.of(stem)) { @search(stem) } else { none }
}

// Returns the last bookmark that isn't after the stem.
fn Table.bookmark_for(self, stem: [u8]) -> read Row? {
  from self

  head = head_of(stem)
  var after = @heads.partition_point(other => other <= head)
  if @heads.get(after - 1) == head {
    tied = @heads[..after].partition_point(other => other < head)
    after = tied + @bookmarks[tied..after].partition_point(bookmark => not stem.less(bookmark.stem))
  }

  @bookmarks.get(after - 1)
}

fn Table.search(self, stem: [u8]) -> Size? {
  start = try @bookmark_for(stem)

  // The stems on the way are never rebuilt. It's enough to know how long the current one is, and
  // how many of its bytes match.
  var size = start.stem.size, matched = stem.common_prefix(start.stem).size
  var set = start.set, offset = start.next
  while matched < stem.size {
    change = try read_change(@bytes, offset)
    kept = size - change.dropped
    if kept < matched { return none }  // A byte that matched has grown, so we're past the stem.
    if kept == matched {
      common = change.added.common_prefix(stem[matched..]).size
      matched += common
      if change.added.get(common) is some(theirs) {
        if theirs > (try stem.get(matched)) { return none }
      }
    }

    (size, set, offset) = (kept + change.added.size, change.set, change.next)
  }

  set
}
