// The dictionary file, and the words that it accepts.
//
//   5 bytes  the header, as header.stet describes
//   varint   the number of sets of endings, which are numbered from 1
//   sets     each is a varint count and that many endings in rising order, and each ending is a
//            varint size and that many bytes of UTF-8
//   table    the stems, as stem_table.stet describes
//   4 bytes  the CRC-32 of all that comes before, lowest byte first

import crc
import cursor
import leb128
import ./ending_index { EndingIndex }
import ./header { magic, version }
import ./layout { Endings, Layout }
import ./sizes
import ./stem_table
import ./utf8

const checksum_size = 4

pub table Unreadable | message: LogLine {
  not_a_dictionary   | "this isn't a packed dictionary"
  unknown_version    | "this dictionary was packed by another version"
  damaged            | "this dictionary is damaged"
}

pub spec fn file_size(contents: Layout) -> Int {
  sizes.of_file(
    contents.sets.last_items(max(contents.sets.size - 1, 0)),
    stem_table.stems_of(contents.entries),
    contents.entries.map(entry => Int(entry.set)),
  )
}

pub fn encode(contents: Layout) -> List<u8> {
  claim result.size == file_size(contents)

  var bytes = concat([magic, [version]])
  stored_sets = contents.sets[layout.whole_word + 1..]
  leb128.put(edit bytes, u64(stored_sets.size))
  for at, endings in stored_sets {
    invariant bytes.size
      == 5 + sizes.of_number(stored_sets.size) + stored_sets[..at].sum(set => sizes.of_set(set))

    write_set(endings, edit bytes)
  }

  stem_table.write(contents.entries, edit bytes)
  bytes.put_le32(crc.crc32(0, bytes))
  bytes
}

fn write_set(endings: Endings, edit out: List<u8>) {
  claim out.size == old out.size + sizes.of_set(endings)

  leb128.put(edit out, u64(endings.size))
  for ending in endings { cursor.put_length_prefixed(edit out, ending) }
}

// Returns the bytes that it takes to store a set.
pub fn set_size(endings: Endings) -> Size {
  claim result == sizes.of_set(endings)

  var bytes = List<u8>()
  write_set(endings, edit bytes)
  bytes.size
}

// The stems stay packed in the file's bytes, which a Dictionary borrows.
pub type Dictionary {
  pub readonly sets: List<Endings>,
  pub readonly alphabet: List<Char>,  // The characters of all the stems and endings.
  pub readonly longest_word: Int,     // No word has more bytes than this.
  stems: stem_table.Table,
  endings: EndingIndex,
}
  claim every row in @stems.rows { row.set < @sets.size }
  claim every set in @sets { is_rising(set) }
  claim every set in @sets {
    every ending in set { @endings.lets_through(ending) }
  }

spec fn is_rising(endings: [[u8]]) -> Bool {
  every j in 0..endings.size {
    every i in 0..j { endings[i].less(endings[j]) }
  }
}

// What the file means: each of its stems, followed by each ending of that stem's set.
pub spec fn Dictionary.stores(self, word: [u8]) -> Bool {
  any row in @stems.rows {
    any ending in @sets[row.set] { word == row.stem + ending }
  }
}

pub fn open(file: [u8]) -> Dictionary fails Unreadable {
  claim never panics

  // Whatever opens has the header, so it's never taken for a word list.
  claim if succeeds { header.begins(file) }

  // A file is refused unless it ends with the checksum of all its other bytes.
  claim if succeeds {
    file.size >= 4 and file.load_le32(file.size - 4) == crc.crc32(0, file[..file.size - 4])
  }

  var reader = cursor.new(checked_body(file))
  sets = read_sets(edit reader) catch cursor.Error(_) { fail Unreadable.damaged }

  var alphabet = Set<Char>()
  for set in sets {
    for ending in set { add_chars(ending, edit alphabet) }
  }

  var longest_stem: Size = 0
  stems = stem_table.open(reader.rest, sets.size, (stem, kept) => {
    // The characters before the last kept one have been seen in an earlier stem.
    add_chars(stem[utf8.char_start(stem, max(kept - 1, 0))..], edit alphabet)
    longest_stem = max(longest_stem, stem.size)
  }) catch stem_table.Malformed(_) {
    fail Unreadable.damaged
  }

  endings = EndingIndex(sets, stored_size: reader.position())
  longest_word = longest_stem + endings.longest
  Dictionary { sets, alphabet: alphabet.keys(), longest_word, stems, endings }
}

fn add_chars(bytes: [u8], edit alphabet: Set<Char>) {
  text = bytes.utf8() else fail Unreadable.damaged
  for c in text.chars { alphabet.add(c) }
}

// Returns what's between the header and the checksum. `header.begins` says why it isn't used here.
fn checked_body(file: [u8]) -> [u8] fails Unreadable {
  if not file.starts_with(magic) { fail :not_a_dictionary }
  end = file.size - checksum_size
  body = file.slice(header.size, end) else fail :damaged
  if file[magic.size] != version { fail :unknown_version }
  if file.load_le32(end) != crc.crc32(0, file[..end]) { fail :damaged }
  body
}

fn read_sets(edit reader: cursor.Cursor) -> List<Endings> {
  claim if succeeds {
    every set in result { is_rising(set) }
  }

  var sets = layout.built_in_sets()
  for _ in 0..reader.varint_size() {
    var endings = List<[u8]>()
    for _ in 0..reader.varint_size() {
      invariant is_rising(endings)

      ending = reader.length_prefixed()
      if endings.last() is some(previous) and not previous.less(ending) { fail Unreadable.damaged }
      endings.push(ending)
    }

    sets.push(endings)
  }

  sets
}

// Returns true if the word is some stem followed by an ending from that stem's own set.
pub fn Dictionary.accepts(self, word: [u8]) -> Bool {
  claim result == @stores(word)
  claim never panics
  claim terminates

  // A stored word is found at the end of its own stem, which no filter rules out.
  prove every row in @stems.rows {
    every ending in @sets[row.set] {
      if word == row.stem + ending {
        word[..row.stem.size] == row.stem
          and word[row.stem.size..] == ending
          and @stems.find(word[..row.stem.size]) == row.set
          and @endings.lets_through(word[row.stem.size..])
          and has_ending(@sets[row.set], word[row.stem.size..])
      }
    }
  }

  // A word that's found at any split is stored.
  prove every split in 0..=word.size {
    if @stems.find(word[..split]) is some(set) and has_ending(@sets[set], word[split..]) {
      @stores(word)
    }
  } by {
    prove word == word[..split] + word[split..]
  }

  @endings.any_split(word, split => {
    @stems.find(word[..split]) is some(set) and has_ending(@sets[set], word[split..])
  })
}

// Returns true only if the dictionary accepts these distinct words and no others.
//
// If it accepts each of n words, and has only n pairs of a stem and an ending, then it has none
// left for any other word.
pub fn Dictionary.holds_exactly(self, words: [Str]) -> Bool {
  proved require words.all_distinct(word => word.bytes)
  claim if result {
    every text: [u8] {
      @accepts(text) == any word in words { word.bytes == text }
    }
  }

  set_sizes: List<Size> = @sets.map(set => set.size)
  is_exact = @stems.total(set_sizes) == words.size and words.all(word => @accepts(word))
  spec stored = spelled_out(@stems.rows, @sets)
  prove every text: [u8] { @stores(text) == stored.has(text) }
  proof count_of_pairs(@stems.rows, @sets, set_sizes)
  prove if is_exact {
    every text in stored {
      any word in words { word.bytes == text }
    }
  } by {
    pigeonhole(words, word => word.bytes, stored)
  }

  is_exact
}

// The word of each pair of a stem and an ending.
spec fn spelled_out(rows: [stem_table.Row], sets: [Endings]) -> List<[u8]> {
  rows.flat_map(row => (sets.get(row.set) else []).map(ending => row.stem + ending))
}

proof fn count_of_pairs(rows: [stem_table.Row], sets: [Endings], counts: [Size]) {
  require counts.size == sets.size, every i in 0..sets.size { counts[i] == sets[i].size }
  claim spelled_out(rows, sets).size == rows.sum(row => counts.get(row.set) else 0)

  if rows.last() is some(last) {
    before = rows[..rows.size - 1]
    count_of_pairs(before, sets, counts)
  }
}

fn has_ending(endings: Endings, ending: [u8]) -> Bool {
  claim if is_rising(endings) { result == endings.has(ending) }

  at = endings.partition_point(other => other.less(ending))
  at < endings.size and endings[at] == ending
}

// Returns true if some word begins with these bytes.
pub fn Dictionary.has_beginning(self, start: [u8]) -> Bool {
  for split in max(start.size - @endings.longest, 1)..start.size {
    set = @stems.find(start[..split]) else continue
    (endings, rest) = (@sets[set][..], start[split..])
    at = endings.partition_point(ending => ending.less(rest))
    if at < endings.size and endings[at].starts_with(rest) { return true }
  }

  @stems.has_beginning(start)
}

pub fn Dictionary.each_stem<E>(self, visit: fn(stem_table.Entry) fails E) fails E {
  @stems.each_entry(visit)
}

// Spells out every word, in the order of the stems.
pub fn Dictionary.words(self) -> List<Text> {
  claim every word in result { not word.is_empty() and @stores(word) }
  claim every text: [u8] {
    if @stores(text) {
      any word in result { word.bytes == text }
    }
  }

  @stems.unpack().flat_map(row => @sets[row.set].map(ending => joined(row.stem, ending)))
}

fn joined(stem: [u8], ending: [u8]) -> Text {
  claim result.bytes == stem + ending

  concat([stem, ending]).into_text() else panic("the text was checked when the file was opened")
}

// Calls `visit` with each word that has from `least` to `most` bytes, and spells out no others.
pub fn Dictionary.each_word_of_size(self, least: Int, most: Int, visit: fn(Str)) {
  @each_stem(entry => {
    if entry.stem.size + @endings.longest < least { return }
    for ending in @sets[entry.set] {
      if least <= entry.stem.size + ending.size <= most { visit(joined(entry.stem, ending)) }
    }
  })
}
