// How many bytes each part of a dictionary file takes, for the claims on what a set saves.

import leb128

pub spec fn of_number(number: Int) -> Int { leb128.encoding(max(number, 0)).size }

pub spec fn of_set(endings: [[u8]]) -> Int {
  of_number(endings.size) + endings.sum(ending => of_number(ending.size) + ending.size)
}

// The number of bytes that two stems start with alike.
pub spec fn shared_size(a: [u8], b: [u8]) -> Int {
  claim 0 <= result <= min(a.size, b.size) and a[..result] == b[..result]
  claim result == min(a.size, b.size) or a[result] != b[result]

  if a.is_empty() or b.is_empty() or a[0] != b[0] { 0 } else { 1 + shared_size(a[1..], b[1..]) }
}

// What a count takes beyond its half byte.
pub spec fn of_count(count: Int) -> Int {
  if count < 15 { 0 } else { of_number(count - 15) }
}

pub spec fn of_stem(previous: [u8], stem: [u8]) -> Int {
  opaque

  kept = shared_size(previous, stem)
  1 + of_count(previous.size - kept) + of_count(stem.size - kept) + stem.size - kept
}

pub spec fn of_stems(stems: [[u8]]) -> Int {
  last = stems.last() else return 0
  before = stems[..stems.size - 1]
  of_stems(before) + of_stem(before.last() else [], last)
}

// A file's header and checksum take 9 bytes. `numbers` has the number of each stem's set.
pub spec fn of_file(stored_sets: [List<[u8]>], stems: [[u8]], numbers: [Int]) -> Int {
  9
    + of_number(stored_sets.size)
    + stored_sets.sum(endings => of_set(endings))
    + of_stems(stems)
    + numbers.sum(number => of_number(number))
}
