// A quick hash for stems and endings. It only ever gives hints, so a collision may cost time or
// compression, but never changes which words are accepted.

// Looks only at the size and the first and last eight bytes, so it takes the same time for any
// word.
pub inline fn of(bytes: [u8]) -> u64 {
  head = bytes.load_le64_padded()
  tail = if bytes.size > 8 { bytes.load_le64(bytes.size - 8) } else { 0 }
  combine(head, tail +% u64(bytes.size))
}

pub inline fn combine(first: u64, second: u64) -> u64 {
  a = first ^ 0x9e37_79b9_7f4a_7c15
  b = second ^ 0xd6e8_feb8_6659_fd93
  (a *% b) ^ a.mul_high(b)
}
