// What may be taken off a line of a word list, for the claims on reading one. It shares nothing
// with the code that does that, so that one slip can't change both.

// Unicode's White_Space characters, and the byte order mark.
pub spec fn may_be_taken_off(code: Int) -> Bool {
  code is 0x9..=0xd | 0x20 | 0x85 | 0xa0 | 0x1680 | 0x2000..=0x200a | 0x2028 | 0x2029 | 0x202f
    | 0x205f | 0x3000 | 0xfeff
}

// The characters that are left when all of those are taken off both ends.
pub spec fn trimmed(chars: [Int]) -> [Int] {
  if chars.size == 0 { return [] }
  if may_be_taken_off(chars[0]) { return trimmed(chars[1..]) }
  if may_be_taken_off(chars[chars.size - 1]) { return trimmed(chars[..chars.size - 1]) }
  chars
}
