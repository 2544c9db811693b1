// What a typing slip is, for the claims on corrections.

// One character is left out, added or changed, or two neighbors are swapped.
pub spec fn differ_by_slip(typed: [u8], meant: [u8]) -> Bool {
  opaque

  (a, b) = (utf8_chars(typed), utf8_chars(meant))
  any at in 0..=min(a.size, b.size) { a[..at] == b[..at] and starts_with_slip(a[at..], b[at..]) }
}

// The two differ by a slip at their very start, and are alike after it.
spec fn starts_with_slip(typed: [Int], meant: [Int]) -> Bool {
  match (typed, meant) {
    ([], []) => false
    ([], _) => meant.size == 1
    (_, []) => typed.size == 1
    else => typed == meant[1..]
      or typed[1..] == meant
      or (typed[0] != meant[0] and typed[1..] == meant[1..])
      or (typed.size >= 2 and typed[0] != typed[1] and meant == [typed[1], typed[0]] + typed[2..])
  }
}
