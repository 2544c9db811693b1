test "the final check notices a missing word, an extra word and a wrong word" {
  file = pack(["a", "b"])
  expect holds_exactly(file, ["a", "b"])
  expect not holds_exactly(file, ["a", "b", "c"])
  expect not holds_exactly(file, ["a"])
  expect not holds_exactly(file, ["a", "c"])
  expect not holds_exactly("a\nb\n", ["a", "b"])
}
