import ./hash

test "a key that was added is never ruled out, however full the filter is" (
  keys: List<u64>,
  size: u8,
) {
  var filter = Filter(size)
  for key in keys { filter.add(key) }
  expect keys.all(key => filter.may_have(key))
}

test "most other keys are ruled out" {
  var filter = Filter(1000)
  for n in 0..1000 { filter.add(hash.of("stem{n}")) }
  expect List.filled_by(10_000, n => hash.of("other{n}")).count(key => filter.may_have(key)) < 300
}
