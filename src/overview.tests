import ./packing

test "the set with the most stems comes first, with a few of them" {
  list = "bat bats cat cats cities city hat hats ponies pony rat rats"
  file = packing.pack(list.words().list())
  expect describe_sets(dictionary.open(file))
    == "1: - -s (4 stems: bat, cat, hat, ...)\n2: -ies -y (2 stems: cit, pon)\n"
}
