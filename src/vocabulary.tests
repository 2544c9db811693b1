import ./packing

test "words are added and removed exactly, and removing wins" {
  file = packing.pack(["Polish", "polish", "talk", "talked", "talks", "walk", "walked", "walks"])
  packed = dictionary.open(file)
  accepted = Vocabulary(packed, Changes {
    added: Set.of(["stalk", "walk", "both", "talked"]),
    removed: Set.of(["talked", "polish", "both", "absent"]),
  })

  expect accepted.accepts(each("stalk", "walk", "talk", "talks", "walked", "Polish"))
  expect not accepted.accepts(each("stalks", "Stalk", "talked", "polish", "both", "absent", ""))
}
