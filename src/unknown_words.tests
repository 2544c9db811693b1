fn printed(text: Str) -> Text {
  var counts = Map<Text, Int>()
  for word in text.words() { counts.increment(word) }
  ranked(counts).join(" ")
}

test "the commonest word comes first, and ties go in the order of their bytes" {
  expect printed("b z 𝒳 a ｚ é z B ab é z") == "z é B a ab b ｚ 𝒳"
  expect printed("") == ""
}
