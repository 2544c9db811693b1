import ./samples { picked }

fn printed(text: Str, is_prose: Bool = false) -> Text {
  var counts = Map<Text, Int>()
  for word in text.words() { counts.increment(word) }
  ranked(counts, is_prose).join(" ")
}

test "the commonest word comes first, and ties go in the order of their bytes" {
  expect printed("b z 𝒳 a ｚ é z B ab é z") == "z é B a ab b ｚ 𝒳"
  expect printed("") == ""
}

test "with --prose, a word that may stand for a printed one is left out, with its count" {
  expect printed("Stet STET stet") == "STET Stet stet"
  expect printed("Stet STET stet", is_prose: true) == "stet"
  expect printed("Stet", is_prose: true) == "Stet"
  expect printed("ADA Ada ADA ADA zoo zoo", is_prose: true) == "zoo Ada"
  expect printed("It’s it's co\u{ad}op coop McX MCX", is_prose: true) == "MCX McX coop it's"
}

test "a word that only stands for one that's left out is printed" {
  expect printed("AΣ Aσ", is_prose: true) == "Aσ"
  expect printed("AΣ Aσ aσ", is_prose: true) == "AΣ aσ"
}

const glyphs = "aAΣσς'’\u{ad}"

test "a word is printed just if it stands for no other that's printed" (
  spellings: List<List<u8>>,
  picks: List<u8>,
) {
  // Some of each word's readings are found too, and some of theirs.
  var words =
    spellings.filter(keys => not keys.is_empty()).map(keys => picked(glyphs, keys.first_items(3)))
  for pick in picks {
    readings = prose.readings(words.last() else return)
    words.push(readings[Int(pick) % readings.size])
  }

  shown = printed(words.join(" "), is_prose: true).words().map(word => "{word}")
  expect shown.all(word => words.has(word))
  for word in words.filter(word => word != "") {
    stands_for_other = prose.readings(word).any(other => other != word and shown.has(other))
    expect shown.count(other => other == word) == if stands_for_other { 0 } else { 1 }
  }
}

test "a word's other readings have less to forgive, whatever character is in it" {
  for code in 0..0x1f000 {
    c = Char.of(u32(code)) else continue
    for word in ["{c}", "{c}A", "A{c}"] {
      expect prose.readings(word).all(other => {
        other == word or prose.count_forgivable(other) < prose.count_forgivable(word)
      })
    }
  }
}
