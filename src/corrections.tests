import ./samples { Language, Piece, is_one_slip, spell, with_words }

fn suggested(list: Str, typed: Str, limit: Size = 10) -> Text {
  words = list.words().map(word => "{word}")
  with_words(words, accepted => suggest(accepted, [typed], limit).join(" "))
}

test "each kind of slip is undone, in a stem, in an ending or between them" {
  list = "talk talked talking talks walk walked walking walks"
  typed =
    each("awlking", "walikng", "walkign", "waking", "walkin", "wallking", "walkingg", "walkung")
  expect suggested(list, typed) == "walking"
  expect suggested(list, "wlakign") == ""
}

test "a slip is a character, and not a byte" {
  expect suggested("мир 𝒳", each("мри", "ми", "мирр", "мiр", "мир𝒳")) == "мир"
  expect suggested("cafe", "cafe𝒳") == "cafe"
}

test "the likeliest corrections come first, up to the limit" {
  list = "Ton bon not on tan to tno toe torn tonn"
  expect suggested(list, "ton") == "Ton tno tonn torn to on tan toe bon"
  expect suggested(list, "ton", limit: 2) == "Ton tno"
  expect suggested(list, "ton", limit: 0) == ""
}

test "the corrections of a long word come in the same order" {
  list = "Ton_ bon_ not_ on_ tan_ to_ tno_ toe_ torn_ tonn_".replace("_", "𝒳".repeat(300))
  expect suggested(list, "ton" + "𝒳".repeat(300)).replace("𝒳", "")
    == "Ton tno tonn torn to on tan toe bon"
  expect suggested(list, "tan" + "𝒳".repeat(each(299, 301))) == "tan" + "𝒳".repeat(300)
}

test "a form that's only regular isn't offered" {
  list = "jump jumped jumping jumps sing singing sings talk talked talking talks"
  expect suggested(list, "singd") == "sing sings"
}

test "the corrections are just the listed words that are one slip away" (
  language: Language,
  pieces: List<Piece>,
) {
  words = language.words()
  near_misses =
    words.last_items(3).flat_map(word => ["{word}s", "é{word}", word.replace("in", "ni")])
  with_words(words, accepted => {
    for typed in near_misses + [spell(pieces.first_items(4))] {
      expect suggest(accepted, [typed], words.size).sorted()
        == words.filter(word => is_one_slip(typed, word))
    }
  })
}

test "a long beginning changes neither the corrections nor their order" (
  language: Language,
  pieces: List<Piece>,
) {
  words = language.words()
  list = words.map(word => "_{word}").join(" ")
  near_misses =
    words.last_items(2).flat_map(word => ["{word}s", "é{word}", word.replace("in", "ni")])
  start = "_".repeat(1020)
  for typed in near_misses + [spell(pieces.first_items(4))] {
    expect suggested(list.replace("_", start), start + typed, words.size)
      == suggested(list, "_{typed}", words.size).replace("_", start)
  }
}
