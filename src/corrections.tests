import ./packing
import ./samples { Language, Piece, spell }

fn suggested(list: Str, typed: Str, limit: Size = 10) -> Text {
  file = packing.pack(list.words().list().sorted())
  suggest(dictionary.open(file), [typed], limit).join(" ")
}

test "each kind of slip is undone, in a stem, in an ending or between them" {
  list = "talk talked talking talks walk walked walking walks"
  typed =
    each("awlking", "walikng", "walkign", "waking", "walkin", "wallking", "walkingg", "walkung")
  expect suggested(list, typed) == "walking"
  expect suggested(list, "wlakign") == ""
}

test "a slip is a character, and not a byte" {
  expect suggested("мир 𝒳", each("мри", "ми", "мирр", "мiр", "мир𝒳")) == "мир"
  expect suggested("cafe", "cafe𝒳") == "cafe"
}

test "the likeliest corrections come first, up to the limit" {
  list = "Ton bon not on tan to tno toe torn tonn"
  expect suggested(list, "ton") == "Ton tno tonn torn to on tan toe bon"
  expect suggested(list, "ton", limit: 2) == "Ton tno"
  expect suggested(list, "ton", limit: 0) == ""
}

test "a form that's only regular isn't offered" {
  list = "jump jumped jumping jumps sing singing sings talk talked talking talks"
  expect suggested(list, "singd") == "sing sings"
}

// The plain definition: what's left between the common beginning and the common end is one slip.
fn is_one_slip(a: Str, b: Str) -> Bool {
  (x, y) = (a.char_list(), b.char_list())
  start = x.common_prefix(y).size
  end = x[start..].common_suffix(y[start..]).size
  match (x[start..x.size - end], y[start..y.size - end]) {
    ([], [_]) | ([_], []) | ([_], [_]) => true
    ([p, q], [r, s]) => p == s and q == r
    else => false
  }
}

test "the corrections are just the listed words that are one slip away" (
  language: Language,
  pieces: List<Piece>,
) {
  words = language.words()
  file = packing.pack(words.map(word => word[..]))
  packed = dictionary.open(file)
  near_misses =
    words.last_items(3).flat_map(word => ["{word}s", "é{word}", word.replace("in", "ni")])
  for typed in near_misses + [spell(pieces.first_items(4))] {
    expect suggest(packed, [typed], words.size).sorted()
      == words.filter(word => is_one_slip(typed, word))
  }
}
