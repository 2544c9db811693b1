import ./samples { Language, words_of }

// Returns each entry as its stem and its endings, such as "walk:,s".
fn learned(list: Str) -> List<Text> {
  contents = learn(list.words().list().sorted())
  contents.entries.map(entry => {
    endings = contents.sets[entry.set].map(ending => ending.utf8_lossy())
    "{entry.stem.utf8_lossy()}:{endings.join(",")}"
  })
}

fn forms(stems: Str, endings: Str) -> Text {
  stems.words()
    .list()
    .flat_map(stem => endings.split(',').map(ending => "{stem}{ending} "))
    .join("")
}

test "stems with the same endings share a set, and other words stay whole" {
  expect learned(forms("talk walk", ",ed,ing,s") + "went")
    == ["talk:,ed,ing,s", "walk:,ed,ing,s", "went:"]
}

test "a stem needn't be a word, and may be in any script" {
  expect learned(forms("книг рук", "а,и,у")) == ["книг:а,и,у", "рук:а,и,у"]
}

test "a stray word doesn't keep a stem out of its set" {
  expect learned(forms("jump talk walk", ",ed,ing,s") + "walkway").has("walk:,ed,ing,s")
}

test "endings that only one stem has aren't a set" {
  expect learned("walk walked walking walks") == ["walk:", "walked:", "walking:", "walks:"]
}

test "a stem that fits two sets is stored once" {
  // "z" can take its common endings in a late round, and then its rare ones in the next sweep.
  list = forms("b c d f g h j k l z", "ation,ing") + forms("y z", "ox,um") + forms("w x", "ox,um")
  stems = learned(list).map(entry => copy entry.cut(':').0)
  expect Set.of(stems).size == stems.size
}

test "each word comes from one entry, and no stem can appear twice" (language: Language) {
  words = language.words()
  contents = learn(words.map(word => word[..]))
  expect words_of(contents) == words
  for i, entry in contents.entries {
    if i > 0 { expect contents.entries[i - 1].stem < entry.stem }
    expect contents.sets[entry.set].has("") == words.has(entry.stem.utf8_lossy())
  }
}
