// Returns the unknown words with their columns, such as "teh@5".
fn unknown(line: Str, known: Str = "") -> Text {
  var found = List<Text>()
  each_unknown(
    line,
    word => known.words().has(word),
    (word, column) => found.push("{word}@{column}"),
  )
  found.join(" ")
}

test "unknown words come with the column where they start" {
  expect unknown("the cat, teh\tdog (teh)", known: "the cat dog") == "teh@10 teh@19"
  expect unknown("été «мир» 𝒳y z") == "été@1 мир@6 𝒳y@11 z@14"
  expect unknown(each("", "  ", "... --")) == ""
}

test "an apostrophe counts only inside a word" {
  expect unknown("don't 'go' it’s dogs' a''b") == "don't@1 go@8 it’s@12 dogs@17 a@23 b@26"
}

test "numbers aren't words, but a digit doesn't hide a slip" {
  expect unknown("12 3.5 1'000 he1lo mp3", known: "mp3") == "he1lo@14"
}

test "an accent stays with its letter, and isn't a word by itself" {
  expect unknown("e\u{301}te\u{301} ❤\u{fe0f} ❤\u{fe0f}you") == "e\u{301}te\u{301}@1 you@12"
}

test "a listed word may have punctuation in it or around it" {
  known = "e-mail etc. C++ 'tis a.m. well known"
  expect unknown("(e-mail), etc., C++; \"'tis a.m.\" well-known e-mail—well", known) == ""
  expect unknown("e-mial etc C+ tis well-knwon", known) == "e@1 mial@3 etc@8 C@12 tis@15 knwon@24"
}

table Token | text: Str | is_unknown: Bool {
  known     | "été"     | false
  number    | "42"      | false
  plain     | "teh"     | true
  wide      | "мир’s"   | true
}

table Gap | text: Str {
  space   | " "
  comma   | ", "
  hyphen  | "-"
  dash    | "—"
  quotes  | "'\u{a0}«"
}

test "every unknown word is found where it was put" (parts: List<(Token, Gap)>) {
  var line = "", expected = List<Text>()
  for (token, gap) in parts {
    if token.is_unknown { expected.push("{token.text}@{line.char_count() + 1}") }
    line.add("{token.text}{gap.text}")
  }

  expect unknown(line, known: "été") == expected.join(" ")
}

test "any text can be scanned, and each column points at its word" (line: Text) {
  chars = line.char_list()
  each_unknown(
    line,
    _ => false,
    (word, column) => { expect chars[column - 1..].starts_with(word.char_list()) },
  )
}
