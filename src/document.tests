// Returns the unknown words with their columns, such as "teh@5".
fn unknown(line: Str, known: Str = "") -> Text {
  var found = List<Text>()
  each_unknown(
    line,
    word => known.words().has(word),
    (word, column) => found.push("{word}@{column}"),
  )
  found.join(" ")
}

test "unknown words come with the column where they start" {
  expect unknown("the cat, teh\tdog (teh)", known: "the cat dog") == "teh@10 teh@19"
  expect unknown("été «мир» 𝒳y z") == "été@1 мир@6 𝒳y@11 z@14"
  expect unknown(each("", "  ", "... --")) == ""
}

test "an apostrophe counts only inside a word" {
  expect unknown("don't 'go' it’s dogs' a''b") == "don't@1 go@8 it’s@12 dogs@17 a@23 b@26"
}

test "numbers aren't words, but a digit doesn't hide a slip" {
  expect unknown("12 3.5 1'000 he1lo mp3", known: "mp3") == "he1lo@14"
}

test "an accent stays with its letter, and isn't a word by itself" {
  expect unknown("e\u{301}te\u{301} ❤\u{fe0f} ❤\u{fe0f}you") == "e\u{301}te\u{301}@1 you@12"
}

test "a letter of any kind makes a word, in any script" {
  letter = each("a", "Ж", "ǅ", "ー", "한", "א")
  expect unknown("({letter}) 1{letter}{letter}") == "{letter}@2 1{letter}{letter}@5"
}

test "every kind of accent, joiner and digit stays inside its word" {
  inner = each("\u{301}", "\u{93e}", "\u{20dd}", "\u{200c}", "\u{200d}", "’", "٣")
  expect unknown("क{inner}म x") == "क{inner}म@1 x@5"
}

test "every kind of blank and long dash ends a run" {
  blank = each(" ", "\t", "\r", "\u{a0}", "\u{3000}", "\u{2028}", "\u{2029}", "–", "—")
  expect unknown("teh{blank}e-mail{blank}teh", known: "e-mail") == "teh@1 teh@12"
}

test "a listed word may have punctuation in it or around it" {
  known = "e-mail etc. C++ 'tis a.m. well known"
  expect unknown("(e-mail), etc., C++; \"'tis a.m.\" well-known e-mail—well", known) == ""
  expect unknown("e-mial etc C+ tis well-knwon", known) == "e@1 mial@3 etc@8 C@12 tis@15 knwon@24"
}

test "a listed word may have a long dash in it" {
  expect unknown("a (Bose–Einstein) gas", known: "a Bose–Einstein gas") == ""
  expect unknown("Bose–Einstien", known: "Bose–Einstein") == "Bose@1 Einstien@6"
}

test "a listed word passes by itself, whatever is in it apart from spaces" {
  for code in 0..0x11000 {
    c = Char.of(u32(code)) else continue
    if c.is_space() { continue }
    for listed in ["a{c}b", "{c}a", "a{c}", "a{c}{c}b-c"] {
      expect unknown("teh ({listed}), teh", known: listed) == "teh@1 teh@{listed.char_count() + 9}"
    }
  }
}

test "a listed word may have two marks at each end, and no more" {
  mark = each("+", "'", "«", "🙂")
  (before, after) = (each(0..=3), each(0..=3))
  listed = "{mark.repeat(before)}C{mark.repeat(after)}"
  for typed_before in 0..=4 {
    for typed_after in 0..=4 {
      line = "{mark.repeat(typed_before)}C{mark.repeat(typed_after)}"
      passes = before <= min(typed_before, 2) and after <= min(typed_after, 2)
      expect unknown(line, known: listed) == if passes { "" } else { "C@{typed_before + 1}" }
    }
  }
}

test "a listed word with punctuation doesn't cover for another word in its run" {
  known = "e-mail etc. well"
  expect unknown("e-mail/teh teh/e-mail", known) == "e@1 mail@3 teh@8 teh@12 e@16 mail@18"
  expect unknown("well-etc. etc.42 e-mail", known) == "etc@6 etc@11"
}

// `unlisted` has the token's words that the list doesn't have by themselves.
table Token       | text: Str | is_listed: Bool | unlisted: Str {
  known           | "été"     | true            | ""
  number          | "42"      | false           | ""
  plain           | "teh"     | false           | "teh"
  wide            | "мир’s"   | false           | "мир’s"
  inner_mark      | "x-ray"   | true            | "x ray"
  known_part      | "été·là"  | true            | "là"
  number_part     | "3-D"     | true            | "D"
  marks_after     | "C++"     | true            | "C"
  marks_around    | "¡¿qué?!" | true            | "qué"
  too_many_after  | "so………"   | true            | "so"
  too_many_before | "………and"  | true            | "and"
  misspelled      | "x-rya"   | false           | "x rya"
}

table Gap | text: Str  | has_blank: Bool {
  space   | " "        | true
  comma   | ", "       | true
  hyphen  | "-"        | false
  dash    | "—"        | true
  quotes  | "'\u{a0}«" | true
  parens  | ")))\t(((" | true
}

test "every unknown word is found where it was put" (parts: List<(Token, Gap)>) {
  var line = "", expected = List<Text>()
  for i, (token, gap) in parts {
    is_alone = (i == 0 or parts[i - 1].1.has_blank) and (gap.has_blank or i == parts.size - 1)
    has_few_marks = token is not :too_many_after | :too_many_before
    if not (token.is_listed and is_alone and has_few_marks) {
      for word in token.unlisted.words() {
        before = line + token.text.cut_text(word).0
        expected.push("{word}@{before.char_count() + 1}")
      }
    }

    line.add("{token.text}{gap.text}")
  }

  known = Token.all.filter(token => token.is_listed).map(token => token.text).join(" ")
  expect unknown(line, known) == expected.join(" ")
}

test "any text can be scanned, and each column points at its word" (line: Text) {
  chars = line.char_list()
  each_unknown(
    line,
    _ => false,
    (word, column) => { expect chars[column - 1..].starts_with(word.char_list()) },
  )
}
