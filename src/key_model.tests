// A slow model of which words are reported, and which corrections they get. It's for words typed on
// seven keys, whose capitals are in a table, so it shares no code with the program and would notice
// a mistake in prose.stet or capitals.stet. But it knows no other letters, and no order of
// corrections. ranking_model.tests covers those.

// `plain` is what a key becomes without its capital or its curl.
pub table Key | typed: Char | plain: Char | is_small: Bool | is_capital: Bool {
  a           | 'a'         | 'a'         | true           | false
  big_a       | 'A'         | 'a'         | false          | true
  e           | 'é'         | 'é'         | true           | false
  big_e       | 'É'         | 'é'         | false          | true
  straight    | '\''        | '\''        | false          | false
  curly       | '’'         | '\''        | false          | false
  soft        | '\u{ad}'    | '\u{ad}'    | false          | false
}

pub type Word = List<Key> where 1 <= it.size <= 4
pub type Words = List<Word> where it.size <= 40

pub fn typed_text(word: [Key]) -> Text { word.map(key => "{key.typed}").join("") }
pub fn plain_text(word: [Key]) -> Text { word.map(key => "{key.plain}").join("") }

// With --prose, a word may lose all of its invisible marks.
pub fn markings(word: [Key], is_prose: Bool) -> List<List<Key>> {
  if is_prose { [copy word, word.filter(key => key != :soft)] } else { [copy word] }
}

// Returns the entries that a word may stand for. It may lose its first capital, and its other
// capitals if it starts with one and has no small letter, and all of its curls.
fn meanings(word: [Key], is_prose: Bool) -> List<Text> {
  if not is_prose or word.is_empty() { return [typed_text(word)] }
  is_heading = word[0].is_capital and not word.any(key => key.is_small)
  var found = List<Text>()
  for choice in 0..8 {
    (first, others, curls) = (choice & 1 != 0, choice & 2 != 0 and is_heading, choice & 4 != 0)
    var entry = ""
    for i, key in word {
      is_plain = if key == :curly { curls } else if i == 0 { first } else { others }
      entry.push_char(if is_plain { key.plain } else { key.typed })
    }

    found.push(entry)
  }

  found
}

fn Key.capital(self) -> Key {
  Key.all.first_where(key => key.is_capital and key.plain == @plain) else self
}

// Returns an entry in the capitals that suit a word.
fn suited(word: [Key], entry: [Key]) -> List<Key> {
  visible = word.filter(key => key != :soft)
  if visible.is_empty() or not visible[0].is_capital { return entry }
  if visible.count(key => key.is_capital) > 1 and not visible.any(key => key.is_small) {
    return entry.map(key => key.capital())
  }

  if entry.any(key => key.is_capital) { return entry }
  at = entry.find_where(key => key.is_small) else return entry
  entry[..at] + [entry[at].capital()] + entry[at + 1..]
}

pub fn all_meanings(word: [Key], is_prose: Bool) -> List<Text> {
  markings(word, is_prose).flat_map(keys => meanings(keys, is_prose))
}

// Returns an entry as it's offered for a word. It has to pass as it's written.
pub fn shown(listed: [Text], word: [Key], entry: [Key], is_prose: Bool) -> Text {
  styled = suited(word, entry)
  passes = is_prose and all_meanings(styled, true).any(meant => listed.has(meant))
  typed_text(if passes { styled } else { entry })
}

// Returns what a word may be one slip from, to get this entry. If it begins with a capital, a name
// counts with a small first letter too. If it's all in capitals, so does the entry as it's shown.
pub fn targets(listed: [Text], word: [Key], entry: [Key], is_prose: Bool) -> List<Text> {
  var found: List<Text> = [typed_text(entry)]
  starts_big = word.first_where(key => key != :soft)?.is_capital else false
  if is_prose and starts_big and entry[0].is_capital and not entry[1..].any(key => key.is_capital) {
    found.push(plain_text(entry[..1]) + typed_text(entry[1..]))
  }

  if starts_big and word.count(key => key.is_capital) > 1 and not word.any(key => key.is_small) {
    found.push(shown(listed, word, entry, is_prose))
  }

  found
}
