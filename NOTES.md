# Notes

## Open questions
- **Should a listed word that begins or ends with an invisible mark still pass?** A document's word has
  no marks at its ends, so it could never match such an entry, which would break rule 1. We kept the
  rule: that word passes where it's written with just the marks that it's listed with.

## Rules that must always hold
1. Every word of my list is accepted.
2. No other word is accepted, however regular it looks.
3. A set of endings is kept only if the file would be larger without it.
4. Every correction that I'm offered is an accepted word, one typing slip from what I wrote (with
   `--prose`, apart from capitals, curly apostrophes and invisible marks).
5. Every unknown word in my document is reported, at the line and column where it starts.
6. A damaged dictionary is refused, and a failed `pack` never costs me my list or my old dictionary.
7. A `pack` that's given no words leaves every file as it was.
8. With `--prose` and a list that has no invisible marks, putting some between the letters of a
   document's words never changes which words are reported, or their corrections.
9. Every word of my list is packed whole, less only the spaces and byte order marks around it.

## Other rules
- A list may be in any order. Blank lines and repeats are ignored, and a line that isn't UTF-8 stops
  the `pack`.
- In a list, and with `--lines`, spaces of any kind and byte order marks around a word are ignored.
- `pack` replaces only a dictionary, which may be damaged after its first five bytes, or an empty
  file. So it can't overwrite its own list, even one that came through a pipe.
- An empty dictionary, which an earlier version could pack, still opens.
- `pack` prints its summary to standard error, so that `-o /dev/stdout` gives just the dictionary.
- Words are compared by their characters, with no normalization, so "é" isn't "e" and an accent.
- Sets are chosen greedily, so the file may not be the smallest possible.
- A set has at least two endings and two stems. An ending is at most 32 bytes, and a word may be any
  length.
- In a document, a word is a run of letters and digits, which may have accents and apostrophes inside
  it. One with no letter is skipped. The parts of "well-known" are checked separately.
- A listed word with punctuation, such as "e-mail", "etc." or "C++", passes if it's the only word
  between two blanks or long dashes, and has at most two punctuation marks at each end. One with a long
  dash in it has to be the only word between two blanks, and one with a space in it can only be
  matched with `--lines`.
- A word includes the invisible marks inside it, and none at its ends. They don't count among those two
  punctuation marks. With `--lines`, all of a line's invisible marks are in its word.
- A list keeps its invisible marks, so a line with only those isn't blank.
- With `--prose`, a word's invisible marks are all kept or all dropped. None is ever added, so a
  listed word that has one isn't matched without it.
- A report shows a word with its invisible marks, and each counts as a column.
- A line ends with LF or CR LF. A CR alone doesn't end one, so a list with only those is one word.
- Lines and columns count from 1, and a column counts Unicode characters. Standard input is named `-`.
- A slip is one character that's left out, added or changed, or two neighbors that are swapped.
- Corrections come in this order: wrong case, swapped, wrongly doubled or not doubled, left out,
  added, changed. Within each, those that keep the first letter come first. They're spelled as in the
  list, even with `--prose`.
- A line of a document that isn't UTF-8 ends the check of that file. The other files are still
  checked, and the exit code is 2.
- `check` and `endings` print control characters and direction marks as U+FFFD. `words` prints them as
  they are, so that its output can be packed again.
