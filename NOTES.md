# Notes

## Open questions
- **Is a word with just one capital, such as "Σ" or "X2", "typed all in capitals" in rule 18?** We took it
  not to be, since its corrections aren't written all in capitals. So "Σ" doesn't get a listed "ας".

## Rules that must always hold
1. Every word of my list is accepted, and so is every word that I add, unless I remove it.
2. No other word is accepted, however regular it looks.
3. A set of endings is kept only if the file would be larger without it.
4. Every correction that I'm offered is an accepted word, one typing slip from what I wrote. With
   `--prose`, it's one that `--prose` accepts as it's shown, and the slip is apart from capitals, curly
   apostrophes and invisible marks.
5. Every unknown word in my document is reported, at the line and column where it starts.
6. A damaged dictionary is refused, and a failed `pack` or `update` never costs me a list or my old
   dictionary.
7. A `pack` that's given no words, or an `update` that would leave none, leaves every file as it was.
8. With `--prose` and a list that has no invisible marks, putting some between the letters of a
   document's words never changes which words are reported, or their corrections.
9. Every word of my list is packed whole, less only the spaces and byte order marks around it.
10. Checking with `--add` and `--remove` gives just what checking after that `update` gives, and
    changes no file.
11. A removed word is never offered. That goes by the list's spelling, so with `--prose`, a "polish"
    that I kept may be written like the "Polish" that I removed.
12. If I `--add` all that `--unknown` printed, the same check reports nothing, so long as it has no
    `--remove`, and the list isn't refused by rule 16.
13. `update` gains and loses no word but those that I named.
14. Writing corrections in my capitals never changes which words are reported, or where.
15. No report shows the same correction twice.
16. A packed dictionary, or a list with a CR or NUL in a word, is never used as a list, and leaves every
    file as it was.
17. `check` never passes a document because its pipe was used up as a list or a dictionary.
18. With `--prose` and a large enough `-n`, a word typed all in capitals gets every accepted word that
    passes in capitals and is then one slip from it.

## Other rules
- A list may be in any order. Blank lines and repeats are ignored.
- A list is refused for its first line that isn't UTF-8, or has a CR or NUL in its word, even if
  `--unknown --lines` printed it. A line with both faults is said not to be UTF-8. CRs around a word are
  spaces, but NULs aren't.
- In a list, and with `--lines`, spaces of any kind and byte order marks around a word are ignored.
- `pack` and `update` replace only a dictionary, which may be damaged after its first five bytes, or an
  empty file. So they can't overwrite a list that has words, even one that came through a pipe.
- `pack`, `--add` and `--remove` refuse a dictionary of any version, even a damaged one. So they refuse a
  list that begins with "STEM" and a control character below the tab, even one that `--unknown` printed.
  Only the first list that's refused is named, and the added ones are read first.
- A pipe that's the dictionary or a list, and is to be read again, is refused before any file is read, so
  that message comes before any other about a file. Two documents may share a pipe, and the first gets
  all of it. A terminal isn't a pipe.
- A `pack` whose list is OUT itself is refused for that, whatever the file holds.
- Removing a word takes out just that entry. With `--prose`, "Polish" still passes if "polish" is
  accepted, and "e-mail" always does if "e" and "mail" are.
- With `--prose`, `--unknown` leaves a word out only for one that's really printed, and not for one
  that's left out too.
- If another run replaces OUT's dictionary during an `update`, the `update` starts over, so two at once
  keep each other's words. A `pack` that saves just as an `update` does may fail with "it's busy", or
  in the last instant be overwritten.
- An earlier version could pack an empty dictionary, or words with a CR or NUL. Those still open, and
  `update` keeps such words. No list can name one, so to drop it, edit what `words` prints and pack that.
- `pack` and `update` print their summaries to standard error, so that `-o /dev/stdout` gives just the
  dictionary.
- Words are compared by their characters, with no normalization, so "é" isn't "e" and an accent.
- Sets are chosen greedily, so the file may not be the smallest possible.
- A set has at least two endings and two stems. An ending is at most 32 bytes, and a word may be any
  length.
- In a document, a word is a run of letters and digits, which may have accents and apostrophes inside
  it. One with no letter is skipped. The parts of "well-known" are checked separately.
- A listed word with punctuation, such as "e-mail", "etc." or "C++", passes if it's the only word
  between two blanks or long dashes, and has at most two punctuation marks at each end. One with a long
  dash in it has to be the only word between two blanks, and one with a space in it can only be
  matched with `--lines`.
- A word includes the invisible marks inside it, and none at its ends. They don't count among those two
  punctuation marks. With `--lines`, all of a line's invisible marks are in its word.
- A list keeps its invisible marks, so a line with only those isn't blank. A listed word that begins or
  ends with one passes where it's written with just the marks that it's listed with.
- With `--prose`, a word's invisible marks are all kept or all dropped. None is ever added, so a
  listed word that has one isn't matched without it.
- A report shows a word with its invisible marks, and each counts as a column.
- A line ends with LF or CR LF. A CR alone doesn't end one, so a list with only those between its words
  is refused.
- Lines and columns count from 1, and a column counts Unicode characters. Standard input is named `-`.
- A slip is one character that's left out, added or changed, or two neighbors that are swapped.
- Corrections come in this order: wrong case, swapped, wrongly doubled or not doubled, left out,
  added, changed. Within each, those that keep the first letter come first. The order goes by the
  list's spelling. One that's found in several ways takes its earliest place.
- With `--prose`, a word that begins with a capital also gets each name that would be one slip away if
  its first letter were small. A name is a listed word whose only capital is its first character. It's
  ranked by that slip, and among equals by the list's spelling, capital and all.
- With `--prose`, a word that begins with a capital, has another and has no small letter is all in
  capitals, and gets its corrections so. Any other that begins with a capital, even "X" or "X2", gets a
  capital for their first letter, unless they have one of their own. Its invisible marks don't count.
- A correction by rule 18 is ranked by its slip in capitals, and among equals by the first of its
  spellings in the list. So with "LaTeX", "later" and "latex" listed, "LATEZ" gets "LATEX" first.
- Corrections that come out alike are shown once, in the earlier place, and count once towards `-n`. Two
  that differ in a character that's printed as U+FFFD aren't alike.
- Capitals are Unicode's, whatever the language, so "i" becomes "I", and "ß" becomes "SS" and not "ẞ".
- A line of a document that isn't UTF-8 ends the check of that file. The other files are still
  checked, and the exit code is 2.
- `check` and `endings` print control characters and direction marks as U+FFFD. `words` and
  `check --unknown` print them as they are, so that their output can be used as a list.
