# Notes

## Rules that must always hold
1. The accepted words are just those of my list and those that I add, less those that I remove. No other
   word is accepted, however regular it looks. Each is kept whole, less only the spaces and byte order
   marks around it.
2. A set of endings is kept only if the file would be larger without it.
3. Every unknown word in my document is reported, at the line and column where it starts. So `check`
   never passes a document because its pipe was used up as a list or a dictionary.
4. Every correction that I'm offered is an accepted word, one typing slip from what I wrote, and no
   report shows the same one twice. With `--prose`, it's one that `--prose` accepts as it's shown, and
   the slip is apart from capitals, curly apostrophes and invisible marks. A removed word is never
   offered, though a "polish" that I kept may then be written like the "Polish" that I removed.
5. With `--prose` and a large enough `-n`, a word typed all in capitals gets every accepted word that
   passes in capitals and is then one slip from it.
6. With `--prose` and a list that has no invisible marks, putting some between the letters of a
   document's words never changes which words are reported, or their corrections.
7. Bad input is refused, and leaves every file as it was. That covers a damaged dictionary, a packed
   dictionary given as a list, a list with a CR or NUL in a word, and a `pack` or `update` that would
   save no words. Nor does any other failure of those two cost me a list or my old dictionary.
8. `update` gains and loses no word but those that I named. Checking with `--add` and `--remove` gives
   just what checking after that `update` gives, and changes no file.
9. If I `--add` all that `--unknown` printed, the same check reports nothing, so long as it has no
   `--remove`, and rule 7 doesn't refuse that list.

## Other rules

### Lists
- A list may be in any order. Blank lines and repeats are ignored. In a list, and with `--lines`, so are
  byte order marks and spaces of any kind around a word. A CR there is a space, but a NUL or an
  invisible mark isn't.
- A list is refused if it begins with "STEM" and a control character below the tab, as a dictionary of
  any version does, even a damaged one. Otherwise it's refused for its first line that isn't UTF-8 or
  has a CR or NUL in its word, and a line with both faults is said not to be UTF-8. That goes even for a
  list that `--unknown` printed. Only the first refused list is named, and the added ones are read first.

### Dictionaries and other files
- Sets are chosen greedily, so the file may not be the smallest possible. A set has at least two endings
  and two stems. An ending is at most 32 bytes, and a word may be any length.
- `pack` and `update` replace only an empty file or a dictionary, which may be damaged after its first
  five bytes. So they can't overwrite a list that has words, even one that came through a pipe. If
  `pack`'s list is OUT itself, that's the reason it gives, whatever the file holds.
- `pack` and `update` print their summaries to standard error, so that `-o /dev/stdout` gives just the
  dictionary.
- If another run replaces OUT's dictionary during an `update`, the `update` starts over, so two at once
  keep each other's words.
- A dictionary from an earlier version opens even if it's empty or has words with a CR or NUL, and
  `update` keeps such words. No list can name one, so to drop it, edit what `words` prints and pack that.
- A pipe that would be read twice is refused before any file is read, so that message comes before any
  other about a file. Two documents may share a pipe, and the first gets all of it. A terminal isn't a
  pipe.

### Words in a document
- A line ends with LF or CR LF, and never with a CR alone. One that isn't UTF-8 ends the check of that
  file. The other files are still checked, and the exit code is 2.
- A word is a run of letters and digits, which may have accents and apostrophes inside it. One with no
  letter is skipped. The parts of "well-known" are checked separately.
- Words are compared by their characters, with no normalization, so "é" isn't "e" and an accent.
- A listed word with punctuation, such as "e-mail", "etc." or "C++", passes if it's the only word
  between two blanks or long dashes, and has at most two punctuation marks at each end. One with a long
  dash in it has to be the only word between two blanks.
- A word includes the invisible marks inside it and none at its ends, or with `--lines`, all of its
  line's. They don't count as punctuation, and a listed word that begins or ends with some passes where
  it's written with just those. `--prose` keeps all of a word's marks or drops them all, and never adds
  one.

### Reports and corrections
- Lines and columns count from 1, and standard input is named `-`. A column counts Unicode characters,
  even invisible marks, which a report leaves in its word.
- `check` and `endings` print control characters and direction marks as U+FFFD. `words` and
  `check --unknown` print them as they are, so that their output can be used as a list.
- With `--prose`, `--unknown` leaves a word out only for one that's really printed, and not for one
  that's left out too.
- A slip is one character that's left out, added or changed, or two neighbors that are swapped.
- With `--prose`, a word is all in capitals if it begins with a capital, has another and has no small
  letter, and its corrections are written so. Any other that begins with a capital, even "Σ" or "X2",
  gets a capital for their first letter. Either kind also gets each name that would be one slip away if
  its first letter were small, where a name is a listed word whose only capital is its first character.
  A typed word's invisible marks don't count here. Capitals are Unicode's, whatever the language, so "i"
  becomes "I", and "ß" becomes "SS" and not "ẞ".
- Corrections come in the order of their slips: wrong case, swapped, wrongly doubled or not doubled,
  left out, added, changed. That may be a name's slip with a small first letter, or by rule 5, a word's
  slip in capitals. Within each kind, those that keep the first letter come first, and ties go by the
  list's spelling, capitals and all. So with "LaTeX", "later" and "latex" listed, "LATEZ" gets "LATEX"
  first.
- A correction that's found in several ways, or comes out like another, takes the earliest of those
  places and counts once towards `-n`. Two that differ in a character that's printed as U+FFFD aren't
  alike.
