# stemspell

A spelling checker that learns which sets of endings its word list shares. It stores each stem once,
with the number of its set, in a packed sorted table, and checks and corrects words without expanding
the list.

## Using it

Build it with `stet build -o stemspell`. A word list is UTF-8, with one word on each line.

    $ printf '%s\n' walk walks walked walking talk talks talked talking sing sings singing > list.txt
    $ ./stemspell pack list.txt -o list.stems
    packed 11 words from 71 bytes into 47
    $ ./stemspell endings list.stems
    1: - -ed -ing -s (2 stems: talk, walk)
    $ echo 'talked, singed, wlaking, alks' | ./stemspell check list.stems
    -:1:9: singed
    -:1:17: wlaking -> walking
    -:1:26: alks -> talks, walks

| Command | What it does |
|-|-|
| `pack LIST -o DICTIONARY` | Packs a list, or standard input for `-` |
| `update DICTIONARY -o OUT` | Saves a dictionary with words added and removed. OUT may be DICTIONARY |
| `check DICTIONARY [FILE...]` | Prints `file:line:column: word -> corrections` for each unknown word |
| `endings DICTIONARY` | Prints the sets that were learned, most used first |
| `words DICTIONARY` | Prints every accepted word, in the order of the stems |

`pack` refuses a list that's empty or has only blank lines, with exit code 2. But it can't tell a pipe
that stopped halfway from a short list, and replaces the dictionary with the words that arrived.

`pack`, `--add` and `--remove` refuse a packed dictionary, and a list that has a CR or NUL in a word, as
one does that's in UTF-16 or has only CRs between its words. A dictionary or a list may be a pipe, but
`check` and `update` refuse one that they'd have to read again, as a list or a document.

`check` matches words exactly, so for ordinary writing pass `--prose`, which lets "The" and "THE"
stand for "the", and "it’s" for "it's". `--lines` takes each whole line as one word, and `-n N` offers
up to N corrections in place of five. The exit code is 0 if all is well, 1 if a word is unknown, and 2
for a wrong option or a file that can't be read or written.

`--prose` doesn't allow every use of capitals: it reports "MCDONALD" for "McDonald", "'Tis" for "'tis",
"STRASSE" for "straße" and the Turkish "ILIK" for "ılık". The parts of "e-mial" are reported and
corrected separately, so "e-mail" is only offered with `--lines`.

With `--prose`, corrections are written in your capitals: "Recieve" gets "Receive", and "RECIEVE" gets
"RECEIVE". One that has a capital of its own gets no first capital, so "Iphone" gets "iPhone". Two that
come out alike are shown once. A correction stays as listed where `--prose` would report it in your
capitals, so "MCDONALD" gets "McDonald". A name is offered even if you mistype its start, so "Apris" gets
"Paris". A word that's all in capitals gets each word that passes in capitals and is then one slip away,
so "ΠΡΣΟ" gets "ΠΡΟΣ" for "προς".

Typeset text has invisible marks: the soft hyphen (U+00AD), the word joiner (U+2060) and the direction
marks U+200E and U+200F. They never cut a word in two. A word is matched with the marks inside it, and
with `--prose` it may also stand for itself with all of them dropped.

To keep words of your own, give `check` or `update` any number of lists, by `--add LIST` and
`--remove LIST`. Both are exact, and removing wins. `check --unknown` prints each unknown word once, the
commonest first, so that you can strike out the mistakes and add the rest. With `--prose`, it leaves out
"Stet" if it prints "stet".

    $ echo 'stalk, wlak, stalk, talked' > notes.txt
    $ ./stemspell check list.stems notes.txt --unknown
    stalk
    wlak
    $ echo stalk > mine.txt; echo talked > banned.txt
    $ ./stemspell check list.stems notes.txt --add mine.txt --remove banned.txt
    notes.txt:1:8: wlak -> walk
    notes.txt:1:21: talked -> walked
    $ ./stemspell update list.stems -o list.stems --add mine.txt --remove banned.txt
    added 1, removed 1, total 11

A LIST is a file, not `-`, and may have no words. `update` saves just what `pack` would make of the
accepted words. It refuses to leave no words, or to overwrite one of the lists.

With 36,000 words from manual pages, packing takes 0.05 s, and checking 50 MB of those pages takes
about 2 s, with corrections for 770,000 unknown words. A generated list of two million inflected words
packs in about 3 s and 400 MB of memory, from 40 MB into 2.4 MB. With that many packed and a thousand
in your lists, checking a line takes about 0.1 s, and `update` about 4 s. Corrections take longer the
more different characters a list has: 2 MB of Japanese with 52,000 unknown words takes about 35 s, and
`-n 0` turns them off. A word in capitals takes about three times as long if it has a letter such as "Σ" or
"İ". The format is described at the top of src/dictionary.stet and src/stem_table.stet.

## What's proved, checked and tested

**Proved**
- A dictionary accepts just the words that it stores: each of its stems, with each ending of that
  stem's set. Looking up a word always ends, and never crashes.
- With `--add` and `--remove`, the accepted words are just the dictionary's and the added ones, less the
  removed ones. Gathering the words from your lists is only tested.
- The words that get packed are just the list's lines that aren't blank, each one whole, less only the
  spaces and byte order marks around it. Cutting the list into lines is only tested.
- A file is read as a list just when it doesn't begin as a dictionary does, is UTF-8, and has no CR or
  NUL in a word. So no dictionary that opens is ever read as one, and `pack` saves nothing for a list
  that's refused. That `check` and `update` stop at such a list, which line is named, and how a damaged
  dictionary is told from a list are only tested.
- Each set in a packed file saves bytes: the file would be larger with that set removed and its words
  stored whole.
- A dictionary is never larger than it would be with no sets at all.
- Every correction is an accepted word that's one slip from what you typed, so it's never a removed one.
  No word gets the same correction twice. Printing the corrections is only tested.
- With `--prose`, the slip may be from any spelling that your word may stand for. If your word begins with
  a capital, it may be to a name with its first letter made small. If yours is all in capitals, it may be
  to a word in capitals that passes that way. The correction may be rewritten in your capitals. It then
  still stands for an accepted word, though it may look like one that you removed.
- Each word that `--unknown` has counted is in the list that it makes, or with `--prose`, may stand for
  one that is. That list has no other word. Counting the words and printing the list are only tested.
- Opening a file as a dictionary never crashes, whatever its bytes, unless memory runs out. A file
  with the wrong checksum is refused.
- Only `pack` and `update` change files. They replace a whole file in one step, though a device such as
  /dev/stdout is written directly. They always check first that a file they'd replace is a dictionary or
  is empty. That this check gives the right answer is only tested.
- A `pack` that's given no words changes no file, and nor does an `update` that would leave none.

The rules about `--prose` share a gap. A word "may stand for" a spelling that differs only in capitals,
curly apostrophes and invisible marks, as "It’s" does for "it's". That nothing else may differ is only
tested. So is telling which capitals a word has and which words are names, and that rewriting a word
changes nothing but its capitals.

A correction is proved to be accepted as one whole word. One with a space, such as "ad hoc", may still be
reported when you paste it in, unless you check with `--lines`.

**Checked on every `pack` and `update`,** before anything is saved
- The packed file accepts each word of the list, and has no more pairs of a stem and an ending than
  the list has words. It's proved that a file which passes accepts the list's words and nothing else,
  and that no other file is ever saved. If the check failed, the command would crash and save nothing.
  That it passes is only tested.
- For `update`, that list is proved to be just the accepted words, so it gains and loses no others.

**Only tested**
- Learning finds the sets that a list shares. The proofs would allow it to find none.
- No correction is missed, and the likeliest come first. The proofs would allow none to be offered.
  With `--prose`, that covers names whose start is mistyped, and words in capitals with any letter that
  has a case.
- Corrections get the right capitals, keep their order, and count once towards `-n` if they come out
  alike. The proofs would allow them all to stay as listed.
- A word of 300 KB is corrected within seconds.
- Unknown words are found, and printed with the right line, column and corrections. That includes
  listed words with punctuation, and what `--prose` allows.
- Words are found as if invisible marks weren't there. With `--prose` and a list that has none, marks
  between a word's letters change neither which words are reported nor their corrections.
- Reports with `--add` and `--remove` are those of a dictionary of the accepted words, and those after
  that `update`. Its file is byte for byte `pack`'s, and its counts are right.
- `--unknown` prints each word once, in the right order, and with `--prose` none that may stand for
  another that it prints. Adding them all leaves nothing to report. NOTES.md has the exceptions.
- `words` and `endings` print what the dictionary holds, and the file has the format that's described.
- A flipped bit or a cut is noticed, and impossible contents are refused even with the right checksum.
- `pack` and `update` refuse to overwrite their lists, or any other file that isn't a dictionary. One
  that fails or loses power leaves the old dictionary or the new one.
- A dictionary or a list that's a pipe works as an ordinary file does, or is refused if it would be read
  again, under any name.
- Updates that run at once keep each other's changes.
