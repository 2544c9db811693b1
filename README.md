# stemspell

stemspell is a spelling checker for the terminal. You give it a list of the words that you accept, and
it reports every other word in your documents, with its position and a few corrections.

A word list repeats itself, with walk, walks, walked and walking all spelled out. So stemspell packs it
into a small dictionary, by learning which sets of endings the words share and storing each stem once.
The dictionary accepts exactly the words of your list, and never invents a form by analogy.

## Checking a document

Build the program with `stet build -o stemspell`. Then pack a list, which is a UTF-8 file with one word
on each line, and check some text against it.

    $ printf '%s\n' walk walks walked walking talk talks talked talking sing sings singing > list.txt
    $ ./stemspell pack list.txt -o list.stems
    packed 11 words from 71 bytes into 47
    $ echo 'talked, singed, wlaking, alks' > draft.txt
    $ ./stemspell check list.stems draft.txt
    draft.txt:1:9: singed
    draft.txt:1:17: wlaking -> walking
    draft.txt:1:26: alks -> talks, walks

Each line gives the file, the line and the column of an unknown word, and then the accepted words that
are one typing slip away, with the likeliest first. If you name no file, `check` reads standard input.

`check` matches words exactly, so for ordinary writing pass `--prose`. It lets "The" and "THE" stand for
"the", and "it’s" for "it's". It also writes corrections in your capitals.

    $ echo 'Walk, TALK. Wlak, TLAK.' | ./stemspell check list.stems --prose
    -:1:13: Wlak -> Walk
    -:1:19: TLAK -> TALK

A correction that has a capital of its own gets no first capital, so "Iphone" gets "iPhone". A name is
offered even if you mistype its start, so "Apris" gets "Paris".

Typeset text may have invisible marks: the soft hyphen (U+00AD), the word joiner (U+2060) and the
direction marks U+200E and U+200F. These four never cut a word in two. A word is matched with the marks
inside it, and with `--prose` it may also stand for itself without them.

## Keeping your own words

`check --unknown` prints each unknown word once, with the commonest first, so that you can strike out the
mistakes and keep the rest in a list. With `--prose`, it leaves out "Stet" if it prints "stet".

Pass `--add LIST` to accept a list's words too, and `--remove LIST` to ban them. To make those changes
last, give the same options to `update`, which saves just what `pack` would make of the accepted words.

    $ echo 'stalk, wlak, stalk, talked' > notes.txt
    $ ./stemspell check list.stems notes.txt --unknown
    stalk
    wlak
    $ echo stalk > mine.txt; echo talked > banned.txt
    $ ./stemspell check list.stems notes.txt --add mine.txt --remove banned.txt
    notes.txt:1:8: wlak -> walk
    notes.txt:1:21: talked -> walked
    $ ./stemspell update list.stems -o new.stems --add mine.txt --remove banned.txt
    added 1, removed 1, total 11

You may give any number of lists. Each has to be a file and not `-`, and may be empty. Both options go by
the exact spelling, and removing wins.

## Commands and options

| Command | What it does |
|-|-|
| `pack LIST -o DICTIONARY` | Packs a list, or standard input for `-` |
| `check DICTIONARY [FILE...]` | Reports the unknown words |
| `update DICTIONARY -o OUT` | Saves a dictionary with words added and removed. OUT may be DICTIONARY |
| `words DICTIONARY` | Prints every accepted word, in the order of the stems |
| `endings DICTIONARY` | Prints the sets of endings that were learned, with the most used first |

    $ ./stemspell endings list.stems
    1: - -ed -ing -s (2 stems: talk, walk)

`check` has two more options. `--lines` takes each whole line as one word, and `-n N` offers up to N
corrections in place of five.

The exit code is 0 if all is well, and 1 if a word is unknown. It's 2 for a wrong option, or for a file
that's refused or can't be read or written.

NOTES.md has the finer rules. The dictionary's format is described at the top of src/dictionary.stet,
which leads on to its header and its table of stems.

## Limits

**Files**
- A packed dictionary is refused as a list. So is a list that has a CR or NUL in a word, as one does
  that's in UTF-16 or has only CRs between its words.
- `pack` and `update` refuse to save a dictionary with no words, or to overwrite one of their lists.
- A dictionary or a list may be a pipe, but `check` and `update` refuse one that they'd have to read
  twice. `pack` can't tell a pipe that stopped halfway from a short list, and replaces the dictionary
  with the words that arrived.
- `pack LIST -o /dev/stdout >> DICT` damages DICT.
- A `pack` may lose to an `update` of the same file. It then fails with "it's busy", or in the last
  instant is overwritten.

**Mistakes that can pass**
- A ban does nothing if the word passes another way. "e-mail" passes if "e" and "mail" are accepted, and
  with `--prose`, so does "Polish" if "polish" is.
- U+200B, U+FEFF, the other direction controls, a hyphenated line break and the NULs of a UTF-16 document
  all cut a word. That can hide a misspelling, as when "carefull" is read as "care" and "full".

**Spaces and punctuation**
- A listed word with a space is only matched with `--lines`, so "Ad hoc" may be offered and then reported.
- Without `--lines`, a word with punctuation is corrected in parts. So "e-mial" doesn't get "e-mail", and
  "ect." doesn't get "etc.". "e-mail/well" is checked in parts too, even if "e-mail" is listed.

**Capitals, with `--prose`**
- Some right uses of capitals are reported, such as "MCDONALD" for "McDonald", "'Tis" for "'tis" and
  "STRASSE" for "straße". A correction stays as it's listed if it would be reported in your capitals, so
  "MCDONALD" gets "McDonald".
- Turkish capitals, and Greek ones without accents, may be reported and wrongly corrected. "BİR" gets
  "BIR" for "bir", and "ΜΕΣΑ" gets "ΜΈΣΑ" for "μέσα".
- A word with a capital inside it isn't found from a slip in capitals, so "IPHOEN" doesn't get "iPhone".

**Speed**
- With 36,000 words from manual pages, packing takes 0.05 s. Checking 50 MB of those pages takes about
  2 s, with corrections for 770,000 unknown words.
- A generated list of two million words packs in about 3 s and 400 MB of memory, from 40 MB into 2.4 MB.
  With that dictionary and a thousand words in your lists, checking a line takes about 0.1 s, and
  `update` about 4 s.
- A very large alphabet slows corrections, so 2 MB of Japanese with 52,000 unknown words takes about
  35 s. A very long listed word slows them for long unknown words. A word in capitals takes about three
  times as long if it has a letter such as "Σ" or "İ". `-n 0` turns corrections off.

## What's proved, and what's only tested

`stet prove --thorough` checks the proofs, which hold for every input. `stet test --thorough --scripts`
runs the tests, which try many inputs but not all.

### Proved

**Which words are accepted**
- A dictionary accepts just the words that it stores: each of its stems, with each ending of that stem's
  set. Looking up a word always ends, and never crashes.
- With `--add` and `--remove`, the accepted words are the dictionary's and the added ones, less the
  removed ones. Gathering the words from your lists is only tested.
- `pack` takes a word from each line of the list that isn't blank, and takes no others. It drops nothing
  but the spaces and byte order marks around the word. Cutting the list into lines is only tested.

**Corrections and `--unknown`**
- Without `--prose`, every correction is an accepted word that's one slip from what you typed, so it's
  never a removed one.
- With `--prose`, every correction comes from an accepted word, and passes when it's checked as one whole
  word. It may be rewritten in your capitals, and so look like a word that you removed. The accepted word
  is one slip from a spelling that yours may stand for, as "It’s" may for "it's". If yours begins with a
  capital, a name may be compared with a small first letter, as "Paris" is with "Apris". If yours is all
  in capitals, a word that passes in capitals may be compared in them, as "προς" is with "ΠΡΣΟ".
- No word gets the same correction twice. Printing the corrections is only tested.
- Each unknown word that `--unknown` has counted is in its list, or with `--prose`, may stand for one
  that is. The list has no other word. Counting the words and printing the list are only tested.

The proofs about `--prose` rely on the program's own idea of which spellings a word may stand for. It's
only tested that these differ just in capitals, curly apostrophes and invisible marks. So is telling
which capitals a word has and which words are names, and that rewriting a word changes only its capitals.

**The dictionary's size**
- Each set of endings saves bytes: the file would be larger with that set removed and its words stored
  whole.
- A dictionary is never larger than it would be with no sets at all.

**Your files**
- Only `pack` and `update` change files. They replace a whole file in one step, though a device such as
  /dev/stdout is written directly. They always check first that a file that they'd replace is a
  dictionary or is empty. That this check gives the right answer is only tested.
- A `pack` changes no file if its list is refused or has no words, and nor does an `update` that would
  leave no words.
- A list's contents are refused for just three reasons: they begin as a dictionary does, they aren't
  UTF-8, or a word has a CR or NUL. Any one of those is enough, so no working dictionary is ever read as
  a list. It's only tested that `check` and `update` stop at such a list, that the right line is named,
  and that a damaged dictionary is told from a list.
- Opening a file as a dictionary never crashes, whatever its bytes, unless memory runs out. A file with
  the wrong checksum is refused.

### Checked on every `pack` and `update`

Before it saves a dictionary, the program reads it back, looks up each word of the list and counts the
words that it holds. It's proved that a file which passes this check accepts the list's words and nothing
else, and that no other file is ever saved. For `update`, that list is proved to be just the accepted
words. If the check failed, the command would crash and save nothing. That it passes is only tested.

### Only tested

- Packing finds the sets of endings that a list shares. The proofs would allow it to find none.
- Unknown words are found, and printed with the right line, column and corrections. That includes listed
  words with punctuation, and what `--prose` allows.
- No correction is missed, and the likeliest come first. The proofs would allow none to be offered. With
  `--prose`, the tests cover names whose start is mistyped, and words in capitals with any letter that
  has a case.
- Corrections get the right capitals, keep their order, and count once towards `-n` if they come out
  alike. The proofs would allow them all to stay as listed.
- A word of 300 KB is corrected within seconds.
- Words are found as if invisible marks weren't there. With `--prose` and a list that has none, marks
  between a word's letters change neither which words are reported nor their corrections.
- Checking with `--add` and `--remove` gives the same reports as checking after that `update`. The
  updated file is byte for byte what `pack` would make, and its counts are right.
- `--unknown` prints each word once, in the right order, and with `--prose` none that may stand for
  another that it prints. Adding them all leaves nothing to report, with the exceptions in NOTES.md.
- `words` and `endings` print what the dictionary holds, and the file has the format that's described.
- A dictionary with a flipped bit or a missing end is refused, and so is one whose contents are
  impossible, even with the right checksum.
- `pack` and `update` refuse to overwrite their lists, or any other file that isn't a dictionary. One
  that fails or loses power leaves the old dictionary or the new one.
- A dictionary or a list that's a pipe works as an ordinary file does, or is refused if it would be read
  again, under any name.
- Updates that run at once keep each other's changes.
