# stemspell

A spelling checker that learns which sets of endings its word list shares. It stores each stem once,
with the number of its set, in a packed sorted table, and checks and corrects words without expanding
the list.

## Using it

Build it with `stet build -o stemspell`. A word list is UTF-8, with one word on each line.

    $ printf '%s\n' walk walks walked walking talk talks talked talking sing sings singing > list.txt
    $ ./stemspell pack list.txt -o list.stems
    packed 11 words from 71 bytes into 47
    $ ./stemspell endings list.stems
    1: - -ed -ing -s (2 stems: talk, walk)
    $ echo 'talked, singed, wlaking, alks' | ./stemspell check list.stems
    -:1:9: singed
    -:1:17: wlaking -> walking
    -:1:26: alks -> talks, walks

| Command | What it does |
|-|-|
| `pack LIST -o DICTIONARY` | Packs a list, or standard input for `-` |
| `check DICTIONARY [FILE...]` | Prints `file:line:column: word -> corrections` for each unknown word |
| `endings DICTIONARY` | Prints the sets that were learned, most used first |
| `words DICTIONARY` | Prints every accepted word, in the order of the stems |

`check` matches words exactly, so for ordinary writing pass `--prose`, which lets "The" and "THE"
stand for "the", and "it’s" for "it's". `--lines` takes each whole line as one word, and `-n N` offers
up to N corrections in place of five. The exit code is 0 if all is well, 1 if a word is unknown, and 2
for a wrong option or a file that can't be read or written.

With 36,000 words from manual pages, packing takes 0.05 s, and checking 50 MB of those pages takes
about 2 s, with corrections for 770,000 unknown words. A generated list of two million inflected words
packs in about 3 s and 400 MB of memory, from 40 MB into 2.4 MB. The format is described at the top of
src/dictionary.stet and src/stem_table.stet.

## What's proved, checked and tested

**Proved**
- Every correction is a word that the dictionary accepts.
- A word is accepted only if the table's search finds a stem for it, and the rest of the word is in
  that stem's set. The search itself is only tested.
- The words that get packed are just the list's lines that aren't blank, without the spaces around
  them.
- Opening a file as a dictionary never crashes, whatever its bytes, unless memory runs out.
- A dictionary is never larger than it would be with no sets at all.

**Checked on every `pack`,** before anything is saved
- The packed file accepts each word of the list, and has no more pairs of a stem and an ending than
  the list has words. So it accepts nothing else.
- Each set saves at least a byte. That the saving is worked out rightly is tested, by packing files
  with and without each set.

**Only tested**
- The corrections are the accepted words that are one slip away, likeliest first.
- Unknown words are found, at the right line and column, and `--prose` allows what it should.
- Damaged dictionaries are refused, and a `pack` that fails or loses power leaves the old dictionary
  or the new one.
