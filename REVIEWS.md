# Reviews

## 2027-01-06, at ea4a580

### Bugs, worst first

**1. `pack` can take a packed dictionary for a word list, and replace a good dictionary with junk.**
With README.md's own list, use `cat` where `stemspell words` was meant:

    $ printf '%s\n' walk walks walked walking talk talks talked talking sing sings singing > list.txt
    $ stemspell pack list.txt -o list.stems
    packed 11 words from 71 bytes into 47
    $ cat list.stems | stemspell pack - -o list.stems
    packed 1 word from 47 bytes into 60
    $ echo walk | stemspell check list.stems
    -:1:1: walk

- Right answer: exit with 2 and replace nothing. `--add` refuses the same bytes, with "this is a packed
  dictionary, not a word list", and nobody wants a dictionary of a dictionary's bytes.
- What it did: it exited with 0, and all 11 words were lost. `pack old.stems -o good.stems` does the same
  to good.stems. It takes a user's slip, and whether that's caught is luck: 21 of 200 generated ASCII
  dictionaries of 5,000 stems were taken as lists, and 11 of 200 with 10 stems.

**2. `--prose` misses the correction of a name whose capital isn't typed first.** This one is minor.
With "Paris", "London" and "walk" listed, `check --prose` gives:

| Typed | Right answer | Offered |
|-|-|-|
| APRIS, OPARIS | PARIS | nothing |
| OLNDON | LONDON | nothing |
| Apris | Paris | nothing |

- Why: README.md says that no correction is missed, and NOTES.md's rule 4 counts a slip apart from
  capitals. `--prose` accepts "PARIS", which is one swap from "APRIS" just as it's written. "PARSI" does
  get "PARIS", and "AWLK", "OWALK" and "Awlk" get "WALK" or "Walk".
- "APRIS" gets nothing with `--lines -n 100` either. The words are still reported.

### Known gaps that could hurt, for the owner to decide

Each was seen. README.md or NOTES.md gives the rule behind it, so none is counted as a bug.

- **A misread list replaces a good dictionary, with exit code 0.** One with only CRs packs as one word.
  ASCII words in UTF-16 with no byte order mark pack with their NULs, so "walk" is then unknown. A pipe
  that's cut short packs what arrived, even the half word "wal".
- **A ban can do nothing, with no warning.** A removed "e-mail" passes if "e" and "mail" are listed. With
  `--prose`, a removed "Polish" passes if "polish" is listed. A `--remove` list with only CRs bans none of
  its words.
- **A zero-width space hides a misspelling.** U+200B isn't one of the four invisible marks, so "carefull"
  passes if it has one between "care" and "full".
- **A correction with a space is reported once it's pasted in.** With "ad hoc" listed, `--prose` offers
  "Ad hoc" for "Adhoc", and then reports "Ad" and "hoc". For such a word, rule 4's "accepts as it's shown"
  holds only with `--lines`.
- **Capitals can make a Turkish correction wrong.** With "için" listed, "İçn" gets "Için" and not "İçin",
  though the typed capital was right.
- **Rightly spelled words are reported.** `--prose` reports "3RD" for "3rd", "O'BRIEN" for "O'Brien",
  "ΩΣ" for "Ως", the parts of "E-Mail" and "e-mail[1]" for "e-mail", and a "café" whose accent is a
  character of its own.
- **Two corrections can look alike.** Words that differ only in a direction mark both print with U+FFFD.
- **A `pack` loses to an `update` of the same file.** Started together, the `pack` exited with 2 in 395 of
  500 tries. The silent overwrite that NOTES.md allows wasn't seen.
- **Corrections are slow with a large alphabet.** With 8,000 Chinese characters in the list, 5,000 unknown
  runs of 12 characters (195 KB) took 22 s.

### Also tried, with no bug found

- 1,200 generated lists and documents, against a separate model, with mixed capitals, apostrophes,
  invisible marks and four-byte letters, and with `--prose`, `--lines`, `-n`, `--add` and `--remove`. All
  32,586 reports matched in word, place, corrections and order. The model reads capitals as the program
  does, so it shares bug 2. `words` gave back each list, `update` matched `pack` byte for byte, and adding
  what `--unknown` printed left nothing to report.
- 1,200 dictionaries with a changed byte and a mended checksum: no crash.
- A cut dictionary, one replaced during a check, symbolic and hard links, a save stopped by a size limit,
  a full output, bad UTF-8 partway, and missing files among good ones.
- 40 updates at once kept all 40 words. `words` piped into `pack` gave the same file. A `check` that
  reads its own report ends.
- Lists of two million words, of random sets of endings, of 4,000 nested stems and of URLs each packed
  within 6 s. Lines of 4 to 5 MB took under a second.

### What README.md calls proved

Each sentence was read against its claims. These were corrected:

- Saving "in one step" doesn't hold for `-o /dev/stdout`, which is written directly. And `pack` replaces
  an empty file too, not just a dictionary.
- Several rules rest on what a word "may stand for", which the claims take from the code that they judge.
  That gap is now stated once, for all of them.
- "One slip" under `--prose` is from one of those spellings, and so is the test that no correction is
  missed. README.md now says so, and names bug 2.
- A correction is proved to be accepted as one whole word, which isn't to say that it passes in a
  document.
- Nothing proves or checks that what `pack` reads is a word list (bug 1).
