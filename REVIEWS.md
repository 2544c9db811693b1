# Reviews

Bugs 1 to 3 below were fixed on 2027-01-07. So were the gaps about lists with only CRs or in UTF-16, and
about a pipe that's read twice. The other gaps stay, as the owner decided.

## 2027-01-06, at ea4a580

### Bugs, worst first

**1. `pack` can take a packed dictionary for a word list, and replace a good dictionary with junk.**
With README.md's own list, use `cat` where `stemspell words` was meant:

    $ printf '%s\n' walk walks walked walking talk talks talked talking sing sings singing > list.txt
    $ stemspell pack list.txt -o list.stems
    packed 11 words from 71 bytes into 47
    $ cat list.stems | stemspell pack - -o list.stems
    packed 1 word from 47 bytes into 60
    $ echo walk | stemspell check list.stems
    -:1:1: walk

- Right answer: exit with 2 and replace nothing. `--add` refuses the same bytes, with "this is a packed
  dictionary, not a word list", and nobody wants a dictionary of a dictionary's bytes.
- What it did: it exited with 0, and all 11 words were lost. `pack old.stems -o good.stems` does the same
  to good.stems. It takes a user's slip, and whether that's caught is luck: 21 of 200 generated ASCII
  dictionaries of 5,000 stems were taken as lists, and 11 of 200 with 10 stems.

**2. `--prose` misses the correction of a name whose capital isn't typed first.** This one is minor.
With "Paris", "London" and "walk" listed, `check --prose` gives:

| Typed | Right answer | Offered |
|-|-|-|
| APRIS, OPARIS | PARIS | nothing |
| OLNDON | LONDON | nothing |
| Apris | Paris | nothing |

- Why: README.md says that no correction is missed, and NOTES.md's rule 4 counts a slip apart from
  capitals. `--prose` accepts "PARIS", which is one swap from "APRIS" just as it's written. "PARSI" does
  get "PARIS", and "AWLK", "OWALK" and "Awlk" get "WALK" or "Walk".
- "APRIS" gets nothing with `--lines -n 100` either. The words are still reported.

### Known gaps that could hurt, for the owner to decide

Each was seen. README.md or NOTES.md gives the rule behind it, so none is counted as a bug.

- **A misread list replaces a good dictionary, with exit code 0.** One with only CRs packs as one word.
  ASCII words in UTF-16 with no byte order mark pack with their NULs, so "walk" is then unknown. A pipe
  that's cut short packs what arrived, even the half word "wal".
- **A ban can do nothing, with no warning.** A removed "e-mail" passes if "e" and "mail" are listed. With
  `--prose`, a removed "Polish" passes if "polish" is listed. A `--remove` list with only CRs bans none of
  its words.
- **A zero-width space hides a misspelling.** U+200B isn't one of the four invisible marks, so "carefull"
  passes if it has one between "care" and "full".
- **A correction with a space is reported once it's pasted in.** With "ad hoc" listed, `--prose` offers
  "Ad hoc" for "Adhoc", and then reports "Ad" and "hoc". For such a word, rule 4's "accepts as it's shown"
  holds only with `--lines`.
- **Capitals can make a Turkish correction wrong.** With "için" listed, "İçn" gets "Için" and not "İçin",
  though the typed capital was right.
- **Rightly spelled words are reported.** `--prose` reports "3RD" for "3rd", "O'BRIEN" for "O'Brien",
  "ΩΣ" for "Ως", the parts of "E-Mail" and "e-mail[1]" for "e-mail", and a "café" whose accent is a
  character of its own.
- **Two corrections can look alike.** Words that differ only in a direction mark both print with U+FFFD.
- **A `pack` loses to an `update` of the same file.** Started together, the `pack` exited with 2 in 395 of
  500 tries. The silent overwrite that NOTES.md allows wasn't seen.
- **Corrections are slow with a large alphabet.** With 8,000 Chinese characters in the list, 5,000 unknown
  runs of 12 characters (195 KB) took 22 s.

### Also tried, with no bug found

- 1,200 generated lists and documents, against a separate model, with mixed capitals, apostrophes,
  invisible marks and four-byte letters, and with `--prose`, `--lines`, `-n`, `--add` and `--remove`. All
  32,586 reports matched in word, place, corrections and order. The model reads capitals as the program
  does, so it shares bug 2. `words` gave back each list, `update` matched `pack` byte for byte, and adding
  what `--unknown` printed left nothing to report.
- 1,200 dictionaries with a changed byte and a mended checksum: no crash.
- A cut dictionary, one replaced during a check, symbolic and hard links, a save stopped by a size limit,
  a full output, bad UTF-8 partway, and missing files among good ones.
- 40 updates at once kept all 40 words. `words` piped into `pack` gave the same file. A `check` that
  reads its own report ends.
- Lists of two million words, of random sets of endings, of 4,000 nested stems and of URLs each packed
  within 6 s. Lines of 4 to 5 MB took under a second.

### What README.md calls proved

Each sentence was read against its claims. These were corrected:

- Saving "in one step" doesn't hold for `-o /dev/stdout`, which is written directly. And `pack` replaces
  an empty file too, not just a dictionary.
- Several rules rest on what a word "may stand for", which the claims take from the code that they judge.
  That gap is now stated once, for all of them.
- "One slip" under `--prose` is from one of those spellings, and so is the test that no correction is
  missed. README.md now says so, and names bug 2.
- A correction is proved to be accepted as one whole word, which isn't to say that it passes in a
  document.
- Nothing proves or checks that what `pack` reads is a word list (bug 1).

## 2027-01-06, a second review, at 24dd848

The code hasn't changed since the review above, so its two bugs are still open. This one looked elsewhere.

### Bugs

**3. `--prose` misses the correction of a Greek word in capitals, if the slip moves a "Σ" to or from its
end.** This one is minor. With "προς" and "μέσα" listed, `check --prose` gives:

| Typed | Slip | Right answer | Offered |
|-|-|-|-|
| ΠΡΣΟ | swapped | ΠΡΟΣ | nothing |
| ΠΡΟΣΑ | added | ΠΡΟΣ | nothing |
| ΜΈΑΣ | swapped | ΜΈΣΑ | nothing |
| ΜΈΣ | left out | ΜΈΣΑ | nothing |

- Why: README.md says that no correction is missed. `--prose` accepts "ΠΡΟΣ" and "ΜΈΣΑ", and each typed
  word is one slip from those just as it's written. "ΠΟΡΣ" does get "ΠΡΟΣ", and in small letters "πρςο",
  "προςα", "μέασ" and "μέσ" are all corrected.
- It's like bug 2, but the listed words have no capital, and the first letter is right.
- With real Greek words in capitals and one random slip each, 24 of 940 reports lacked the word that was
  meant. `--lines -n 100` doesn't help. The words are still reported.

### Known gaps that could hurt, for the owner to decide

Each was seen. None breaks a rule in README.md or NOTES.md, so none is counted as a bug.

- **A misspelled document can pass, with exit code 0 and no warning.**
  - "wlak" in UTF-16 with no byte order mark passes if the list has the single letters, since each NUL
    ends a word.
  - `echo wlak | stemspell check DICT --remove /dev/stdin` checks nothing, since the list uses up the
    input. Nor does `cat DICT | stemspell check /dev/stdin`.
  - "carefull" passes if U+FEFF, U+061C, U+202C or U+2066 is between "care" and "full", as with U+200B
    above. So it does if a soft hyphen and a line break are, and a "dictionary" that's broken that way is
    reported as "dic" and "tionary".
- **A right word gets a wrong correction.** With "bir" and "İzmir" listed, `--prose` reports the Turkish
  "BİR" and "İZMİR", and offers the misspelled "BIR" and "İZMIR". Greek drops its accents in capitals, but
  "ΜΕΣΑ" is reported for "μέσα", and gets "ΜΈΣΑ".
- **Words with punctuation at an end are corrected badly.** "ect." gets nothing for a listed "etc.", nor
  "dgos'" for "dogs'", except with `--lines`. "etc./and" gives `etc -> etc.`, though the dot is already
  there, and it's reported again once that's pasted in.
- **A name with a capital inside gets nothing for a slip in a heading.** "IPHOEN" doesn't get "iPhone",
  nor "MCDONLAD" "McDonald", though "IPHONE" and "MCDONALD" do.
- **`pack LIST -o /dev/stdout >> DICT` damages DICT, and exits with 0.** `update` refuses to do the same.
- **One long accepted word slows the checking of long unknown ones.** 2,000 hex strings of 1,000
  characters (2 MB) took under 0.1 s, and 5 s once a word of 1,024 characters was added.

### Also tried, with no bug found

- Real text: 78 MB of translated messages in 109 locales, plain and with `--prose`, `--lines` and both.
  Adding what `--unknown` printed left nothing to report, and so did packing it. `words` gave it back.
- 14 lists of unusual shape, of up to two million words: numbers, every four letters, binary and DNA
  strings, 784 endings on each stem, 142,000 sets, and a shared start of 1,000 bytes. Each packed within
  13 s, and accepted all of its words.
- 120 updates were sent SIGINT, SIGTERM or SIGKILL near their end, and 61 died of it. Each left the old
  dictionary or the new one, and no stray file remained after the last.
- A dictionary deleted, or replaced by text, during its `update`. One piped into its own `update` and
  replaced meanwhile. Two updates at once, one saving through a link. None lost a file or a word.
- OUT as a folder, a dangling link, `list/`, `missing/../list`, a name of 250 bytes and a file of mode 600.
  Documents whose names have a line break, a first dash or bytes that aren't UTF-8.
- Empty, repeated, negative and huge options, closed standard streams, partly read input, and input that
  arrives slowly.
- Title-case digraphs, ligatures and Georgian capitals.

As the issue asked, what README.md calls proved wasn't checked again.
