#!/bin/sh
# Runs the built program, $PROGRAM, on large lists. The first has about half a million words, and the
# answers are compared with those of sort and comm.
set -eu
. "$(dirname "$0")/helpers.sh"
export LC_ALL=C

# Each stem gets one of a few paradigms, now and then with a gap or a stray word. `regular` has every
# ending on every stem, so most of it is forms that the list doesn't have.
awk 'BEGIN {
  srand(1)
  syllables = split("ba ce di fo gu ha jé ki lo mu na pö ra si tu vy жи ло", syllable, " ")
  paradigms = split(",s|,ed,ing,s|e,ed,es,ing|ies,y|,er,est,ly,ness|а,ам,ами,ах,е,ой,у,ы", paradigm, "|")
  for (n = 0; n < 140000; n++) {
    stem = ""
    for (k = 3 + int(rand() * 3); k > 0; k--) stem = stem syllable[1 + int(rand() * syllables)]
    own = 1 + int(rand() * paradigms)
    for (p = 1; p <= paradigms; p++) {
      endings = split(paradigm[p], ending, ",")
      for (e = 1; e <= endings; e++) {
        if (p == own && rand() > 0.02) print stem ending[e] > "list"
        if (n % 4 == 0) print stem ending[e] > "regular"
      }
    }
    if (rand() < 0.1) print stem syllable[1 + int(rand() * syllables)] "x" > "list"
  }
}'

sort -u list > listed
"$PROGRAM" pack list -o dict
[ $(($(wc -c < dict) * 6)) -lt "$(wc -c < listed)" ] || { echo "the dictionary is too large"; exit 1; }

# The dictionary holds the list, and accepts all of it.
"$PROGRAM" words dict | sort | cmp - listed
"$PROGRAM" check dict list

# Just the forms that aren't listed are reported.
expect_exit 1 "$PROGRAM" check dict regular -n 0
sort -u regular | comm -23 - listed > unlisted
cut -d ' ' -f 2 out | sort -u | cmp - unlisted

# There are corrections, and each of them is listed.
head -n 20000 unlisted | expect_exit 1 "$PROGRAM" check dict
sed -n 's/.* -> //p' out | tr -d ',' | tr ' ' '\n' | sort -u > offered
[ -s offered ]
[ -z "$(comm -23 offered listed)" ]

# --unknown lists the same forms, and adding them leaves nothing to report.
expect_exit 1 "$PROGRAM" check dict regular --unknown
mv out unknown
sort unknown | cmp - unlisted
"$PROGRAM" check dict regular --add unknown

# An update gives the file that pack would, and the same reports as my lists did.
awk 'NR % 500 == 0' unlisted > mine
awk 'NR % 500 == 0' listed > banned
head -n 20000 regular | cat - mine banned > document
expect_exit 1 "$PROGRAM" check dict document --add mine --remove banned
mv out before
"$PROGRAM" update dict -o dict --add mine --remove banned 2> summary
sort listed mine | comm -23 - banned > accepted
echo "added $(grep -c . mine), removed $(grep -c . banned), total $(grep -c . accepted)" | cmp - summary
"$PROGRAM" pack accepted -o expected
cmp dict expected
"$PROGRAM" check dict document | cmp - before

# One word may be listed with every mix of capitals, which is 131,072 ways for 17 letters. It's
# still corrected quickly.
awk 'BEGIN {
  for (n = 0; n < 131072; n++) {
    word = ""
    for (bit = 1; bit < 131072; bit *= 2) word = word (int(n / bit) % 2 ? "A" : "a")
    print word
  }
}' | "$PROGRAM" pack - -o dict
printf '%s\n' AAAAAAAAAAAAAAAAB > document
printf '%s\n' "document:1:1: AAAAAAAAAAAAAAAAB -> AAAAAAAAAAAAAAAAA" > expected
expect_exit 1 timeout 20 "$PROGRAM" check dict document --prose
cmp out expected
