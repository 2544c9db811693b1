#!/bin/sh
# A word may be any length, so the built program, $PROGRAM, has to correct a huge one quickly.
set -eu
. "$(dirname "$0")/helpers.sh"
export LC_ALL=C

blob() {
  awk -v seed="$1" 'BEGIN { srand(seed); for (n = 0; n < 300000; n++) printf "%x", rand() * 16 }'
}

# Checks the file `document`, and compares the report with the file `expected`. That takes a
# fraction of a second, or else many minutes if the time grows with the square of a word's length.
expect_report() {
  expect_exit 1 timeout 20 "$PROGRAM" check dict document "$@"
  cmp out expected
}

long=$(blob 1)
other=$(blob 2)
printf '%s\n' walk "w$long" "w${long}ed" "w${long}ing" "t$long" "t${long}ed" "t${long}ing" > list
"$PROGRAM" pack list -o dict

printf '%s\n' "w$other" > document
printf '%s\n' "document:1:1: w$other" > expected
expect_report

# Each kind of slip is undone, at the start, in the middle and in the ending, with each option.
front=$(printf %s "$long" | cut -c 1-150000)
back=$(printf %s "$long" | cut -c 150001-)
for typed in "ww${long}ing" "w${front}k${back}ing" "w${long}ign" "w${long}ng" "w${long}inG"; do
  printf '%s\n' "$typed" > document
  printf '%s\n' "document:1:1: $typed -> w${long}ing" > expected
  expect_report
  expect_report --lines
  expect_report --prose
done

# A huge word's correction gets its capitals.
upper=$(printf %s "$long" | tr a-f A-F)
printf '%s\n' "W${long}ign" "W${upper}IGN" > document
printf '%s\n' "document:1:1: W${long}ign -> W${long}ing" \
  "document:2:1: W${upper}IGN -> W${upper}ING" > expected
expect_report --prose

# So does one in Greek, with a sigma at every other place.
printf '%s\n' "$(printf %s "$long" | sed 's/./σα/g')ς" > mine
greek=$(printf %s "$long" | sed 's/./ΣΑ/g')
printf '%s\n' "${greek}ΣΑ" > document
printf '%s\n' "document:1:1: ${greek}ΣΑ -> ${greek}Σ" > expected
expect_report --prose --add mine

# A slip is undone with a soft hyphen after each letter, or a long row of them on each side of a hyphen.
soft=$(printf '\302\255')
typed=$(printf %s "w${long}ign" | sed "s/./$soft&/g; s/^$soft//")
row=$(printf %s "$long" | sed "s/./$soft/g")
printf '%s\n' "$typed" "${row}walk$row-${row}wlak$row'$row" > document
printf '%s\n' "document:1:1: $typed -> w${long}ing" "document:2:900006: wlak -> walk" > expected
expect_report --prose
