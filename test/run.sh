#!/bin/sh
# Tests the output and exit codes of the built program, $PROGRAM. It runs in an empty folder.
# Pipes are tested in pipes.sh.
set -eu
. "$(dirname "$0")/helpers.sh"

printf '%s\n' talk talked talks walk walked walks > list
expect_exit 0 "$PROGRAM" pack list -o dict
expect_exit 0 "$PROGRAM" words dict
LC_ALL=C sort out | diff list -

# A list that comes from standard input isn't overwritten either.
cp list kept
expect_exit 2 "$PROGRAM" pack - -o list < list
expect_text err 'would overwrite the word list'
cmp list kept
expect_exit 0 "$PROGRAM" pack - -o redirected < list
cmp dict redirected

# An updated dictionary may go to standard output.
printf '%s\n' stalk > mine
cat list mine > both
"$PROGRAM" pack both -o expected 2> err
"$PROGRAM" update dict --add mine -o /dev/stdout 2> err > redirected
cmp expected redirected

# A link to an empty list isn't overwritten, and one to a dictionary is followed.
: > empty
ln -s empty soft
ln empty hard
for name in soft hard; do
  expect_exit 2 "$PROGRAM" update dict --remove empty -o "$name"
  expect_text err 'would overwrite the word list'
done
cp dict target
ln -s target link
expect_exit 0 "$PROGRAM" update link --add mine -o link
[ -L link ]
cmp expected target

# Updates that run at once lose none of each other's words.
cp dict shared
for n in 1 2 3 4 5 6 7 8; do
  echo "word$n" > "mine$n"
  "$PROGRAM" update shared --add "mine$n" -o shared 2> "err$n" &
done
wait
cat list mine[1-8] | "$PROGRAM" pack - -o expected 2> err
cmp expected shared

expect_exit 2 "$PROGRAM" words missing
expect_text err 'no such file or folder'

expect_exit 0 "$PROGRAM" --help
expect_text out usage
