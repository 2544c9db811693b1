#!/bin/sh
# Tests the output and exit codes of the built program, $PROGRAM. It runs in an empty folder.
set -eu

# Runs a command, saves what it prints in the files out and err, and checks its exit code.
expect_exit() {
  expected_code=$1
  shift
  code=0
  "$@" > out 2> err || code=$?
  if [ "$code" != "$expected_code" ]; then
    echo "$*: expected exit code $expected_code, but got $code: $(cat err)"
    exit 1
  fi
}

expect_text() {
  grep -qF -- "$2" "$1" || { echo "expected '$2' in $1, but got: $(cat "$1")"; exit 1; }
}

printf '%s\n' talk talked talks walk walked walks > list
expect_exit 0 "$PROGRAM" pack list -o dict
expect_exit 0 "$PROGRAM" words dict
LC_ALL=C sort out | diff list -

# A list that comes from standard input isn't overwritten either.
cp list kept
expect_exit 2 "$PROGRAM" pack - -o list < list
expect_text err 'would overwrite the word list'
cmp list kept
grep -v talk list | expect_exit 2 "$PROGRAM" pack - -o list
cmp list kept
expect_exit 0 "$PROGRAM" pack - -o redirected < list
cmp dict redirected
cat list | "$PROGRAM" pack - -o redirected > out
cmp dict redirected

# A pipe whose writer failed at once doesn't cost the dictionary.
cat missing 2> /dev/null | expect_exit 2 "$PROGRAM" pack - -o redirected
expect_text err 'stemspell: -: the list has no words'
cmp dict redirected

# A dictionary that's sent down a pipe arrives with nothing added.
"$PROGRAM" pack list -o /dev/stdout 2> err | cat > piped
cmp dict piped

# My own list may be a pipe, and an updated dictionary may go down one.
printf '%s\n' stalk > mine
echo stalk | expect_exit 0 "$PROGRAM" check dict mine --add /dev/stdin
cat list mine | "$PROGRAM" pack - -o expected 2> err
"$PROGRAM" update dict --add mine -o /dev/stdout 2> err | cat > piped
cmp expected piped
"$PROGRAM" update dict --add mine -o /dev/stdout 2> err > redirected
cmp expected redirected

# A pipe can't be my list or my dictionary, and my document too.
echo wlak | expect_exit 2 "$PROGRAM" check dict --remove /dev/stdin
expect_text err 'stemspell: /dev/stdin: this pipe can only be read once'
cat dict | expect_exit 2 "$PROGRAM" check /dev/stdin
expect_text err 'stemspell: /dev/stdin: this pipe can only be read once'

# A link to an empty list isn't overwritten, and one to a dictionary is followed.
: > empty
ln -s empty soft
ln empty hard
for name in soft hard; do
  expect_exit 2 "$PROGRAM" update dict --remove empty -o "$name"
  expect_text err 'would overwrite the word list'
done
cp dict target
ln -s target link
expect_exit 0 "$PROGRAM" update link --add mine -o link
[ -L link ]
cmp expected target

# Updates that run at once lose none of each other's words.
cp dict shared
for n in 1 2 3 4 5 6 7 8; do
  echo "word$n" > "mine$n"
  "$PROGRAM" update shared --add "mine$n" -o shared 2> "err$n" &
done
wait
cat list mine[1-8] | "$PROGRAM" pack - -o expected 2> err
cmp expected shared

expect_exit 2 "$PROGRAM" words missing
expect_text err 'no such file or folder'

expect_exit 0 "$PROGRAM" --help
expect_text out usage
