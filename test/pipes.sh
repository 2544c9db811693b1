#!/bin/sh
# Tests the built program, $PROGRAM, with pipes: first in everyday uses, and then in every mix of roles
# and names.
set -eu
. "$(dirname "$0")/helpers.sh"

printf '%s\n' talk walk > list
"$PROGRAM" pack list -o dict 2> err
echo stalk > mine
printf '%s\n' talk wlak > words
ln -s /dev/stdin link

# A list may come through a pipe, and isn't overwritten.
printf '%s\n' talk talked talks walk walked walks > verbs
"$PROGRAM" pack verbs -o verbs.stems 2> err
cp verbs kept
grep -v talk verbs | expect_exit 2 "$PROGRAM" pack - -o verbs
cmp verbs kept
cp verbs.stems replaced
cat verbs | expect_exit 0 "$PROGRAM" pack - -o replaced
cmp verbs.stems replaced

# A pipe whose writer failed at once doesn't cost the dictionary.
cat missing 2> /dev/null | expect_exit 2 "$PROGRAM" pack - -o replaced
expect_text err 'stemspell: -: the list has no words'
cmp verbs.stems replaced

# A dictionary that's sent down a pipe arrives with nothing added.
"$PROGRAM" pack verbs -o /dev/stdout 2> err | cat > piped
cmp verbs.stems piped

# My own list may be a pipe, and an updated dictionary may go down one.
echo stalk | expect_exit 0 "$PROGRAM" check verbs.stems mine --add /dev/stdin
cat verbs mine | "$PROGRAM" pack - -o expected 2> err
"$PROGRAM" update verbs.stems --add mine -o /dev/stdout 2> err | cat > piped
cmp expected piped

# A pipe can't be my list or my dictionary, and my document too.
echo wlak | expect_exit 2 "$PROGRAM" check verbs.stems --remove /dev/stdin
expect_text err 'stemspell: /dev/stdin: this pipe can only be read once'
cat verbs.stems | expect_exit 2 "$PROGRAM" check /dev/stdin
expect_text err 'stemspell: /dev/stdin: this pipe can only be read once'

# Prints all that a command does: its output, its exit code and the dictionary that it saves.
outcome() {
  code=0
  timeout 20 "$PROGRAM" "$@" 2>&1 || code=$?
  echo "exit $code"
  if [ -e saved ]; then cksum saved; rm saved; fi
}

refusal() {
  printf 'stemspell: %s: this pipe can only be read once\nexit 2\n' "$1"
}

expect_outcome() {
  outcome "$@" | diff expected - || { echo "that was for: $*"; exit 1; }
}

# Through a pipe, a command has to do just what it does with an ordinary file, or refuse if that would
# take a second reading. This takes the names of the dictionary and the lists in the order that counts,
# whether the input is a document too, and the command line.
try() {
  first='' uses=0
  for name in $1; do
    case $name in /* | link) first=${first:-$name} uses=$((uses + 1)) ;; esac
  done
  input=words
  case $1 in /*) input=dict ;; esac
  uses=$((uses + $2))
  shift 2

  outcome "$@" < $input > expected
  if grep -q 'read once' expected; then echo "an ordinary file was refused: $*"; exit 1; fi
  if [ -n "$first" ] && [ $uses -gt 1 ]; then refusal "$first" > expected; fi
  { cat $input 2> /dev/null || true; } | expect_outcome "$@"
}

for packed in dict /dev/stdin; do
  for added in '' mine /dev/fd/0 'mine link' 'link /dev/stdin'; do
    for removed in '' mine /dev/stdin '/dev/fd/0 link'; do
      lists=''
      for name in $removed; do lists="$lists --remove $name"; done
      for name in $added; do lists="$lists --add $name"; done
      names="$packed $added $removed"
      try "$names" 0 update $packed -o saved $lists
      for documents in words 'missing words'; do
        try "$names" 0 check $packed $lists $documents
      done
      for documents in '' --unknown - 'words -' 'missing link'; do
        try "$names" 1 check $packed $lists $documents
      done
    done
  done
done

# A named pipe is refused before anything waits for its writer, as these have none.
mkfifo fifo other
ln fifo hard
refusal fifo > expected
expect_outcome check fifo ./fifo
expect_outcome check dict --add other --remove fifo words hard
expect_outcome check dict --remove other --remove other --add fifo --remove hard words
expect_outcome update dict -o saved --remove hard --add fifo
expect_outcome check dict --add fifo <> fifo

# Different pipes may be used together, and a device isn't a pipe.
printf '%s\n' '-:1:1: talk -> walk' '-:2:1: wlak -> walk' 'exit 1' > expected
echo talk | { cat words | expect_outcome check dict --remove /dev/fd/3; } 3<&0
timeout 20 sh -c 'echo talk > fifo' &
cat words | expect_outcome check dict --remove fifo --add /dev/null --add /dev/null
wait

# Documents may share a pipe with each other, since the first of them checks it.
printf '%s\n' '-:2:1: wlak -> walk' 'exit 1' > expected
cat words | expect_outcome check dict - link
