#!/bin/sh
# Tests the output and exit codes of the built program, $PROGRAM. It runs in an empty folder.
set -eu

# Runs a command, saves what it prints in the files out and err, and checks its exit code.
expect_exit() {
  expected_code=$1
  shift
  code=0
  "$@" > out 2> err || code=$?
  if [ "$code" != "$expected_code" ]; then
    echo "$*: expected exit code $expected_code, but got $code: $(cat err)"
    exit 1
  fi
}

expect_text() {
  grep -qF -- "$2" "$1" || { echo "expected '$2' in $1, but got: $(cat "$1")"; exit 1; }
}

echo 'The whale, the whale!' > sea
echo 'The farm.' > land
expect_exit 0 "$PROGRAM" sea land
expect_text out '2  50.00%  whale'

# A named pipe has no size, and can only be read once.
mkfifo pipe
cat sea > pipe &
expect_exit 0 "$PROGRAM" pipe - < land
expect_text out '4          2  pipe'
expect_text out '2          2  standard input'

# So it can't be both collections. This one has no writer, and a program that opens it waits.
for operands in '/dev/stdin /dev/stdin' '- /dev/stdin' 'pipe pipe'; do
  echo a b c | expect_exit 2 timeout 20 "$PROGRAM" $operands
  expect_text err 'tally: both collections are the same pipe'
  [ ! -s out ]
done

# Words that are longer than a share are kept apart, even if one is the beginning of the other.
head -c 5000000 /dev/zero | tr '\0' a > word
{ cat word; echo; cat word; echo a; cat word; echo A; } > huge
expect_exit 0 "$PROGRAM" huge land
head -3 out > totals
expect_text totals '3          2  huge'

# A link is followed if the command names it, but not inside a folder.
mkdir books
cp sea books/sea
ln -s ../land books/land
ln -s books shelf
expect_exit 1 "$PROGRAM" shelf land
expect_text out '4          2  shelf'
expect_text err 'shelf/land: skipped'

ln -s ../land 'books/my link'
expect_exit 1 "$PROGRAM" books books
printf "tally: books/%s: skipped, since it isn't a regular file\n" land 'my link' | cmp - err

expect_exit 2 "$PROGRAM" sea missing
expect_text err 'no such file or folder'

expect_exit 0 "$PROGRAM" --help
expect_text out usage
