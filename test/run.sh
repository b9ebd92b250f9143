#!/bin/sh
# Plays the built program, $PROGRAM, through a pipe. It runs in an empty folder.
set -e

expect_text() {
  grep -qF -- "$1" out || { echo "expected '$1', but got: $(tail -n 20 out)"; exit 1; }
}

printf 'be\ne\nbreathe south\nslide south\nbw\nquit\n' | "$PROGRAM" > out
expect_text 'Horseshoe Creek is glazed'
expect_text 'Good night'

# Lines have no limit on their length.
{ printf 'be'; yes ' e w' | head -n 50000 | tr -d '\n'; echo ' e bs s bw'; } | "$PROGRAM" > out
expect_text 'Horseshoe Creek is glazed'

# A hint has to look back over all of these moves to find the mistake.
{ echo 'be e be'; yes 'w e' | head -n 20000; echo hint; } | "$PROGRAM" 2 > out
expect_text 'Try: undo 40000'

# Input that can't be read is an error, and not the end of the game.
code=0
"$PROGRAM" < . > out 2>&1 || code=$?
[ "$code" = 1 ] || { echo "expected exit code 1, but got $code"; exit 1; }
expect_text 'glaze: '

# Output that was lost is reported too.
if [ -c /dev/full ]; then
  code=0
  echo be | "$PROGRAM" > /dev/full 2> out || code=$?
  [ "$code" = 101 ] || { echo "expected exit code 101, but got $code"; exit 1; }
  expect_text "couldn't write"
fi

# Once nobody is reading, the game ends quietly.
yes look | head -n 100000 | { "$PROGRAM" 2> out || echo $? > code; } | head -n 1 > /dev/null
[ "$(cat code)" = 141 ] && [ ! -s out ] || { echo "expected a quiet exit with 141"; exit 1; }
