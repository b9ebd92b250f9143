#!/bin/sh
# Plays the built program, $PROGRAM, through a pipe. It runs in an empty folder.
set -e

expect_text() {
  grep -qF -- "$1" out || { echo "expected '$1', but got: $(tail -n 20 out)"; exit 1; }
}

printf 'be\ne\nbreathe south\nslide south\nbw\nquit\n' | "$PROGRAM" > out
expect_text 'Horseshoe Creek is glazed'
expect_text 'Good night'

# Lines have no limit on their length.
{ printf 'be'; yes ' e w' | head -n 50000 | tr -d '\n'; echo ' e bs s bw'; } | "$PROGRAM" > out
expect_text 'Horseshoe Creek is glazed'
