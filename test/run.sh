#!/bin/sh
# Plays the built program, $PROGRAM, through a pipe. It runs in an empty folder.
set -e

expect_text() {
  grep -qF -- "$1" out || { echo "expected '$1', but got: $(tail -n 20 out)"; exit 1; }
}

printf 'be\ne\nbreathe south\nslide south\nbw\nquit\n' | "$PROGRAM" > out
expect_text 'Horseshoe Creek is glazed'
expect_text 'Good night'

# Lines have no limit on their length.
{ printf 'be'; yes ' e w' | head -n 50000 | tr -d '\n'; echo ' e bs s bw'; } | "$PROGRAM" > out
expect_text 'Horseshoe Creek is glazed'

# A hint has to look back over all of these moves to find the mistake.
{ echo 'be e be'; yes 'w e' | head -n 20000; echo hint; } | "$PROGRAM" 2 > out
expect_text 'Try: undo 40000'

# Input that can't be read is an error, and not the end of the game.
code=0
"$PROGRAM" < . > out 2>&1 || code=$?
[ "$code" = 1 ] || { echo "expected exit code 1, but got $code"; exit 1; }
expect_text 'glaze: '

# Output that was lost is reported too.
if [ -c /dev/full ]; then
  code=0
  echo be | "$PROGRAM" > /dev/full 2> out || code=$?
  [ "$code" = 101 ] || { echo "expected exit code 101, but got $code"; exit 1; }
  expect_text "couldn't write"
fi

# Once nobody is reading, the game ends quietly.
yes look | head -n 100000 | { "$PROGRAM" 2> out || echo $? > code; } | head -n 1 > /dev/null
[ "$(cat code)" = 141 ] && [ ! -s out ] || { echo "expected a quiet exit with 141"; exit 1; }

expect_refused() {
  code=0
  timeout 30 "$PROGRAM" --lakes "$1" < /dev/null > played 2> out || code=$?
  [ "$code" = 2 ] && [ ! -s played ] || { echo "expected no play and 2, but got $code"; exit 1; }
  expect_text "$2"
}

# The search's real limit ends the check of the largest lake, well before the timeout.
{ echo 'lake: Ocean'; echo 'D~~~~~~~~~'; yes '~~~~~~~~~~' | head -n 9; } > ocean.txt
expect_refused ocean.txt 'glaze: line 1: Ocean is too hard to check'

# The refusal says what to mend, which depends on whether the breaths were stated.
printf '%s\n' 'lake: Scatter' 'o.........' '~~~.~.....' '.....D..o.' '...oo.....' '~~o~....o~' \
  '~.......~.' '..~~......' '...o...~..' '.o.......o' '~....~..o.' > scatter.txt
expect_refused scatter.txt \
  'glaze: line 1: Scatter is too hard to check; try adding a breaths: line, or drawing less water'

printf '%s\n' 'lake: Marsh' 'breaths: 12' '~o~~D~.' '~~~~~..' '..~~oo~' '..~.~.~' 'o.~.~~.' \
  '~~o~ooo' '.~~.~..' > marsh.txt
expect_refused marsh.txt \
  'glaze: line 1: Marsh is too hard to check; try another number of breaths, or drawing less water'

# It ends a hint too. This lake is quickly solved from its start, but not after these moves.
cat > sea.txt <<'END'
lake: Sea
breaths: 99
~~~~o~~~~~
~~~~~~~~~~
~~~o~~~~~~
~~~~~~D~~^
~~~~~~~~~~
~~~~~~~~~~
~~~~~~~~~~
~^~~~~~o~~
~~~~~~~o~~
~~~~o~~~~~
END
printf 'be e bw w\nhint\nundo 4\nhint\n' | timeout 30 "$PROGRAM" --lakes sea.txt > out
expect_text "The otters can't tell from here."
expect_text 'it can still be done'

# And it ends the check of a lower number of breaths, which then costs no moves.
printf 'breaths 60\nbe e\nbreaths 36\nundo 2\n' | timeout 30 "$PROGRAM" --lakes sea.txt > out
expect_text 'Sea is too hard to check with 36 breaths, so nothing has changed.'
expect_text 'Took back 2 moves.'
expect_text 'Breaths left: 60 of 60.'

sed 's/breaths: 12/breaths: 99/' marsh.txt > easy_marsh.txt
printf 'bs\nbreaths 12\nlook\n' | timeout 30 "$PROGRAM" --lakes easy_marsh.txt | tail -n 16 > out
expect_text 'Marsh is too hard to check with 12 breaths, so nothing has changed.'
expect_text 'Breaths left: 98 of 99. Water left: 22.'

# A full file of the hardest built-in lake, each in a wide border of bank.
bank=$(yes '#' | head -n 5000 | tr -d '\n')
for number in $(seq 99); do
  echo "lake: Mere $number"
  printf "$bank%s$bank\n" '##~~~##' '#~~~~o#' 'o~~^~~~' '~~~~~~^' '#~~~~~#' '##D~~##'
done > meres.txt
"$PROGRAM" --lakes meres.txt 99 < /dev/null > out
expect_text 'Lake 99 of 99: Mere 99'
expect_text 'Breaths left: 12 of 12.'
