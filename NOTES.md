# Notes

## Open questions about the spec
None.

## Rules that must always hold
These are in the player's words, and cover the twelve lakes and the player's own.

1. Ice never thaws. Banks, rocks and otter holes never change.
2. A slide always ends at the first obstacle, and the dragon is never anywhere but on ice.
3. I win when every water square but the otter holes is frozen, and never before. Only a win marks a
   lake as glazed, and morning comes only when every lake is glazed.
4. Each lake can be finished with the breaths given, even when I set them. Where my file gives none,
   it starts with the fewest that will do.
5. A breath freezes all the water in the short line ahead and nothing else, and costs exactly one of
   the breaths that are left.
6. Every line gets a reply, and it's true of the lake that I'm on: the drawing, in color or not, the
   status line, and what I'm told of a move or a refusal.
7. Taking a move back puts everything as it was. A hint, a look, a mistyped line, and a move or a
   number of breaths that's refused change nothing.
8. No line of a single character ends the game or loses more than one move, and `r` and `q` change
   nothing at all.
9. A lake has one number of breaths, the one that I last set or else its own, and the status line,
   the list and a restart all go by it. Setting it, like a restart, gives me the lake's own starting
   squares, and changes no other lake and no glazed mark.
10. The game never says that a lake can't be finished, or needs more breaths, unless that's true. It
    never refuses a number of breaths that I've won that lake with, or a higher one.
11. A hint never leads me astray, and never has me take back more moves than I must. Following the
    hints from a lake's start always wins it, whatever its breaths.
12. On one of my lakes, the check, a hint and `breaths N` each stop after a fixed amount of
    searching. A hint can only give up once I've left the hints' way, and `breaths N` only on a
    lower number. Nothing gives up on the twelve, built in or copied to a file, with any breaths or
    with none stated.
13. A line of my file that isn't UTF-8 is never blamed for anything else.

## Other rules

### Moves
- Ice and otter holes count toward the three squares that a breath reaches.
- The dragon starts on a square of ice.
- The game says when the breaths have run out, but only a hint reveals an earlier dead end.

### Typing
- Case and surrounding spaces don't matter. Up, right, down and left are also directions, and `u`,
  `h` and `?` are short for undo, hint and help. An empty line is `look`, `exit` is `quit`, and
  `lake` alone is `lakes`.
- `b` and `breath` are `breathe`. `b` joins any direction word, so `beast` and `bright` breathe east.
- Only moves can share a line, and any other word among them means that none is played. Otherwise
  they're played until one is refused, and the rest are skipped.
- A number of breaths, typed or in a file, is digits with no sign, and may have zeros in front.
  `breaths` alone, or with one word that isn't a number from 1 to 99, asks how many.

### Commands
- Asking to undo more moves than were made undoes none. Setting the breaths or changing lakes forgets
  the moves, and can't be undone.
- A refusal of `breaths N` is one line, and doesn't give away the fewest.
- The breaths that a win used leave out any that I took back. When hints take up my way, they give
  each of my breaths from the square where I breathed it.
- Every lake is open from the start. One that's been won stays marked as glazed, even after an undo.
- `next` comes round from the last lake to the first.
- Each lake's check, each hint and each `breaths N` has the whole search limit to itself. A hint that
  finds a dead end, but not how far back it began, says that it can't tell. If it finds that I've
  been stuck ever since I left the hints' way, it takes me back there.

### A file of lakes
- Byte order marks are ignored at the very start of any line, and nowhere else.
- A character is a Unicode code point, and a tab inside a name or an intro is a control character.
  Two lakes may have the same name.
- Any number of spaces may come between squares, but no tabs.
- A hundredth lake, a second dragon or a drawing over 10 by 10 is at fault on its `lake:` line.
- A line that isn't UTF-8, or holds a zero byte, is refused with `save the file as UTF-8 text`.
- A lake that's too hard to check is refused with what to try: adding a `breaths:` line, or another
  number if it has one, or drawing less water.
- The file is checked before the starting lake is looked for in it.

### The program
- The lake is in color on a terminal, unless NO_COLOR is set.
- The exit code is 0 after `quit` or the end of input, won or not, 1 if input can't be read, and 2
  for a wrong argument. A closed pipe ends the game quietly with 141. If output is lost in another
  way, as on a full disk, play goes on, and the program says so at its end and exits with 101.
