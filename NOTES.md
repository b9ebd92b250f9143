# Notes

## Open questions about the spec
None.

## Rules that must always hold
1. Ice never thaws. Banks, rocks and otter holes never change.
2. A slide always ends at the first obstacle, and the dragon is never anywhere but on ice.
3. A breath freezes all the water in the short line ahead and nothing else, and costs exactly one of
   the breaths that are left.
4. I win when every water square but the otter holes is frozen, and never before.
5. Each lake can be finished with the breaths given, even when I set them. Where my file gives none,
   it starts with the fewest that will do.
6. A move that's refused costs me nothing, and taking a move back puts everything as it was.
7. A hint never leads me astray, and never tells me to give up on a lake that I could finish.
   It never has me take back more moves than I must.
8. A lake is marked glazed only once I've won it.
9. A restart gives me the lake's own start, and the breaths that I last set or else its own. A hint,
   a look or a mistyped line changes nothing.
10. The drawing and the status line show me the true position, in color or not.
11. What I'm told of a move or a refusal is true of the lake that I see.
12. Every line gets a reply, and morning comes only when every lake is glazed.
13. `r` and `q` change nothing: my position, the moves that I can take back and my glazed lakes all
    stay.
14. No line of a single character ends the game or loses more than one move.
15. The game never says that a lake can't be finished, or needs more breaths, unless that's true.
16. Every rule of the twelve lakes holds on mine, except that a hint may say that it can't tell once
    I've left the hints' way, and a lower number of breaths may be too hard to check.
17. Checking a lake, or a hint or `breaths N` on one of mine, stops after a fixed amount of searching.
    The twelve never reach it, built in or copied to a file, with any breaths or with none stated.
18. The status line, the list and a restart always agree on how many breaths a lake has.
19. Setting the breaths never changes a lake's starting squares, any other lake, or which lakes are
    glazed.
20. A `breaths` line that doesn't begin the lake again changes nothing.
21. Following the hints from a lake's start always wins it, whatever its breaths.
22. A number of breaths that I've won a lake with, or a higher one, is never refused for that lake.
23. A line that isn't UTF-8 is never blamed for anything else.

## Other rules
- Breaths and slides come in any order, and slides are free.
- A breath reaches three squares, counting any ice and otter holes on the way.
- An otter hole never freezes. A breath blows over it, and it stops a slide.
- The dragon never walks on the bank. It starts on one square of ice, and a slide stops on the last
  ice before the bank.
- A line with a word that the game doesn't know plays none of its moves. Otherwise its moves are
  played until one is refused, and the rest are skipped.
- Case and surrounding spaces don't matter. Up, right, down and left are also directions, and `u`,
  `h` and `?` are short for undo, hint and help. An empty line is `look`, `exit` is `quit`, and
  `lake` alone is `lakes`.
- `b` and `breath` are `breathe`. `b` joins any direction word, so `beast` and `bright` breathe east.
- Restarting and quitting take a whole word. A line that is only `r` or `q` is answered with one
  line, which names the word to type. Among other words, they're words that the game doesn't know.
- Undo and hints are free and unlimited. Asking to undo more moves than were made undoes none.
  Restarting, setting the breaths or changing lakes forgets the moves, and can't be undone.
- `breaths N` refuses a number that's too few, or too hard to check, with one line that says which.
  It doesn't give away the fewest. A number may have zeros in front, as in `04`.
- The breaths that a win used leave out any that I took back. If they're fewer than the hints' way
  takes, hints on my own lake give my breaths from then on, each from the square where I breathed it.
- A hint takes the fewest slides that reach the square that it breathes from.
- `breaths` alone, or with one word that isn't a number from 1 to 99, asks how many. On any other
  line, it's a word that the game doesn't know.
- The game says when the breaths have run out, but only a hint reveals an earlier dead end.
- Every lake is open from the start. One that's been won stays marked as glazed until the program
  ends, even after an undo. Nothing is saved.
- `next` goes to the next lake that isn't glazed, and from the last lake comes round to the first.
- In a file of lakes, byte order marks are ignored at the very start of any line, and nowhere else.
  A character is a Unicode code point, and a tab inside a name or an intro is a control character.
  Breaths are digits with no sign. Any number of spaces may come between squares, but no tabs. Two
  lakes may have the same name.
- A hundredth lake, a second dragon or a drawing over 10 by 10 is at fault on its `lake:` line. A line
  that isn't UTF-8, or holds a zero byte, is refused with `save the file as UTF-8 text`. The file is
  checked before the starting lake is looked for in it.
- A lake in my file that's too hard to check is refused with what to try: adding a `breaths:` line, or
  another number if it has one, or drawing less water. A refusal during play gives no such advice.
- Each lake's check, each hint and each `breaths N` has the whole search limit to itself. A hint that
  finds a dead end, but not how far back it began, says that it can't tell. If it finds that I've
  been stuck ever since I left the hints' way, it takes me back there.
- The lake is in color on a terminal, unless NO_COLOR is set.
- The exit code is 0 after `quit` or the end of input, won or not, 1 if input can't be read, and 2
  for a wrong argument. A closed pipe ends the game quietly with 141. If output is lost in another
  way, as on a full disk, play goes on, and the program says so at its end and exits with 101.
