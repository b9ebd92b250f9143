# Notes

## Open questions about the spec
- Which line is at fault for a second dragon, or a drawing over 10 by 10? The game takes those as
  faults of the whole lake, and names its `lake:` line, even if one row alone shows them.
- Is a file that isn't UTF-8 faulty, or one that can't be read? The game names the line and exits
  with 2.

## Rules that must always hold
1. Ice never thaws. Banks, rocks and otter holes never change.
2. A slide always ends at the first obstacle, and the dragon is never anywhere but on ice.
3. A breath freezes all the water in the short line ahead and nothing else, and costs exactly one of
   the breaths that are left.
4. I win when every water square but the otter holes is frozen, and never before.
5. Each lake can be finished with the breaths given. Where my file gives none, it can't be with
   fewer.
6. A move that's refused costs me nothing, and taking a move back puts everything as it was.
7. A hint never leads me astray, and never tells me to give up on a lake that I could finish.
   It never has me take back more moves than I must.
8. A lake is marked glazed only once I've won it.
9. A restart gives me the lake's own start and breaths. A hint, a look or a mistyped line changes
   nothing.
10. The drawing and the status line show me the true position, in color or not.
11. What I'm told of a move or a refusal is true of the lake that I see.
12. Every line gets a reply, and morning comes only when every lake is glazed.
13. `r` and `q` change nothing: my position, the moves that I can take back and my glazed lakes all
    stay.
14. No line of a single character ends the game or loses more than one move.
15. The game never says that a lake can't be finished, or needs more breaths, unless that's true.
16. Every rule of the twelve lakes holds on mine, except that a hint may say that it can't tell.
17. Checking a lake, or a hint on one of mine, stops after a fixed amount of searching. The twelve
    never reach it, built in or copied to a file, with their breaths or without.

## Other rules
- Breaths and slides come in any order, and slides are free.
- A breath reaches three squares, counting any ice and otter holes on the way.
- An otter hole never freezes. A breath blows over it, and it stops a slide.
- The dragon never walks on the bank. It starts on one square of ice, and a slide stops on the last
  ice before the bank.
- A line with a word that the game doesn't know plays none of its moves. Otherwise its moves are
  played until one is refused, and the rest are skipped.
- Case and surrounding spaces don't matter. Up, right, down and left are also directions, and `u`,
  `h` and `?` are short for undo, hint and help. An empty line is `look`, `exit` is `quit`, and
  `lake` alone is `lakes`.
- `b` and `breath` are `breathe`. `b` joins any direction word, so `beast` and `bright` breathe east.
- Restarting and quitting take a whole word. A line that is only `r` or `q` is answered with one
  line, which names the word to type. Among other words, they're words that the game doesn't know.
- Undo and hints are free and unlimited. Asking to undo more moves than were made undoes none.
  Restarting or changing lakes forgets the moves, and can't be undone.
- The game says when the breaths have run out, but only a hint reveals an earlier dead end.
- Every lake is open from the start. One that's been won stays marked as glazed until the program
  ends, even after an undo. Nothing is saved.
- `next` goes to the next lake that isn't glazed, and from the last lake comes round to the first.
- In a file of lakes, a byte order mark at the start is ignored. A character is a Unicode code point,
  and a tab inside a name or an intro is a control character. Breaths are digits with no sign. Any
  number of spaces may come between squares, but no tabs. Two lakes may have the same name.
- A hundredth lake is at fault on its `lake:` line. The file is checked before the starting lake is
  looked for in it.
- Each lake's check and each hint has the whole search limit to itself. A hint that finds a dead end,
  but not how far back it began, says that it can't tell.
- The lake is in color on a terminal, unless NO_COLOR is set.
- The exit code is 0 after `quit` or the end of input, won or not, 1 if input can't be read, and 2
  for a wrong argument. A closed pipe ends the game quietly with 141. If output is lost in another
  way, as on a full disk, play goes on, and the program says so at its end and exits with 101.
