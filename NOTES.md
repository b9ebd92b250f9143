# Notes

## Open questions about the spec
- **Must breaths and slides take strict turns?** The spec says that the player "alternates" them, but
  only counts breaths. Here they come in any order, and slides are free. With strict turns, lakes 2,
  6 to 10 and 12 couldn't be finished, and would need redrawing. If only two breaths in a row were
  forbidden, all twelve still could.
- **Should one key be able to lose progress?** Here `r` restarts with no undo, and `q` quits and
  forgets the glazed lakes. They're beside the slides `e` and `w` on the keyboard, `r` could be meant
  as "right", and the help lists neither. The alternative is to require the whole words.
- **Should `beast` and `bright` be moves?** Here both breathe east, which can be undone. The
  alternative is to join `b` only to `n`, `e`, `s` and `w`.
- **Can an otter hole freeze?** Here it can't. A breath blows over it, and it stops a slide as any
  open water does. So no lake is lost by icing an otter in. If it stopped a breath too, lakes 4, 8 and
  10 couldn't be finished.
- **Can the dragon walk on the bank?** Here it can't, or every corner would be in reach. It starts
  on one square of ice, and a slide stops on the last ice before the bank.
- **How long is "a short line"?** Three squares, counting any ice and otter holes on the way. With
  two, no lake could be finished, and with four, only half of them.

## Rules that must always hold
1. Ice never thaws. Banks, rocks and otter holes never change.
2. A slide always ends at the first obstacle, and the dragon is never anywhere but on ice.
3. A breath freezes all the water in the short line ahead and nothing else, and costs exactly one of
   the breaths that are left.
4. I win when every water square but the otter holes is frozen, and never before.
5. Each lake can be finished with the breaths given.
6. A move that's refused costs me nothing, and taking a move back puts everything as it was.
7. A hint never leads me astray, and never tells me to give up on a lake that I could finish.
   It never has me take back more moves than I must.
8. A lake is marked glazed only once I've won it.
9. A restart gives me the lake's own start and breaths. A hint, a look or a mistyped line changes
   nothing.
10. The drawing and the status line show me the true position, in color or not.
11. What I'm told of a move or a refusal is true of the lake that I see.
12. Every line gets a reply, and morning comes only when every lake is glazed.

## Other rules
- A line with a word that the game doesn't know plays none of its moves. Otherwise its moves are
  played until one is refused, and the rest are skipped.
- Case doesn't matter. Up, right, down and left are also directions, and `u`, `r`, `h`, `q` and `?`
  are short for undo, restart, hint, quit and help. An empty line is `look`, `exit` is `quit`, and
  `lake` alone is `lakes`. `b` and `breath` are `breathe`, and `b` joins any direction, as in `beast`.
- Undo and hints are free and unlimited. Asking to undo more moves than were made undoes none.
  Restarting or changing lakes forgets the moves, and can't be undone.
- The game says when the breaths have run out, but only a hint reveals an earlier dead end.
- Every lake is open from the start. One that's been won stays marked as glazed until the program
  ends, even after an undo. Nothing is saved.
- `next` goes to the next lake that isn't glazed, and from the last lake comes round to the first.
- The lake is in color on a terminal, unless NO_COLOR is set.
- The exit code is 0 after `quit` or the end of input, won or not, 1 if input can't be read, and 2
  for a wrong argument. A closed pipe ends the game quietly with 141. If output is lost in another
  way, as on a full disk, play goes on, and the program says so at its end and exits with 101.
