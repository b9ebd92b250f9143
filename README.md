# The Dragon Glazes the Lake

A covering puzzle for the terminal, in twelve lakes. A young frost dragon wants each one frozen by
morning. Its breath freezes the water in the three squares ahead, but on ice it slides until it
meets a bank, a rock or open water. So water is your brake, and freezing it too early puts corners
out of reach. Freeze everything but the otter holes, with the breaths that you're given.

    # # # # # # #     D  the dragon
    # o ~ ~ ~ # #     ~  water
    # . ~ ^ ~ ~ #     .  ice
    # . . . D ~ #     o  an otter hole: it stops a slide, but a breath blows over it
    # # ~ ~ ~ ~ #     ^  a rock: it stops both
    # # # # # # #     #  the bank: so does this

## Playing

    stet build
    tmp/main                           # starts on the first lake
    tmp/main 6                         # or on any other
    echo "be e bs s bw" | tmp/main     # wins the first

| Type | To |
|-|-|
| `bn` `be` `bs` `bw`, or `breathe north` | breathe that way |
| `n` `e` `s` `w`, or `slide north` | slide that way, which is free |
| `be e bs` | make several moves |
| `undo`, `undo 3`, `restart` | take moves back |
| `hint` | be told the moves up to the next breath, or how far back the lake could still be won |
| `next`, `lakes`, `lake 6` | choose a lake |
| `look`, `help`, `quit` | see the lake, see the rules, stop |

`restart` and `quit` can't be undone, so they take the whole word. A lone `r` or `q` only says so.

The lakes are in src/puzzles.stet, beside their solutions, so don't look if you mean to play.

## What's proved, checked and tested

Proved, for any lake and any move:
- Ice never thaws. All that a move can do to a square is turn water to ice, so otter holes stay open.
- A slide crosses only ice and ends at the first obstacle. It's refused only if the dragon can't
  move at all. The dragon is always on ice.
- A breath freezes exactly the water in its line, and costs one breath. It's refused only if none is
  left or it would freeze nothing.
- A lake counts as won exactly when no water is left, apart from otter holes.
- The count of water left is exact, and each breath lowers it by one to three.
- A refused move changes nothing, and the refusal has the true reason. Taking a move back restores
  the game exactly.

Proved of hints, in any game on any lake:
- A hint's moves are the start of a way to win, up to its first breath.
- A hint finds that it can't be done exactly when no moves, however many, could win.
- Its undo count is the fewest after which the lake can be won, and there's always such a count.

Proved of the session, for whatever command a line is read as:
- Every game is a chain of allowed moves from its lake's start.
- A line's moves are played in order up to the first refusal, and none after it.
- Undo takes back just that many moves, or none if there aren't that many.
- A restart or a choice of lake gives that lake's own start and breaths. `next` does so for the
  first lake after this one that isn't glazed, and changes nothing if there's no other.
- A hint, a look, the list, help and a line that isn't understood change nothing.
- A lake is marked glazed when it's won and never before, and stays marked.

Proved of a stray key, from the line's text, in any game:
- A line that is only `r` or `q`, in either case and with any spaces around it, changes nothing. Your
  position, the moves that you can take back and your glazed lakes all stay, and play goes on.
- No line of a single character ends the game, changes lakes or loses more than the last move.

Proved of what's shown:
- A look, and every line that changes the game, is answered with the drawing and the status of the
  game as it then is.
- The status line has the true breaths left, breaths given and water left.
- A win is shown with the morning's ending exactly when every lake is glazed.
- The drawing is laid out with every square and the dragon in their places, and nothing cut off.
  That proof stops before the layout becomes text and color codes.

Working out the reply to any line, even a hint, is proved never to crash or hang. That leaves out
running out of memory or stack, a lake with more water than an Int can count, and how long it takes.

Checked by playing the moves through the proved rules:
- Each lake has water, and can be finished with the breaths given. Its solution is played when the
  program is built, and a wrong one stops the build.

Only tested:
- Looking up the square at a row and a column, which the proofs share with the game.
- Which command a line is read as, and which lines aren't understood, beyond what's proved of a
  stray key.
- Turning the layout into text, and which symbol and color each square has. The colored drawing is
  read back from a simulated terminal.
- The account of each move and refusal, which is compared with the drawing that came before it.
- All other wording: the opening, the help, a hint's sentence, the list of lakes, the replies to `r`
  and `q`, and what `next` says when there's no other lake.
- That no lake can be finished with fewer breaths, and that following hints to the end wins.
- Reading input, printing replies, NO_COLOR and the exit codes.
