# The Dragon Glazes the Lake

A covering puzzle for the terminal, in twelve lakes. A young frost dragon wants each one frozen by
morning. Its breath freezes the water in the three squares ahead, but on ice it slides until it
meets a bank, a rock or open water. So water is your brake, and freezing it too early puts corners
out of reach. Freeze everything but the otter holes, with the breaths that you're given.

    # # # # # # #     D  the dragon
    # o ~ ~ ~ # #     ~  water
    # . ~ ^ ~ ~ #     .  ice
    # . . . D ~ #     o  an otter hole: it stops a slide, but a breath blows over it
    # # ~ ~ ~ ~ #     ^  a rock: it stops both
    # # # # # # #     #  the bank: so does this

## Playing

    stet build
    tmp/main                           # starts on the first lake
    tmp/main 6                         # or on any other
    echo "be e bs s bw" | tmp/main     # wins the first

| Type | To |
|-|-|
| `bn` `be` `bs` `bw`, or `breathe north` | breathe that way |
| `n` `e` `s` `w`, or `slide north` | slide that way, which is free |
| `be e bs` | make several moves |
| `undo`, `undo 3`, `restart` | take moves back |
| `breaths 20` | begin this lake again with that many breaths, from 1 to 99 |
| `hint` | be told the moves up to the next breath, or how far back the lake could still be won |
| `next`, `lakes`, `lake 6` | choose a lake |
| `look`, `help`, `quit` | see the lake, see the rules, stop |

`restart` and `quit` can't be undone, so they take the whole word. A lone `r` or `q` only says so.

A lake keeps the breaths that you set until you set others or the program ends, and a win with them
counts. Every lake can be finished, so a number that's too few is refused, and you keep your moves:
`Horseshoe Creek can't be finished with 2 breaths, so nothing has changed.` Each of the twelve already
comes with the fewest that will do. Once you've won a lake, the number of breaths that you used, or
any higher one, is taken for it until the program ends.

The lakes are in src/twelve.stet, beside their solutions, so don't look if you mean to play.

## Lakes of your own

`--lakes FILE` plays that file's lakes in place of the twelve:

    cat > tmp/mine.txt <<'END'
    lake: Mill Pond
    intro: Mind the corner.
    breaths: 3
    D ~ ~ ~
    # # # ~

    lake: Puddle
    D~
    END
    echo "be e bs" | tmp/main --lakes tmp/mine.txt     # wins Mill Pond
    tmp/main --lakes tmp/mine.txt 2                    # starts on Puddle

The file is UTF-8 text with 1 to 99 lakes, and is only read. Blank lines, Windows line endings, byte
order marks that begin a line, and spaces or tabs around a line or a value don't matter. So files that
end their last lines can be joined. Each lake has these, with the words in lower case:
- `lake:` and a name of 1 to 16 characters.
- If you like, `intro:` and `breaths:`, once each and in either order. Names and intros hold no
  control characters. Breaths run from 1 to 99. Without them, a lake gets the fewest that finish it.
- Rows of `D ~ . o ^ #`, all of one length, with or without spaces between. Outer rows and columns
  that are all bank are dropped, so you can copy a drawing from the game. What's left is 10 by 10 at
  most, with one dragon and some water.

Every lake is checked before play. At the first faulty one, the game exits with 2 and says what to
mend, as in `glaze: line 7: Crossroads needs 4 breaths`. It also exits with 2 if the file has no
lakes or lacks the starting one, and with 1 if it can't be read.

**The search's limit.** Checking one lake, giving one hint on it or lowering its breaths tries breaths
from at most 1,500,000 positions. That's the same on every machine, and took under three seconds on
the slowest lakes that we found. Past it, the lake or the lower number is refused as `too hard to
check`, or the hint says `The otters can't tell from here.` The twelve lakes never reach it.

The game remembers one way to win each of your lakes, and hints give that way with no search for as
long as you keep to it. So a hint can only give up once you've left it. If you win with fewer
breaths, your way takes its place, without any needless slides.

It usually allows about 30 squares of water (6 by 6) if the game has to find the fewest breaths, and
about 40 (7 by 7) if you state plenty. Water that's scattered over a lot of ice is harder. A tight
number of breaths sometimes passes the check where plenty doesn't, since it leaves fewer ways to try.

## What's proved, checked and tested

The proofs cover what the game decides. Unless a rule below says otherwise, reading what you type and
putting the answer into words are only tested.

On your own lakes, a search may give up, with `too hard to check` or `The otters can't tell from
here.` Its other answers are proved true, but that it gives up only at its limit is only tested.

Proved, for any lake and any move:
- Ice never thaws. All that a move can do to a square is turn water to ice, so otter holes stay open.
- A slide crosses only ice and ends at the first obstacle. It's refused only if the dragon can't
  move at all. The dragon is always on ice.
- A breath freezes exactly the water in its line, and costs one breath. It's refused only if none is
  left or it would freeze nothing.
- A lake counts as won exactly when no water is left, apart from otter holes.
- The count of water left is exact, and each breath lowers it by one to three.
- A refused move changes nothing, and the refusal has the true reason. Taking a move back restores
  the game exactly.

Proved of hints, in any game on any lake:
- A hint's moves are the start of a way to win, up to its first breath.
- Playing just what the hints say, from a lake's start, always wins it, whatever its breaths.
- Unless it gives up, a hint tells you to go back exactly when you can no longer win.
- It has you take back the fewest moves that let you win again.
- It never gives up on a lake that has no search limit. That the built-in twelve have no limit is only
  tested.

Proved of your own lakes, from the squares and the breaths that were read:
- Any lake that the game lets you play has water, and can be finished with its breaths.
- It starts with the breaths that you gave. Where you gave none, it can't be finished with fewer.
- A lake is refused with `can't be finished` only if no number of breaths will do.
- It's refused with `needs K breaths` only if you gave fewer, and K is the fewest that will do.
- All else that's proved here holds on your lakes as on the twelve.

Proved of the commands:
- Every game is a chain of allowed moves from its lake's start.
- A line's moves are played in order up to the first refusal, and none after it.
- Undo takes back just that many moves, or none if there aren't that many.
- A restart or a choice of lake gives that lake's own start and its present breaths. `next` does so
  for the first lake after this one that isn't glazed, and changes nothing if there's no other.
- A hint, a look, the list, help and a line that isn't understood change nothing.
- A lake is marked glazed when it's won and never before, and stays marked.

Proved of `breaths N`:
- It begins this lake again with N breaths, or else changes nothing. The lake can still be
  finished from its start.
- It never changes a lake's starting squares, any other lake, or which lakes are glazed.
- No other command changes the breaths that a lake has, and the status line and a restart go by them.
  That the list shows the same number is only tested.
- A number is refused as too few only if you couldn't win with it, and as too hard to check only on a
  lake that has a search limit.
- The lake's present number, or a higher one, is never refused.
- Nor is a number that you've won the lake with, or a higher one, whatever you've typed since.

Proved of a stray key, including how the line is read:
- A line that is only `r` or `q`, in either case and with any spaces around it, changes nothing. Your
  position, the moves that you can take back and your glazed lakes all stay, and play goes on.
- No line of a single character ends the game, changes lakes or loses more than the last move.

Proved of what's shown:
- A look, and every line that changes the game, is answered with the drawing and the status of the
  game as it then is.
- The status line has the true breaths left, breaths given and water left.
- A win is shown with the morning's ending exactly when every lake is glazed.
- The drawing is laid out with every square and the dragon in their places, and nothing cut off.
  That proof stops before the layout becomes text and color codes.

Working out the reply to any line, even a hint, is proved never to crash or hang. That leaves out
running out of memory or stack, a lake with more water than an Int can count, and how long it takes.

Checked by playing the moves through the proved rules:
- Each of the twelve has water, and can be finished with the breaths given. Its solution is played
  when the program is built, and a wrong one stops the build.

Only tested:
- Looking up the square at a row and a column, which the proofs share with the game.
- Which command a line is read as, and which lines aren't understood, beyond what's proved of a
  stray key.
- Turning the layout into text, and which symbol and color each square has. The colored drawing is
  read back from a simulated terminal.
- The account of each move and refusal, which is compared with the drawing that came before it.
- All other wording: the opening, the help, a hint's moves or count as they're printed, the list of
  lakes, the replies to `r` and `q`, the refusals of `breaths`, and what `next` says when there's no
  other lake.
- That none of the twelve can be finished with fewer breaths.
- That a hint takes the fewest slides that reach its breath.
- That a hint doesn't give up once it finds that you've been stuck ever since you left the hints' way.
- Reading a file of lakes, which line a fault is on, and turning the check's finding into a message.
- That a search stops at its limit, and that the twelve never reach it when they're copied to a file,
  whatever your moves and breaths.
- Reading input, printing replies, NO_COLOR and the exit codes.
