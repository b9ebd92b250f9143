# The Dragon Glazes the Lake

A covering puzzle for the terminal, in twelve lakes. A young frost dragon wants each one frozen by
morning. Its breath freezes the water in the three squares ahead, but on ice it slides until it
meets a bank, a rock or open water. So water is your brake, and freezing it too early puts corners
out of reach. Freeze everything but the otter holes, with the breaths that you're given.

    # # # # # # #     D  the dragon
    # o ~ ~ ~ # #     ~  water
    # . ~ ^ ~ ~ #     .  ice
    # . . . D ~ #     o  an otter hole: it stops a slide, but a breath blows over it
    # # ~ ~ ~ ~ #     ^  a rock: it stops both
    # # # # # # #     #  the bank: so does this

## Playing

    stet build
    tmp/main                           # starts on the first lake
    tmp/main 6                         # or on any other
    echo "be e bs s bw" | tmp/main     # wins the first

| Type | To |
|-|-|
| `bn` `be` `bs` `bw`, or `breathe north` | breathe that way |
| `n` `e` `s` `w`, or `slide north` | slide that way, which is free |
| `be e bs` | make several moves |
| `undo`, `undo 3`, `restart` | take moves back |
| `hint` | be told the moves up to the next breath, or how far back the lake could still be won |
| `next`, `lakes`, `lake 6` | choose a lake |
| `look`, `help`, `quit` | see the lake, see the rules, stop |

The lakes are in src/puzzles.stet, beside their solutions, so don't look if you mean to play.

## What's proved, checked and tested

Proved, for any lake and any move:
- Ice never thaws. All that a move can do to a square is turn water to ice, so otter holes stay open.
- A slide crosses only ice and ends at the first obstacle. It's refused only if the dragon can't
  move at all. The dragon is always on ice.
- A breath freezes exactly the water in its line, and costs one breath. It's refused only if none is
  left or it would freeze nothing.
- A lake counts as won exactly when no water is left, apart from otter holes.
- A refused move changes nothing, and taking a move back restores the game exactly.

Checked by playing the moves through those rules:
- Each lake can be finished with the breaths given. Its solution is played when the program is
  built, and a wrong one stops the build.
- The way to win that a hint's moves are taken from is played out on every call.

Only tested:
- That a hint says "it can't be done" only when that's so, and that following hints wins.
- That no lake can be finished with fewer breaths.
- Reading commands, restarting and choosing lakes, and all that's drawn and printed.
