# The Dragon Glazes the Lake

This is a covering puzzle for the terminal, with twelve lakes and any more that you care to draw. A
young frost dragon wants each one frozen by morning. Its breath freezes the water in the three
squares ahead, but on ice it slides until it meets a bank, a rock or open water. So water is your
brake, and freezing it too early puts corners out of reach. To glaze a lake, freeze everything but
the otter holes, with the breaths that you're given.

    # # # # # # #     D  the dragon
    # o ~ ~ ~ # #     ~  water
    # . ~ ^ ~ ~ #     .  ice
    # . . . D ~ #     o  an otter hole: it stops a slide, but a breath blows over it
    # # ~ ~ ~ ~ #     ^  a rock: it stops both
    # # # # # # #     #  the bank: so does this

## Playing

Build the game and start it from the project's folder:

    stet build
    tmp/main                           # starts on the first lake
    tmp/main 6                         # starts on the sixth
    echo "be e bs s bw" | tmp/main     # wins the first

You type a line at a time, and may breathe and slide in any order. Slides, undos and hints are free.

| Type | To |
|-|-|
| `bn` `be` `bs` `bw`, or `breathe north` | breathe that way |
| `n` `e` `s` `w`, or `slide north` | slide that way |
| `be e bs` | make several moves |
| `undo`, `undo 3`, `restart` | take moves back |
| `hint` | be told the moves up to the next breath, or how far back the lake could still be won |
| `breaths 20` | begin this lake again with that many breaths, from 1 to 99 |
| `next` | go on to the next lake that isn't glazed |
| `lakes`, `lake 6` | list the lakes, or choose one |
| `look`, `help`, `quit` | see the lake, see the rules, or stop |

`restart` and `quit` can't be undone, so they take the whole word, and a lone `r` or `q` only tells
you which word to type. Nothing is saved when the program ends.

A lake keeps the breaths that you set, and a win with them counts. A number that's too few to finish
the lake is refused, and you keep your moves. Each of the twelve already comes with the fewest that
will do. They're in src/twelve.stet beside their solutions, so don't look there if you mean to play.

## Drawing your own lakes

With `--lakes FILE`, the game plays that file's lakes in place of the twelve:

```sh
cat > tmp/mine.txt <<'END'
lake: Mill Pond
intro: Mind the corner.
breaths: 3
D ~ ~ ~
# # # ~

lake: Puddle
D~
END
echo "be e bs" | tmp/main --lakes tmp/mine.txt     # wins Mill Pond
tmp/main --lakes tmp/mine.txt 2                    # starts on Puddle
```

The file is UTF-8 text with 1 to 99 lakes, and the game only reads it. Its keywords are in lower case.
- A lake begins with `lake:` and a name of 1 to 16 characters.
- `intro:` and `breaths:` may follow, once each and in either order. Names and intros can't hold
  control characters.
- Then come rows of `D ~ . o ^ #`, all of one length, with or without spaces between the squares.
  Outer rows and columns that are all bank are dropped, so you can copy a drawing from the game.
  What's left has to fit in 10 by 10, with one dragon and some water.

Blank lines, Windows line endings, byte order marks that begin a line, and spaces or tabs around a
line or a value don't matter. So you can join files, if each ends with a newline.

**A `breaths:` line sets how forgiving a lake is,** with a number from 1 to 99. Mill Pond can be won
with two breaths, so its three leave one to spare. Without that line, a lake gets the fewest that
finish it. Finding those is hard work, so stating plenty also lets you draw a larger lake.

**Every lake is checked before play.** At the first faulty one, the game exits with 2 and says what to
mend. If Mill Pond had `breaths: 1`, it would say `glaze: line 1: Mill Pond needs 2 breaths`. It also
exits with 2 if the file has no lakes or lacks the starting one, and with 1 if it can't be read.

**Searching your lakes has a limit.** To check one, give a hint on it or lower its breaths, the game
tries breaths from at most 1,500,000 positions. That's the same on every machine, and took under three
seconds on the slowest lakes that we found. Past it, the lake or the lower number is refused as `too
hard to check`, or the hint says `The otters can't tell from here.`

The limit usually allows about 30 squares of water (6 by 6) if the game has to find the fewest
breaths, and about 40 (7 by 7) if you state plenty. Water that's scattered over a lot of ice is harder.
A tight number sometimes passes where plenty doesn't, since it leaves fewer ways to try.

The game remembers one way to win each of your lakes, and hints follow it with no search, so a hint
can only give up once you've left that way. If you win with fewer breaths, your way takes its place.

## What's proved

`stet prove` proves these rules for every lake, including your own. The first four are SPEC.md's.

1. **Ice never thaws.** All that a move can do to a square is turn water to ice.
2. **A slide always ends at the first obstacle.** It crosses only ice, and is refused only if the
   dragon can't move at all.
3. **A lake is won exactly when all of its water is frozen,** apart from the otter holes. It's marked
   as glazed then and never before, and stays marked.
4. **Each lake can be finished with the breaths given,** even if you set them. The twelve meet this
   because their solutions are played as the game is built, and a wrong one stops the build.
5. **A breath freezes just the water in its line, and costs one breath.** It's refused only if none is
   left or it would freeze nothing.
6. **A slip costs you nothing.** A line's moves are played in order until one is refused. A refusal, a
   hint, a look, a lone `r` or `q` and a line that isn't understood change nothing. Undo takes back
   just the moves that you ask for. No line of one character ends the game, changes lakes or loses
   more than one move.
7. **Hints can be trusted.** A hint's moves begin a way to win, and following the hints from a lake's
   start always wins it. Unless it gives up, a hint sends you back exactly when you can no longer win,
   and by the fewest moves.
8. **Breaths are judged fairly.** Your lake starts with the number that you stated, or else the fewest.
   The game says that a lake can't be finished, or that it needs some number, only if that's true.
   `breaths N` begins this lake again and leaves the others alone. It's never refused if N is at least
   the lake's present number, or one that you've won it with.
9. **A restart or a change of lake gives you that lake's own start,** with its present breaths. `next`
   picks the first lake after this one that isn't glazed.
10. **You see the game as it is.** A look, and every line that changes the game, lays out each square
    and the dragon in their places, with the true counts of breaths and water. A win brings morning
    exactly when every lake is glazed.
11. **Working out a reply never crashes or hangs.** That leaves out running out of memory or stack, a
    lake with more water than an Int can count, and how long it takes.

## What's only tested

The proofs cover what the game decides. The rest is only tested, by `stet test --scripts`.

- **Reading.** Tests check which command a line is, beyond what rule 6 says of single characters. They
  also check the squares and breaths that are read from a file, and which line a fault is on.
- **Wording.** Tests check what you're told of a move, a refusal, a hint or a fault, and the list of
  lakes and the help.
- **Printing.** Tests check how a drawing's layout becomes symbols and colors, and the exit codes.
- **The search.** It gives up at its limit and no sooner. The twelve have no limit, and never reach it
  when they're copied to a file. None of them can be finished with fewer breaths.
- **Hints.** A hint takes the fewest slides to the square that it breathes from. It doesn't give up
  once it finds that you've been stuck ever since you left the hints' way.
- **Squares.** The proofs share the game's code for looking up a square, so only tests check that.
