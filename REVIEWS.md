# Reviews

## 2027-01-08, at 1a28648: no bug found

Tried on the built game:
- A separate model of the rules, with a full search. It agreed on the check of 1,500 small random
  lakes, and on 90,000 lines of moves, hints, undos, `breaths N`, restarts, lists and changes of lake.
- The twelve, built in and copied to a file, with one breath too few and with five numbers up to 99.
  After random moves, following the hints won each lake, and morning came at the end.
- 428 random lakes from 6 by 6 to 10 by 10. The slowest check with 99 breaths or none stated took
  2.3 s, and the sizes that README.md gives for the search's limit held.
- Odd numbers, bytes, names and arguments; files that were cut short, joined, linked or piped in; the
  game piped into itself; and a terminal, with and without NO_COLOR.

### For the owner to decide
README.md or NOTES.md allows each of these, but a player could mind. The worst is first. To try a
lake, put `lake: X`, any `breaths:` line and then each row on a line of its own.

1. **More breaths can take the hints away.** With `breaths: 19`, this lake loads at once, and `hint`
   says `Try: e bn`. After `breaths 40` or `breaths 99`, and before any move, it says `The otters
   can't tell from here.`, though the game has just accepted that number as enough. So a beginner who
   asks for more gets less help. With `breaths: 40` or `99` in the file, the lake is refused as too
   hard to check. Hints were lost on 148 of 630 large lakes that were drawn around a tight solution.

       ####o#####  ~~~~~~~o#o  ~oo~#~~o~~  ~#o~.~~#~~  ~#D.#~~#~~
       #o.~~~~o.~  ~#~~#~~#o~  ~#~~.~~oo~  ~#~~#~.~~~  ~~~~~~~~~.

2. **A number that you've just won with can be refused.** With `breaths: 99`, these moves win this
   7 by 7 lake in 12 breaths. Then `breaths 12` says `X is too hard to check with 12 breaths, so
   nothing has changed.` This bears on the open question in NOTES.md.

       ~o~~D~.  ~~~~~..  ..~~oo~  ..~.~.~  o.~.~~.  ~~o~ooo  .~~.~..

       bs s e bs s bw w n bn n e s w bw n bw e s w s e s bs n e s w bs n w s bs w s bs e n bw s w s be

3. **A full file can be silent for a minute and a half,** since the limit is for each lake. With 99
   copies of this one and no `breaths:`, the game took 92 s to start.

       o.o..~o  ~o..~~.  ~~~~~~~  ~.~.~o~  ~D..o~o  ~~~~o~~  ~ooo...

4. **A lake with only 15 squares of water can be too hard to check,** which stops the whole file. The
   message doesn't say what to mend. This one is refused with no `breaths:`, and loads at once with 99.

       o.........  ~~~.~.....  .....D..o.  ...oo.....  ~~o~....o~
       ~.......~.  ..~~......  ...o...~..  .o.......o  ~....~..o.

5. **Progress can't be got back.** `next` and `lake N` drop an unfinished lake's moves with no warning,
   and the glazed marks go when the program ends.
6. **Two good files can't always be joined.** If the second begins with a byte order mark, its `lake:`
   line looks right, but is refused with `use only lake:, intro: and breaths:, in lower case`.
