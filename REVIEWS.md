# Reviews

## 2027-01-08, at 1a28648: no bug found

Tried on the built game:
- A separate model of the rules, with a full search. It agreed on the check of 1,500 small random
  lakes, and on 90,000 lines of moves, hints, undos, `breaths N`, restarts, lists and changes of lake.
- The twelve, built in and copied to a file, with one breath too few and with five numbers up to 99.
  After random moves, following the hints won each lake, and morning came at the end.
- 428 random lakes from 6 by 6 to 10 by 10. The slowest check with 99 breaths or none stated took
  2.3 s, and the sizes that README.md gives for the search's limit held.
- Odd numbers, bytes, names and arguments; files that were cut short, joined, linked or piped in; the
  game piped into itself; and a terminal, with and without NO_COLOR.

### For the owner to decide
README.md or NOTES.md allows each of these, but a player could mind. The worst is first. To try a
lake, put `lake: X`, any `breaths:` line and then each row on a line of its own.

1. **More breaths can take the hints away.** With `breaths: 19`, this lake loads at once, and `hint`
   says `Try: e bn`. After `breaths 40` or `breaths 99`, and before any move, it says `The otters
   can't tell from here.`, though the game has just accepted that number as enough. So a beginner who
   asks for more gets less help. With `breaths: 40` or `99` in the file, the lake is refused as too
   hard to check. Hints were lost on 148 of 630 large lakes that were drawn around a tight solution.

       ####o#####  ~~~~~~~o#o  ~oo~#~~o~~  ~#o~.~~#~~  ~#D.#~~#~~
       #o.~~~~o.~  ~#~~#~~#o~  ~#~~.~~oo~  ~#~~#~.~~~  ~~~~~~~~~.

2. **A number that you've just won with can be refused.** With `breaths: 99`, these moves win this
   7 by 7 lake in 12 breaths. Then `breaths 12` says `X is too hard to check with 12 breaths, so
   nothing has changed.` This bears on the open question in NOTES.md.

       ~o~~D~.  ~~~~~..  ..~~oo~  ..~.~.~  o.~.~~.  ~~o~ooo  .~~.~..

       bs s e bs s bw w n bn n e s w bw n bw e s w s e s bs n e s w bs n w s bs w s bs e n bw s w s be

3. **A full file can be silent for a minute and a half,** since the limit is for each lake. With 99
   copies of this one and no `breaths:`, the game took 92 s to start.

       o.o..~o  ~o..~~.  ~~~~~~~  ~.~.~o~  ~D..o~o  ~~~~o~~  ~ooo...

4. **A lake with only 15 squares of water can be too hard to check,** which stops the whole file. The
   message doesn't say what to mend. This one is refused with no `breaths:`, and loads at once with 99.

       o.........  ~~~.~.....  .....D..o.  ...oo.....  ~~o~....o~
       ~.......~.  ..~~......  ...o...~..  .o.......o  ~....~..o.

5. **Progress can't be got back.** `next` and `lake N` drop an unfinished lake's moves with no warning,
   and the glazed marks go when the program ends.
6. **Two good files can't always be joined.** If the second begins with a byte order mark, its `lake:`
   line looks right, but is refused with `use only lake:, intro: and breaths:, in lower case`.

## 2027-01-08, at 7552683: one small bug

### Bug: a file saved as UTF-16 is told to mend the wrong thing

    printf 'lake: Puddle\nD~\n' | iconv -t UTF-16 > tmp/mine.txt
    tmp/main --lakes tmp/mine.txt

Windows PowerShell's `>` and Notepad's "Unicode" write such files, so a friend could send one.
- **The right answer** is `glaze: line 1: save the file as UTF-8 text`, which a first line in Latin-1
  already gets. README.md says that the game "says what to mend", and only the encoding is wrong.
- **The game said** `glaze: line 1: begin a lake with lake: and its name`. In an editor, line 1 does
  just that, and typing it again won't help. The line number and the exit code of 2 are right.

### Also tried, with no bug found
- Changing 10 by 10 lakes a few squares at a time to make their check slower, in three runs of nine
  minutes. The worst took 2.6 s, within README.md's three, and none used over 210 MB.
- Following hints on 278 random lakes from 6 by 6 to 8 by 8, many after random moves. On 24, the first
  hint couldn't tell. The other 254 were won, and no hint gave up partway.
- Every number of breaths from 99 down to 1 on each of the twelve, with a hint after each.
- A hint and an undo after a million moves. Each whole session took under 3 s.
- Names with quotes, accents, emoji and other scripts, and names and intros that look like keywords.
- Overwriting and deleting the file during play. On a terminal: stopping and resuming, a resize
  signal, Ctrl-D within a line, non-blocking input and TERM=dumb.

### For the owner to decide
The six cases above still stand, since the code hasn't changed. These are smaller.

1. **A second `--lakes` silently replaces the first.** `--lakes a.txt --lakes b.txt` plays only b.txt.
2. **Morning can come over open water.** Win every lake, type `breaths 5` or another allowed number to
   play one again, and then `next`. The game says that every lake "shines like glass", as it goes by
   the glazed marks.
3. **Some names are shown badly.** A wide one, such as `琵琶湖`, pushes its breaths and `glazed` out of
   their columns in the list. An invisible direction mark, as pasted text can have, is allowed in a
   name, but a fault spells it out: `Pond\xe2\x80\x8e needs 2 breaths`.
4. **A no-break space isn't a space.** A pasted drawing that has one looks right, but is refused with
   `a row can hold only D ~ . o ^ # and spaces`.

## Mended since these reviews
The first review's cases 1, 2 and 6, the wording in its case 4, and the UTF-16 bug. As its case 1
says, a file that states plenty of breaths can still be too hard to check.
