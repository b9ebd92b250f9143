import ./lake { Spot }
import ./notation
import ./puzzle { with_limit }
import ./twelve { BuiltIn }

// Returns the reply to the last of these lines.
fn last_reply(lake: BuiltIn, lines: [Str]) -> Text {
  var session = Session.new(twelve.all, lake), reply = ""
  for line in lines { reply = session.reply(line) }
  reply
}

test "a reply tells what happened, and shows the lake and the breaths left" {
  expect last_reply(1, ["be e bs"]) == """
    The dragon breathes east and freezes 3 squares.
    The dragon slides 3 squares east and flumps into the snowy bank.
    The dragon breathes south and freezes 3 squares.

      # # # # # #
      # . . . D #
      # # # # . #
      # # # # . #
      # ~ ~ ~ . #
      # # # # # #

    Breaths left: 1 of 3. Water left: 3.
    """
}

test "each obstacle has its own way to end a slide" {
  expect last_reply(2, ["be e"]).contains("3 squares east and teeters at the water's edge.")
  expect last_reply(6, ["bn n be e"]).contains("1 square east and bonks its nose on a rock.")
  expect last_reply(6, ["bn n"]).contains("1 square north and stops nose to nose with an otter.")
}

test "a refused move is free, and ends the line" {
  reply = last_reply(1, ["be s e bs"])
  expect reply.contains(
    "can't slide south: the bank is in the way.\nSkipped the 2 moves after that."
  )
  expect reply.ends_with("Breaths left: 2 of 3. Water left: 6.")
  expect last_reply(1, ["be be"])
    .contains("can't breathe east: there's nothing to freeze within reach.")
  expect last_reply(1, ["e"]).contains("can't slide east: open water is in the way.")
}

test "a refused breath doesn't deny water that's out of reach" {
  reply = last_reply(2, ["be", "be"])
  expect reply.contains("# D . . . ~ ~ ~ #")
  expect reply.lines()[0]
    == "The dragon can't breathe east: there's nothing to freeze within reach."
}

test "a line with a mistake in it plays nothing" {
  expect last_reply(1, ["be e oops"]).contains("Type help")
  expect last_reply(1, ["be breathe"]).starts_with("Which way?")
  expect last_reply(1, ["be e oops", ""]) == last_reply(1, [""])
}

test "running out of breath isn't a win" {
  reply = last_reply(3, ["bs s be bw n bw w bs"])
  expect reply.contains("out of breath") and not reply.contains("glazed")
}

test "undo takes back moves one by one, breaths and all" {
  expect last_reply(1, ["be e bs", "undo", "look"]) == last_reply(1, ["be e", "look"])
  expect last_reply(1, ["be e bs", "undo 3", "look"]) == last_reply(1, ["look"])
  expect last_reply(1, ["be e bs", "undo 2"]).starts_with("Took back 2 moves.")
}

test "undo doesn't count refused moves, or go back past the start" {
  expect last_reply(1, ["n", "undo"]) == "There's no move to take back."
  expect last_reply(1, ["be e e", "undo 3"]) == "You've only made 2 moves on this lake."
  expect last_reply(1, ["be e", "undo 3", "look"]) == last_reply(1, ["be e", "look"])
}

test "restart begins the same lake afresh" {
  expect last_reply(2, ["be e", "restart"]) == last_reply(2, ["look"])
  expect last_reply(2, ["be e", "restart", "undo"]) == "There's no move to take back."
}

test "r and q only ask for the whole word, before a win or after it" {
  var session = Session.new(twelve.all, 1)
  for line in ["look", "be e bs", "s bw", "next", "be e"] {
    _ = session.reply(line)
    before = copy session
    for key in ["r", "  R  "] {
      expect session.reply(key) == "To begin this lake again, type the whole word: restart"
    }

    for key in ["q", "\tQ"] {
      expect session.reply(key) == "To stop playing, type the whole word: quit"
    }

    expect session == before
  }
}

test "among other words, r and q are like any unknown word" {
  puzzled = "The dragon tilts its head. Type help to see the words that it knows."
  expect last_reply(1, [each("be r", "q q", "r e")]) == puzzled
  expect last_reply(1, ["breathe r"]) == "Which way? Add north, east, south or west."
  expect last_reply(1, ["undo r"])
    == "How many moves? Type undo, or undo and a number, as in: undo 3"
  expect last_reply(1, ["lake q"]) == "The lakes are numbered from 1 to 12."
  expect last_reply(1, ["be r", "q q", "breathe r", "undo r", "lake q", "look"])
    == last_reply(1, ["look"])
}

test "setting the breaths replies as restart does and forgets the moves, even with the same number" {
  breaths = each(3, 5, 99)
  line = "breaths {breaths}"
  expected = last_reply(1, ["restart"]).replace("3 of 3", "{breaths} of {breaths}")
  expect last_reply(1, ["be e", line]) == expected
  expect last_reply(1, ["be e bs s bw", line]) == expected
  expect last_reply(1, [line, "be", "restart"]) == expected
  expect last_reply(1, [line, "lake 12", each("next", "lake 1")]) == expected
  expect last_reply(1, ["be e", line, "undo"]) == "There's no move to take back."
}

test "too few breaths are refused, and cost neither the moves nor the number that was set" {
  var session = Session.new(twelve.all, 1)
  for line in ["look", "breaths 7", "be e", "bs s bw"] {
    _ = session.reply(line)
    before = copy session
    expect session.reply("breaths 2")
      == "Horseshoe Creek can't be finished with 2 breaths, so nothing has changed."
    expect session.reply("breaths 1").contains("with 1 breath, so")
    expect session == before
  }
}

test "a number that can't be settled is refused, and isn't called too few" {
  long_reach = Puzzle.built_in("Long Reach", "", 20, "be e be", "D . . ~ ~ ~")
  var session = Session.new([with_limit(long_reach, 0)], 1)
  _ = session.reply("be")
  before = copy session
  expect session.reply("breaths 1")
    == "Long Reach is too hard to check with 1 breath, so nothing has changed."
  expect session == before
}

fn solution_of(lake: BuiltIn) -> Text { notation.write_moves(twelve.numbered(lake).solution) }

test "the list marks the lakes that were won, and the one in play" {
  expect last_reply(1, ["be e bs s bw", "restart", "lake 2", "be", "lakes"]).starts_with("""
       1  Horseshoe Creek   3 breaths  glazed
    >  2  The Crossing      4 breaths
       3  Two Stones        5 breaths
    """)
}

test "a won lake stays won as the dragon slides, and stays marked after an undo" {
  expect last_reply(1, ["be e bs s bw", "w", "undo"]).ends_with(words.go_on)
  expect last_reply(1, ["be e bs s bw w", "hint"]) == "There's nothing left to freeze here."
  expect last_reply(1, ["be e bs s bw", "undo"]).ends_with("Breaths left: 1 of 3. Water left: 3.")
  expect last_reply(1, ["be e bs s bw", "undo", "lakes"]).count("glazed") == 1
}

test "a win counts if a refusal follows it, but not if one comes before it" {
  expect last_reply(1, ["be e bs s bw bn"]).contains("breathe north: no breaths are left.\n\n")
  expect last_reply(1, ["be e bs s bw bn", "lakes"]).count("glazed") == 1
  expect last_reply(1, ["be e bs s s bw"]).contains("Skipped the 1 move after that.")
  expect last_reply(1, ["be e bs s s bw", "lakes"]).count("glazed") == 0
}

test "next passes over glazed lakes, and comes round to the first" {
  expect last_reply(1, ["next"]).starts_with("Lake 2 of 12")
  expect last_reply(1, ["be e bs s bw", "lake 12", "next"]).starts_with("Lake 2 of 12")
}

test "morning comes only when every lake is glazed, whichever is the last" {
  var session = Session.new(twelve.all, each(1..=twelve.all.size))
  for _ in 1..twelve.all.size {
    expect session.reply(solution_of(session.number)).ends_with(words.go_on)
    _ = session.reply("next")
  }

  expect session.reply("next") == words.last_lake
  expect session.reply(solution_of(session.number)).ends_with(words.morning)
  expect session.reply("next") == words.morning
}

fn puddles(count: Number) -> Lakes {
  List.filled_by(count, index => Puzzle.built_in("Puddle {index + 1}", "", 1, "be", "D ~"))
}

test "the heading, lake N, next and morning go by the session's own lakes" {
  count: Number = each(1, 2, 13, 99)
  var session = Session.new(puddles(count), count)
  expect session.reply("lake {count + 1}") == "The lakes are numbered from 1 to {count}."
  for lake in 1..count {
    expect session.reply("next").starts_with("Lake {lake} of {count}: Puddle {lake}\n\n  # #")
    expect session.reply("be").ends_with(words.go_on)
  }

  expect session.reply("lake {count}").starts_with("Lake {count} of {count}: Puddle {count}\n")
  expect session.reply("next") == words.last_lake
  expect session.reply("be").ends_with(words.morning)
}

test "the list says 1 breath, and keeps its columns" {
  etang = Puzzle.built_in("Étang", "", 10, "be", "D ~")
  var session = Session.new(puddles(2) + [etang], 2)
  for line in ["be", "next", "be"] { _ = session.reply(line) }
  expect session.reply("lakes") == """
       1  Puddle 1          1 breath
       2  Puddle 2          1 breath   glazed
    >  3  Étang            10 breaths  glazed
    """
}

test "a hint can be typed as it's printed, and asking for one is free" {
  expect last_reply(2, ["be", "hint"]).ends_with("Try: e bn")
  expect last_reply(2, ["be e be e w", "hint"]).ends_with("Try: undo 2")
  expect last_reply(2, ["be", "hint", "look"]) == last_reply(2, ["be", "look"])
}

test "a hint that can't be settled says so, and changes nothing" {
  var session = Session.new([with_limit(twelve.numbered(12), 5)], 1)
  _ = session.reply("bn n")
  before = copy session
  expect session.reply("hint") == "The otters can't tell from here."
  expect session == before
}

fn Session.follow_hint(edit self) -> Text {
  advice = @reply("hint")
  @reply(advice.cut_text("Try: ").1 else panic("a hint gave nothing to type"))
}

test "typing each hint as it's printed spends one breath, and wins any lake" {
  lake: BuiltIn = each(1..=twelve.all.size)
  var session = Session.new(twelve.all, lake)
  for left in reverse 0..twelve.numbered(lake).start.breaths {
    expect session.follow_hint().contains("Breaths left: {left} of")
  }

  expect session.game.position.is_won()
}

test "help repeats the rules, and a bad number is explained for its own command" {
  expect last_reply(1, ["help"]) == words.help
  expect last_reply(1, ["undo 0"]).starts_with("How many moves?")
  expect last_reply(1, ["lake 13"]) == "The lakes are numbered from 1 to 12."
}

// A line for tests to generate. Random moves seldom win, so `solve` picks one of a few ways that
// the test has ready.
type Step =
  | moves(Moves)
  | solve(u8)
  | undo(UpToThree)
  | restart
  | breaths(u8)
  | next
  | lake(UpToThirteen)
  | lakes
  | hint
  | help
  | typo
  | r
  | q

type Moves = List<Move> where 1 <= it.size <= 6
type UpToThree = Int where 0 <= it <= 3
type UpToThirteen = Int where 0 <= it <= 13

fn Step.line(self, ways: [List<Move>]) -> Text {
  match self {
    :moves(moves) => notation.write_moves(moves)
    :solve(pick) => notation.write_moves(picked(ways, pick))
    :undo(count) => "undo {count}"
    :breaths(count) => "breaths {count}"
    :lake(number) => "lake {number}"
    else => "{self}"
  }
}

fn picked(ways: [List<Move>], pick: u8) -> [Move] { ways[pick % ways.size] }

// A lake's solution, whole and then less one or two moves at its end.
fn ways_on(lake: BuiltIn) -> List<List<Move>> {
  solution = twelve.numbered(lake).solution
  List.filled_by(3, left_out => copy solution[..solution.size - left_out])
}

test "in any run, all but a typo is understood, and every reply fits 80 columns" (
  steps: List<Step>,
) {
  var session = Session.new(twelve.all, 1)
  for step in steps {
    reply = session.reply(step.line(ways_on(session.number)))
    expect (reply == words.not_understood(:unknown_word)) == (step is :typo)
    expect reply.lines().all(line => line.size <= 80)
  }
}

// The session again, as a plain list of positions.
type Model {
  lake: BuiltIn,
  positions: List<Position>,
  won: List<BuiltIn> = [],
  chosen_breaths: Map<BuiltIn, Size> = Map(),
}

fn Model.position(self) -> read Position { @positions[@positions.size - 1] }

fn Model.breaths_of(self, lake: BuiltIn) -> Size {
  @chosen_breaths.get(lake) else twelve.numbered(lake).start.breaths
}

fn Model.begin(edit self, lake: BuiltIn) {
  @lake = lake
  @positions = [twelve.numbered(lake).start.with_breaths(@breaths_of(lake))]
}

fn Model.play(edit self, moves: [Move]) {
  for move in moves {
    next = @position().after(move) catch _ { break }
    if next.is_won() { @won.push(@lake) }
    @positions.push(next)
  }
}

fn Model.act(edit self, step: Step) {
  match step {
    :moves(moves) => @play(moves)
    :solve(pick) => @play(picked(ways_on(@lake), pick))
    :undo(count) => if count < @positions.size { @positions.truncate(@positions.size - count) }
    :lake(lake) => if 1 <= lake <= 12 { @begin(lake) }
    :restart => @begin(@lake)
    :breaths(count) => {
      // Each of the twelve comes with the fewest breaths that finish it.
      if twelve.numbered(@lake).start.breaths <= count <= 99 {
        @chosen_breaths[@lake] = count
        @begin(@lake)
      }
    }
    :next => {
      numbers = List.filled_by(twelve.all.size, index => index + 1)
      others = numbers[@lake..] + numbers[..@lake - 1]
      if others.find_where(lake => not @won.has(lake)) is some(at) { @begin(others[at]) }
    }
    :lakes | :hint | :help | :typo | :r | :q => {}
  }
}

// Reads a reply as the player does, and counts the water in its drawing.
fn Model.expect_shown_in(self, reply: Str) {
  position = @position()
  [_, drawing, status, ..] = reply.split_text("\n\n").list() else panic("no lake is shown")
  for row, line in drawing.lines() {
    for column, symbol in line.words().list() {
      spot = Spot { row: row - 1, column: column - 1 }
      expect symbol == if spot == position.dragon { "D" } else { "{position.lake.at(spot).symbol}" }
    }
  }

  water = drawing.count("~")
  given = @positions[0].breaths
  expect drawing.count("D") == 1
  expect status.lines()[0] == "Breaths left: {position.breaths} of {given}. Water left: {water}."
  expect status.contains("{twelve.numbered(@lake).name} is glazed") == (water == 0)
  expect status.contains("out of breath") == (water > 0 and position.breaths == 0)

  is_all_won = Set.of(@won).size == twelve.all.size
  expect reply.ends_with(words.go_on) == (water == 0 and not is_all_won)
  expect reply.ends_with(words.morning) == (water == 0 and is_all_won)
}

type Steps = List<Step> where it.size <= 24

test "what the player sees agrees with a plain model" (first: BuiltIn, steps: Steps) {
  var session = Session.new(twelve.all, first)
  var model = Model { lake: first, positions: [twelve.numbered(first).start] }
  for step in steps {
    before = copy model
    reply = session.reply(step.line(ways_on(model.lake)))
    model.act(step)
    expect not session.has_quit
    if model != before { model.expect_shown_in(reply) }

    look = session.reply("look")
    expect look.starts_with("Lake {model.lake} of 12: {twelve.numbered(model.lake).name}\n")
    model.expect_shown_in(look)

    list = session.reply("lakes").lines()
    expect list.size == twelve.all.size
    for index, line in list {
      expect line.starts_with(">") == (index + 1 == model.lake)
      expect line.contains(" {model.breaths_of(index + 1)} breaths")
      expect line.ends_with("glazed") == model.won.has(index + 1)
    }
  }
}

// Ways to win Two Ends, with two to four breaths.
table Win   | moves: Str {
  direct    | "e be w bw"
  wandering | "w e w e be w e w bw e"
  loose     | "bw e w bw e be"
  wasteful  | "be bw e be w bw"
}

// The steps that bear on the breaths of two copies of that lake.
type TwoEndsStep = Step where it is :solve(_) | :undo(1) | :restart | :breaths(1..=5) | :lake(1..=2)
type TwoEndsSteps = List<TwoEndsStep> where it.size <= 12

test "a lake takes any breaths that I've won it with, and hints then win it" (steps: TwoEndsSteps) {
  // It comes with the wasteful way, and its limit lets no search find a better one.
  two_ends =
    with_limit(Puzzle.built_in("Two Ends", "", 9, Win.wasteful.moves, "~ ~ ~ . . D . . ~ ~ ~"), 0)
  wins = Win.all.map(win => notation.parse_moves(win.moves))
  var session = Session.new([two_ends, two_ends], 1), enough = [4, 4]
  for step in steps {
    if step is :solve(_) { _ = session.reply("restart") }
    _ = session.reply(step.line(wins))

    game = session.game
    edit fewest = enough[session.number - 1]
    if game.position.is_won() {
      fewest = min(fewest, game.past[0].breaths - game.position.breaths)
    }

    for count in [1, 2, 3, 4, 99] {
      var trial = copy session
      is_taken = trial.reply("breaths {count}").contains("Breaths left: {count} of {count}.")
      expect is_taken == (count >= fewest)

      // One slide reaches either end, so a hint with more has wandered.
      while is_taken and not trial.game.position.is_won() {
        expect trial.follow_hint().count("The dragon slides") <= 1
      }
    }
  }
}
