// The conversation with the player: a line comes in, and a reply goes out.
import colors { ColorSupport }
import ./bounds { Breaths, Lakes, Number }
import ./command { BadNumber, Count, NeedsWholeWord }
import ./game { Game }
import ./hint
import ./notation { NotationError }
import ./picture
import ./position { Move, Position, breaths_in }
import ./puzzle { Puzzle }
import ./words

pub type Session {
  lakes: Lakes,
  number: Number,  // The lake in play.
  game: Game,      // The moves that have been made on it.
  palette: ColorSupport,
  glazed: Set<Number> = Set(),  // The lakes that have been won since the program started.
  pub readonly has_quit: Bool = false,
}
  // The game began at the start of one of these lakes, and only they are ever marked.
  claim @number <= @lakes.size and @game.start() == @lakes[@number - 1].start
  claim every lake in @glazed { lake <= @lakes.size }

  // Only a lake's breaths and its solution can change. `reply` says when they do.
  claim every pub method {
    @lakes.size == (old @lakes).size
      and every at, puzzle in @lakes { puzzle.is_same_lake((old @lakes)[at]) }
  }

  // A win is never left unmarked, even one that an undo could bring back.
  claim if @game.position.is_won() or any earlier in @game.past { earlier.is_won() } {
    @glazed.has(@number)
  }

  // A lake is only marked while it's in play and won, and no mark is ever lost.
  claim every pub method {
    every lake: Number {
      @glazed.has(lake)
        == ((old @glazed).has(lake) or (lake == @number and @game.position.is_won()))
    }
  }

  // A number of breaths that has won a lake, or a higher one, is never refused for it. That's
  // because `Puzzle.with_breaths` takes as many as the lake's solution does, which are no more than
  // a win used, and never rise.
  claim if @game.position.is_won() {
    breaths_in(@lakes[@number - 1].solution) <= @game.start().breaths - @game.position.breaths
  }

  claim every pub method {
    every at, puzzle in @lakes {
      breaths_in(puzzle.solution) <= breaths_in((old @lakes)[at].solution)
    }
  }

pub fn Session.new(
  take lakes: Lakes,
  first_lake: Number,
  palette: ColorSupport = :plain,
) -> Session {
  require first_lake <= lakes.size
  claim result.lakes == lakes and result.is_at_start_of(first_lake)
  claim result.glazed.is_empty() and not result.has_quit

  Session { game: Game.new(lakes[first_lake - 1].start), lakes, number: first_lake, palette }
}

fn Session.puzzle(self) -> read Puzzle { @lakes[@number - 1] }

pub fn Session.opening(self) -> Text { "{words.welcome}\n\n{words.help}\n\n{@overview()}" }

// Whether that lake is in play with its own squares, dragon and breaths, and no move to take back.
spec fn Session.is_at_start_of(self, lake: Number) -> Bool {
  puzzle = @lakes.get(lake - 1) else return false
  @number == lake and @game.position == puzzle.start and @game.past.is_empty()
}

// The position that these moves start from, and each one that they reach before any is refused.
spec fn trail(from: Position, moves: [Move]) -> [Position] {
  if moves.first() is some(move) and from.after(move) returns next {
    [from] + trail(next, moves[1..])
  } else {
    [from]
  }
}

// Whether `to` is the first lake after `from` that isn't glazed, going on from the last to the
// first.
spec fn is_next(from: Number, to: Number, last: Number, glazed: Set<Number>) -> Bool {
  to != from and not glazed.has(to) and every lake in 1..=last {
    is_passed = if from < to { from < lake < to } else { lake > from or lake < to }
    if is_passed { glazed.has(lake) }
  }
}

// Whether the lakes are as they were, apart from the solution of one that's in play and won.
spec fn Session.keeps_lakes_but_for_a_win(self, before: Lakes) -> Bool {
  @lakes.size == before.size and every at, puzzle in @lakes {
    if at == @number - 1 and @game.position.is_won() {
      puzzle.is_same_lake(before[at]) and puzzle.start == before[at].start
    } else {
      puzzle == before[at]
    }
  }
}

// Most of these claims start from what `command.parse` makes of the line. That's only tested, apart
// from what it claims of a single character.
pub fn Session.reply(edit self, line: Str) -> Text {
  spec was = old @game
  spec last = (old @lakes).size

  // Every line gets a reply.
  claim never panics except ["deep recursion", prelude.Slice.sum]
  claim terminates

  // A mistyped line changes nothing, and nor does asking for a hint, a look, the list or help.
  claim if command.parse(line, last) fails { identical(self, old self) }
  claim if command.parse(line, last) returns :hint | :look | :list_lakes | :help {
    identical(self, old self)
  }

  // A line's moves are played in order up to the first refusal, and each can be taken back.
  claim if command.parse(line, last) returns :moves(moves) {
    @number == old @number and @game.history() == was.past + trail(was.position, moves)
  }

  // Undo takes back just that many moves, or none if there aren't that many.
  claim if command.parse(line, last) returns :undo(count) {
    if count <= was.past.size {
      @number == old @number and @game.history() == was.past[..=was.past.size - count]
    } else {
      identical(self, old self)
    }
  }

  // Restarting or choosing a lake gives that lake's own start and breaths.
  claim if command.parse(line, last) returns :restart { @is_at_start_of(old @number) }
  claim if command.parse(line, last) returns :go_to_lake(number) { @is_at_start_of(number) }

  // Setting the breaths begins this lake again with that many, or else changes nothing.
  claim if command.parse(line, last) returns :set_breaths(count) {
    if (old self).puzzle().with_breaths(count) returns _ {
      @is_at_start_of(old @number) and @game.position.breaths == count
    } else {
      identical(self, old self)
    }
  }

  // It never changes any other lake, or which lakes are glazed.
  claim if command.parse(line, last) returns :set_breaths(_) {
    identical(@glazed, old @glazed) and every at, puzzle in @lakes {
      if at != old @number - 1 { puzzle == (old @lakes)[at] }
    }
  }

  // Whatever is typed, the player is never left on a lake that was hopeless from its start.
  claim not @game.history()[0].is_lost()

  // Only setting the breaths changes a lake, except that a win may become that lake's solution.
  claim if not (command.parse(line, last) returns :set_breaths(_)) {
    @keeps_lakes_but_for_a_win(old @lakes)
  }

  // Next starts the nearest other lake that isn't glazed. If there's none, it changes nothing.
  claim if command.parse(line, last) returns :next_lake {
    if every lake in 1..=last { lake == old @number or @glazed.has(lake) } {
      identical(self, old self)
    } else {
      @is_at_start_of(@number) and is_next(old @number, @number, last, @glazed)
    }
  }

  // A look shows the game as it now is, and so does every line that changes it.
  claim if command.parse(line, last) returns :look
      or @game != was
      or @number != old @number
      or @lakes != old @lakes {
    result.ends_with(@view())
  }

  // The list is made from the same lakes that a restart and the status line go by.
  claim if command.parse(line, last) returns :list_lakes {
    result == words.lake_list(@lakes, @number, @glazed)
  }

  // A hint is about the game as it now is.
  claim if command.parse(line, last) returns :hint {
    result == words.advice(hint.for_game(@game, @puzzle()))
  }

  // Only quit ends the session.
  claim if command.parse(line, last) returns asked {
    @has_quit == (old @has_quit or asked is :quit)
  }

  // A lone r or q changes nothing.
  claim if line.lower_ascii().words().list() is ["r" | "q"] { identical(self, old self) }

  // No line of a single character ends the game or loses more than one move.
  claim if line.char_count() == 1 {
    @has_quit == old @has_quit
      and @number == old @number
      and @game.history().size >= was.past.size
      and @game.history()[..was.past.size] == was.past
  }

  asked = command.parse(line, @lakes.size) catch e {
    return match e {
      NotationError(error) => words.not_understood(error)
      BadNumber(kind) => words.bad_number(kind, @lakes.size)
      NeedsWholeWord(word) => words.ask_for_whole_word(word)
    }
  }

  match asked {
    :moves(moves) => @play(moves)
    :undo(count) => @undo(count)
    :restart => @begin(@number)
    :set_breaths(breaths) => @set_breaths(breaths)
    :hint => words.advice(hint.for_game(@game, @puzzle()))
    :next_lake => @begin_next()
    :go_to_lake(number) => @begin(number)
    :list_lakes => words.lake_list(@lakes, @number, @glazed)
    :look => @overview()
    :help => words.help
    :quit => {
      @has_quit = true
      words.goodbye
    }
  }
}

// Stops at a refused move, since the moves after it were planned from somewhere else.
fn Session.play(edit self, moves: [Move]) -> Text {
  spec planned = (old @game).past + trail((old @game).position, moves)
  claim @game.history() == planned
  claim @keeps_lakes_but_for_a_win(old @lakes)
  claim result.ends_with(@view())

  var story = List<Text>()
  for at, move in moves {
    invariant @number == old @number
    invariant @game.past + trail(@game.position, moves[at..]) == planned

    before = copy @game.position
    @game.play(move) catch refusal {
      story.push(words.move_refused(move, refusal))
      break
    }

    story.push(words.move_made(move, before, @game.position))
  }

  if @game.position.is_won() {
    @glazed.add(@number)
    @lakes[@number - 1].remember_win(@game)
  }

  skipped = moves.size - story.size
  if skipped > 0 { story.push(words.moves_skipped(skipped)) }
  @with_lake(story.join("\n"))
}

fn Session.undo(edit self, count: Count) -> Text {
  spec was = old @game
  claim if count <= was.past.size {
    @number == old @number
      and @game.history() == was.past[..=was.past.size - count]
      and result.ends_with(@view())
  } else {
    identical(self, old self)
  }

  if count > @game.past.size { return words.too_few_moves(@game.past.size) }
  @game.undo(count)
  @with_lake(words.moves_undone(count))
}

// Begins a game on this lake. If `changed` is given, it first takes the lake's place, so that a
// lake's start never changes under a game.
fn Session.begin(edit self, lake: Number, take changed: Puzzle? = none) -> Text {
  claim @is_at_start_of(lake)
  claim if changed is none { identical(@lakes, old @lakes) }

  if take changed is some(puzzle) { @lakes[lake - 1] = puzzle }
  @number = lake
  @game = Game.new(@lakes[lake - 1].start)
  @overview()
}

fn Session.set_breaths(edit self, breaths: Breaths) -> Text {
  claim if (old self).puzzle().with_breaths(breaths) returns changed {
    @lakes == (old @lakes).with_item_at(old @number - 1, changed)
      and @is_at_start_of(old @number)
      and result.ends_with(@view())
  } else {
    identical(self, old self)
  }

  changed = @puzzle().with_breaths(breaths) catch refusal {
    return words.breaths_refused(@puzzle().name, breaths, refusal)
  }

  @begin(@number, changed)
}

// Goes on to the next lake that isn't glazed, coming round to any that were passed over.
fn Session.begin_next(edit self) -> Text {
  spec from = old @number
  claim identical(@lakes, old @lakes)
  claim if every lake in 1..=@lakes.size { lake == from or @glazed.has(lake) } {
    identical(self, old self)
  } else {
    @is_at_start_of(@number)
      and is_next(from, @number, @lakes.size, @glazed)
      and result.ends_with(@view())
  }

  for step in 1..@lakes.size {
    invariant every passed in 1..=@lakes.size {
      if 0 < passed - @number < step or passed + @lakes.size - @number < step {
        @glazed.has(passed)
      }
    }

    lake = (@number - 1 + step) % @lakes.size + 1
    if not @glazed.has(lake) { return @begin(lake) }
  }

  if @is_all_glazed() { words.morning } else { words.last_lake }
}

fn Session.is_all_glazed(self) -> Bool {
  claim result == every lake in 1..=@lakes.size { @glazed.has(lake) }

  proof pigeonhole_in_range(@glazed.keys(), lake => lake, 1, @lakes.size + 1)
  proof if every lake in 1..=@lakes.size { @glazed.has(lake) } {
    prove every lake in range_list(1, @lakes.size + 1) {
      @glazed.has(lake) and @glazed.keys().has(lake)
    }

    pigeonhole(range_list(1, @lakes.size + 1), lake => lake, @glazed.keys())
  }

  @glazed.size == @lakes.size
}

fn Session.overview(self) -> Text { @with_lake(words.heading(@puzzle(), @number, @lakes.size)) }

fn Session.with_lake(self, message: Str) -> Text {
  claim result.ends_with(@view())

  "{message}\n\n{@view()}"
}

// The drawing and the status line, and after a win, what comes next.
fn Session.view(self) -> Text {
  spec drawn = picture.draw(@game.position.lake, @game.position.dragon, @palette)
  spec shown = "{drawn}\n\n{words.status(@game, @puzzle().name)}"
  claim result.starts_with(shown)

  // Morning follows them exactly when this lake is won and no other is left.
  claim (result == "{shown}\n\n{words.morning}")
    == (@game.position.is_won() and every lake in 1..=@lakes.size { @glazed.has(lake) })

  drawing = picture.draw(@game.position.lake, @game.position.dragon, @palette)
  var view = "{drawing}\n\n{words.status(@game, @puzzle().name)}"
  if @game.position.is_won() {
    view.add(if @is_all_glazed() { "\n\n{words.morning}" } else { " {words.go_on}" })
  }

  view
}
