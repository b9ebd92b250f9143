// A lake that's ready to play: its name, its start and a way to win it.
import ./game { Game }
import ./notation
import ./position { Move, Position, breaths_in, wins_with_its_breaths }
import ./solver { Solver }

// Where a lake came from. The twelve are quick to search in full, but a player's own lake may not
// be, so each hint and each `with_breaths` on it has a limit.
pub type Origin = built_in | from_file(search_limit: Size)

pub type Puzzle {
  pub readonly name: Text,
  pub readonly intro: Text,
  pub readonly start: Position,
  // One way to win. There may be a way with fewer breaths, which replaces it if `remember_win`
  // or `with_breaths` comes across it.
  pub readonly solution: List<Move>,
  pub readonly origin: Origin,
}
  // Each lake can be finished with the breaths given.
  claim @start.wins_with(@solution)
  // None is won before it's played.
  claim not @start.is_won()

// Reads a lake from the program's source. This runs as `twelve.all` is computed, so a wrong picture
// or solution stops the build.
pub fn Puzzle.built_in(
  name: Str,
  intro: Str,
  breaths: Size,
  solution: Str,
  picture: Str,
) -> Puzzle {
  start = Position.from_picture(picture, breaths) catch _ { panic("a lake's picture is wrong") }
  moves = notation.parse_moves(solution) catch _ { panic("a lake's solution is misspelled") }
  if start.is_won() { panic("a lake has no water") }
  if not start.is_won_by(moves) { panic("a lake's solution doesn't finish it") }
  Puzzle { name, intro, start, solution: moves, origin: :built_in }
}

// One of the player's own lakes, with the solution that was found in checking it.
pub fn Puzzle.from_file(
  name: Str,
  intro: Str,
  take start: Position,
  take solution: List<Move>,
  search_limit: Size,
) -> Puzzle {
  proved require start.wins_with(solution) and not start.is_won()

  Puzzle { name, intro, start, solution, origin: :from_file(search_limit) }
}

pub fn Puzzle.search_limit(self) -> Size? {
  match @origin {
    :built_in => none
    :from_file(search_limit) => search_limit
  }
}

// Whether the two differ in nothing but their breaths and their solutions.
pub spec fn Puzzle.is_same_lake(self, other: Puzzle) -> Bool {
  @name == other.name
    and @intro == other.intro
    and @start.lake == other.start.lake
    and @start.dragon == other.start.dragon
    and @origin == other.origin
}

// The position before each move of the solution, and then the one that it ends in.
pub fn Puzzle.known_way(self) -> List<Position> {
  claim never panics
  claim terminates
  claim result.size == @solution.size + 1 and result[0] == @start
  claim every at, move in @solution {
    result[at].after(move) returns next and next == result[at + 1]
  }

  claim every at, position in result { position.wins_with(@solution[at..]) }

  var way: List<Position> = [@start]
  for at, move in @solution {
    invariant way.size == at + 1 and way[0] == @start
    invariant every done, position in way { position.wins_with(@solution[done..]) }

    next = way[at].after(move) catch _ { panic("a solution's moves are allowed") }
    way.push(next)
  }

  way
}

// Makes this win the lake's solution, if it took fewer breaths than the one that's known.
pub fn Puzzle.remember_win(edit self, game: Game) {
  proved require game.start() == @start and game.position.is_won()
  claim @is_same_lake(old self) and @start == old @start
  claim breaths_in(@solution)
    == min(breaths_in(old @solution), @start.breaths - game.position.breaths)

  used = @start.breaths - game.position.breaths
  if used < @solution.count(move => move is :breathe(_)) {
    @solution = solver.retrace(game.past, game.position)
  }
}

pub type BreathsRefusal = too_few | too_hard_to_check

// The same lake with another number of breaths, so long as they're enough to finish it.
pub fn Puzzle.with_breaths(self, breaths: Size) -> Puzzle {
  claim if succeeds {
    result.is_same_lake(self) and result.start.breaths == breaths
  }

  // A number is never called too few unless it is, and only a player's own lake can be too hard.
  claim if fails BreathsRefusal.too_few { @start.with_breaths(breaths).is_lost() }
  claim if @origin is :built_in { never (fails BreathsRefusal.too_hard_to_check) }

  // As many as the lake has, or more, are never refused.
  claim if breaths >= @start.breaths { succeeds }

  // Nor are as many as its solution takes, and that number never rises.
  claim if breaths >= breaths_in(@solution) { succeeds }
  claim if succeeds { breaths_in(result.solution) <= breaths_in(@solution) }

  // The known solution comes first, since a new search might reach the limit.
  start = @start.with_breaths(breaths)
  proof wins_with_its_breaths(@start, @start, @solution)
  proof wins_with_its_breaths(@start, start, @solution)
  if start.is_won_by(@solution) { return Puzzle { ..copy self, start } }

  var solver = Solver.new(@search_limit())
  way = solver.solve(start) catch _ { fail BreathsRefusal.too_hard_to_check }
  solution = way else fail BreathsRefusal.too_few
  Puzzle { ..copy self, start, solution }
}

pub proof fn can_be_finished(entry: Puzzle) { claim not entry.start.is_lost() }
