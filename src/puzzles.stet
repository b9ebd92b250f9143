// The lakes, from the easiest to the hardest.
import ./notation
import ./position { Move, Position, breaths_in, wins_with_its_breaths }
import ./solver { Solver }

pub type Puzzle {
  pub readonly name: Text,
  pub readonly intro: Text,
  pub readonly start: Position,
  pub readonly solution: List<Move>,  // The known way to win with the fewest breaths.
  // How many stops a hint or `with_breaths` may try. The twelve have no limit.
  pub readonly hint_limit: Size? = none,
}
  // Each lake can be finished with the breaths given.
  claim @start.wins_with(@solution)
  // None is won before it's played.
  claim not @start.is_won()

pub fn Puzzle.new(
  name: Str,
  intro: Str,
  take start: Position,
  take solution: List<Move>,
  hint_limit: Size,
) -> Puzzle {
  proved require start.wins_with(solution) and not start.is_won()

  Puzzle { name, intro, start, solution, hint_limit }
}

// Whether the two differ in nothing but their breaths and their solutions.
pub spec fn Puzzle.is_same_lake(self, other: Puzzle) -> Bool {
  @name == other.name
    and @intro == other.intro
    and @start.lake == other.start.lake
    and @start.dragon == other.start.dragon
    and @hint_limit == other.hint_limit
}

// The position before each move of the solution, and then the one that it ends in.
pub fn Puzzle.known_way(self) -> List<Position> {
  claim never panics
  claim terminates
  claim result.size == @solution.size + 1 and result[0] == @start
  claim every at, move in @solution {
    result[at].after(move) returns next and next == result[at + 1]
  }

  claim every at, position in result { position.wins_with(@solution[at..]) }

  var way: List<Position> = [@start]
  for at, move in @solution {
    invariant way.size == at + 1 and way[0] == @start
    invariant every done, position in way { position.wins_with(@solution[done..]) }

    next = way[at].after(move) catch _ { panic("a solution's moves are allowed") }
    way.push(next)
  }

  way
}

pub fn Puzzle.with_solution(self, take solution: List<Move>) -> Puzzle {
  proved require @start.wins_with(solution)

  Puzzle { ..copy self, solution }
}

pub type BreathsRefusal = too_few | too_hard_to_check

// The same lake with another number of breaths, so long as they're enough to finish it.
pub fn Puzzle.with_breaths(self, breaths: Size) -> Puzzle {
  claim if succeeds {
    result.is_same_lake(self) and result.start.breaths == breaths
  }

  // A number is never called too few unless it is, and only a lake with a limit can be too hard.
  claim if fails BreathsRefusal.too_few { @start.with_breaths(breaths).is_lost() }
  claim if @hint_limit is none { never (fails BreathsRefusal.too_hard_to_check) }

  // As many as the lake has, or more, are never refused.
  claim if breaths >= @start.breaths { succeeds }

  // Nor are as many as its solution takes, and that number never rises.
  claim if breaths >= breaths_in(@solution) { succeeds }
  claim if succeeds { breaths_in(result.solution) <= breaths_in(@solution) }

  // The known solution comes first, since a new search might reach the limit.
  start = @start.with_breaths(breaths)
  proof wins_with_its_breaths(@start, @start, @solution)
  proof wins_with_its_breaths(@start, start, @solution)
  if start.is_won_by(@solution) { return Puzzle { ..copy self, start } }

  var solver = Solver.new(@hint_limit)
  way = solver.solve(start) catch _ { fail BreathsRefusal.too_hard_to_check }
  solution = way else fail BreathsRefusal.too_few
  Puzzle { ..copy self, start, solution }
}

// This runs when `all` is computed, so a lake with a wrong solution stops the build.
pub fn puzzle(name: Str, intro: Str, breaths: Size, solution: Str, picture: Str) -> Puzzle {
  start = Position.from_picture(picture, breaths) catch _ { panic("a lake's picture is wrong") }
  moves = notation.parse_moves(solution) catch _ { panic("a lake's solution is misspelled") }
  if start.is_won() { panic("a lake has no water") }
  if not start.is_won_by(moves) { panic("a lake's solution doesn't finish it") }
  Puzzle { name, intro, start, solution: moves }
}

pub const max_lakes = 99

// The lakes of one session: the twelve in `all`, or the player's own.
pub type Lakes = List<Puzzle> where 1 <= it.size <= max_lakes

// A lake's number as the player sees it.
pub type Number = Int where 1 <= it <= max_lakes

pub const max_breaths = 99

// The breaths that a player may give a lake, in a file or during play.
pub type Breaths = Int where 1 <= it <= max_breaths

pub fn parse_breaths(word: Str) -> Breaths? { Breaths.of(try word.parse_digits(10)) }

pub proof fn can_be_finished(entry: Puzzle) { claim not entry.start.is_lost() }

pub const all: List<Puzzle> = [
  puzzle(
    name: "Horseshoe Creek",
    intro: "Breathe east with be, then slide along your new ice with e.",
    breaths: 3,
    solution: "be e bs s bw",
    picture: """
      D ~ ~ ~
      # # # ~
      # # # ~
      ~ ~ ~ ~
      """,
  ),
  puzzle(
    name: "The Crossing",
    intro: "Open water stops a slide. Don't freeze your brake until you've used it.",
    breaths: 4,
    solution: "be e bn be bs",
    picture: """
      # # # ~ # # #
      # # # ~ # # #
      D ~ ~ ~ ~ ~ ~
      # # # ~ # # #
      """,
  ),
  puzzle(
    name: "Two Stones",
    intro: "A rock stops your slide, and your breath too.",
    breaths: 5,
    solution: "be bs bw w bs s be",
    picture: """
      ~ ~ D ~
      ~ ^ ~ ^
      ~ ~ ~ ~
      """,
  ),
  puzzle(
    name: "Otter Pool",
    intro: "Otters keep their holes open. A hole stops a slide, but a breath blows over it.",
    breaths: 5,
    solution: "bn be n be bs s be",
    picture: """
      ~ ~ ~ ~
      D o ~ o
      ~ ~ ~ ~
      """,
  ),
  puzzle(
    name: "Willow Pond",
    intro: "No rocks and no otters. The water and the banks are all the brakes you have.",
    breaths: 6,
    solution: "be bs s be bw w bn n e be",
    picture: """
      # D ~ ~ ~
      ~ ~ ~ ~ ~
      ~ ~ ~ ~ #
      """,
  ),
  puzzle(
    name: "Heron's Rest",
    intro: "Before you breathe, ask where you'll still need to stop.",
    breaths: 7,
    solution: "bn be e bn n bw w bs s be e bn",
    picture: """
      o ~ ~ ~ #
      ~ ~ ^ ~ ~
      D ~ ~ ~ ~
      # ~ ~ ~ ~
      """,
  ),
  puzzle(
    name: "Moon Mirror",
    intro: "The moon is up, and would like to see its face.",
    breaths: 8,
    solution: "be e bs s be bw e bn n bw w bs s be",
    picture: """
      # D ~ ~ #
      ^ ~ ~ ~ ~
      o ~ ^ ~ ~
      ~ ~ ~ ~ ~
      # ~ ~ ~ #
      """,
  ),
  puzzle(
    name: "The Holt",
    intro: "A whole family of otters has come up to watch.",
    breaths: 9,
    solution: "bn bw n bw w bn bw w bn n be e bs s be",
    picture: """
      ~ ~ o ~ # #
      ~ ~ ~ o o #
      ~ ~ ~ ~ ~ ~
      # ~ ~ ~ ~ ~
      # # # ~ ~ D
      """,
  ),
  puzzle(
    name: "Troll's Teeth",
    intro: "Something has to get in between those teeth.",
    breaths: 10,
    solution: "bn be bw e bn n bw w bs s bw w n bn n be e s bs",
    picture: """
      # ~ ~ ~ ~ #
      ^ ~ ^ ~ ~ ~
      ^ ~ ~ ~ ~ ~
      ~ ~ D ~ ~ ~
      # ~ ~ ~ ~ #
      """,
  ),
  puzzle(
    name: "Castle Moat",
    intro: "It's long past midnight, and the way round has many corners.",
    breaths: 11,
    solution: "be bs bw s bw w n bn n be e bn n bs bw s e bn w bn",
    picture: """
      # ~ o ~ ~ #
      ~ ~ ~ ~ ~ ~
      ~ ~ ^ ^ ~ ~
      ~ ~ ^ ^ ~ ~
      ~ ~ ~ D ~ ~
      # ~ ~ ~ o #
      """,
  ),
  puzzle(
    name: "Longwater",
    intro: "The stars are fading. One breath won't reach across this one.",
    breaths: 12,
    solution: "bw w bn bw w bw w bs s be e bn n e be bs bw n be bw",
    picture: """
      # # ~ ~ ~ ~ ~ ~
      # ~ ~ ~ ~ ~ ~ ^
      ~ ~ ~ ~ ~ ~ ~ D
      ~ ^ o ~ ~ o ^ #
      ~ ~ ~ ~ ~ # # #
      """,
  ),
  puzzle(
    name: "Dawn Mere",
    intro: "There's pink in the east, and this is the hardest lake in the valley.",
    breaths: 12,
    solution: "be e bn n bn be n bw w bs s be bw e bs s w bw w bn n be",
    picture: """
      # # ~ ~ ~ # #
      # ~ ~ ~ ~ o #
      o ~ ~ ^ ~ ~ ~
      ~ ~ ~ ~ ~ ~ ^
      # ~ ~ ~ ~ ~ #
      # # D ~ ~ # #
      """,
  ),
]

test "every lake starts as open water, but for the square under the dragon" {
  for entry in all {
    expect entry.start.lake.rows.sum(row => row.count(square => square == :ice)) == 1
    expect not entry.start.is_won()
  }
}

expect all.all(entry => entry.hint_limit is none)
