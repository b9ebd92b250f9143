// The built-in lakes by number, for tests that play them.
import ./puzzles { Puzzle }

pub type BuiltIn = Int where 1 <= it <= puzzles.all.size

pub fn numbered(number: BuiltIn) -> read Puzzle { puzzles.all[number - 1] }

pub fn with_limit(number: BuiltIn, hint_limit: Size) -> Puzzle {
  puzzle = numbered(number)
  Puzzle.new(puzzle.name, puzzle.intro, puzzle.start, puzzle.solution, hint_limit)
}
