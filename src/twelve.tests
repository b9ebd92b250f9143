// The built-in lakes by number, for tests that play them.

pub type BuiltIn = Int where 1 <= it <= all.size

pub fn numbered(number: BuiltIn) -> read Puzzle { all[number - 1] }

pub fn with_limit(number: BuiltIn, search_limit: Size) -> Puzzle {
  puzzle = numbered(number)
  Puzzle.from_file(puzzle.name, puzzle.intro, puzzle.start, puzzle.solution, search_limit)
}
