import ./twelve

// The same lake and solution, as if they had come from a file.
pub fn with_limit(puzzle: Puzzle, search_limit: Size) -> Puzzle {
  Puzzle { ..copy puzzle, origin: :from_file(search_limit) }
}

test "each of the twelve takes any breaths from its own up, built in or under a file's limit" {
  number = each(1..=twelve.all.size)
  entry =
    each(twelve.numbered(number), with_limit(twelve.numbered(number), solver.default_search_limit))
  for breaths in 1..entry.start.breaths { expect entry.with_breaths(breaths) fails :too_few }
  for breaths in entry.start.breaths..=99 {
    expect entry.with_breaths(breaths).start == entry.start.with_breaths(breaths)
  }
}

// Two breaths will do, but the solution that it comes with takes three.
const canal = Puzzle.built_in("Canal", "", 20, "be e be e be", "D . . ~ ~ ~ ~ ~ ~")

test "fewer breaths than the known solution takes are searched for" {
  tight = with_limit(canal, 100).with_breaths(2)
  expect tight.start.breaths == 2 and tight.solution == notation.parse_moves("e be e be")
  expect tight.with_breaths(1) fails :too_few
}

test "the limit only refuses a number that needs a search, and doesn't call it too few" {
  expect with_limit(canal, 0).with_breaths(2) fails :too_hard_to_check
  expect with_limit(canal, 0).with_breaths(1) fails :too_few
  for breaths in 3..=99 {
    expect with_limit(canal, 0).with_breaths(breaths).start.breaths == breaths
  }
}
