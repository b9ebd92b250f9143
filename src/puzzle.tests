import ./twelve

test "each of the twelve takes any breaths from its own up, built in or under a file's limit" {
  number = each(1..=twelve.all.size)
  entry = each(twelve.numbered(number), twelve.with_limit(number, solver.default_search_limit))
  for breaths in 1..entry.start.breaths { expect entry.with_breaths(breaths) fails :too_few }
  for breaths in entry.start.breaths..=99 {
    expect entry.with_breaths(breaths).start == entry.start.with_breaths(breaths)
  }
}

// Two breaths will do, but the solution that it comes with takes three.
fn long_reach(search_limit: Size) -> Puzzle {
  known = Puzzle.built_in("Long Reach", "", 20, "be e be e be", "D . . ~ ~ ~ ~ ~ ~")
  Puzzle.from_file(known.name, known.intro, known.start, known.solution, search_limit)
}

test "fewer breaths than the known solution takes are searched for" {
  tight = long_reach(100).with_breaths(2)
  expect tight.start.breaths == 2 and tight.solution == notation.parse_moves("e be e be")
  expect tight.with_breaths(1) fails :too_few
}

test "the limit only refuses a number that needs a search, and doesn't call it too few" {
  expect long_reach(0).with_breaths(2) fails :too_hard_to_check
  expect long_reach(0).with_breaths(1) fails :too_few
  for breaths in 3..=99 {
    expect long_reach(0).with_breaths(breaths).start.breaths == breaths
  }
}
