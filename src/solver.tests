import ./lake { Square }
import ./picture
import ./plain_search { can_be_won }
import ./puzzles

fn can_solve(position: Position) -> Bool {
  var solver = Solver.new()
  solver.solve(position) is not none
}

test "each lake needs every one of its breaths" {
  start = puzzles.all[each(0..puzzles.all.size)].start
  drawing = picture.draw(start.lake, start.dragon)
  expect can_solve(start)
  expect not can_solve(Position.from_picture(drawing, start.breaths - 1))
}

test "no number of breaths reaches a corner once its brake is frozen" {
  expect can_solve(Position.from_picture("D . . . ~ ~\n# # # ~ # #", 2))
  expect not can_solve(Position.from_picture("D . . . . .\n# # # ~ # #", 99))
}

// One solver answers for the whole walk, so that what it remembers is tested too.
test "agrees with a plain search along any walk on the smaller lakes" (
  lake: u8,
  moves: List<Move>,
) {
  var solver = Solver.new(), position = copy puzzles.all[lake % 6].start
  for move in moves {
    position = position.after(move) catch _ { continue }
    expect (solver.solve(position) is not none) == can_be_won(position)
  }
}

test "agrees with a plain search on made-up lakes" (
  obstacles: List<(u8, Square)>,
  start: u8,
  breaths: u8,
) {
  var symbols: List<Text> = List.filled(12, "~")
  for (at, square) in obstacles { symbols[at % 12] = "{square.symbol}" }
  symbols[start % 12] = "D"
  text = symbols.chunks(4).map(row => row.join(" ")).join("\n")
  position = Position.from_picture(text, breaths % 7)
  expect can_solve(position) == can_be_won(position)
}

test "what's remembered for one number of breaths doesn't mislead it for another" (
  lake: u8,
  tries: List<u8>,
) {
  start = puzzles.all[lake % 8].start
  var solver = Solver.new()
  for drawn in tries {
    breaths = drawn % 24
    expect (solver.solve(start.with_breaths(breaths)) is not none) == (breaths >= start.breaths)
  }
}
