import ./lake { Direction }
import ./notation
import ./plain_search { can_be_won }
import ./puzzle { with_limit }
import ./twelve { BuiltIn }

fn played(puzzle: Puzzle, moves: [Move]) -> Game {
  var game = Game.new(puzzle.start)
  for move in moves { game.play(move) }
  game
}

fn hint_after(puzzle: Puzzle, moves: Str) -> Hint {
  for_game(played(puzzle, notation.parse_moves(moves)), puzzle)
}

fn with_spare(puzzle: Puzzle, spare: Size) -> Puzzle {
  puzzle.with_breaths(puzzle.start.breaths + spare)
}

fn limited(lake: BuiltIn, spare: Size, search_limit: Size) -> Puzzle {
  with_spare(with_limit(twelve.numbered(lake), search_limit), spare)
}

expect hint_after(twelve.numbered(1), "be") == :play([:slide(:east), :breathe(:south)])
expect hint_after(twelve.numbered(1), "be e bs s bw") == :already_won

test "a hint goes back to just before the dragon left a stop whose brake was gone" {
  crossing = twelve.numbered(2)
  expect hint_after(crossing, "be e be") == :play([:breathe(:north)])
  expect hint_after(crossing, "be e be e") == :undo(1)
  expect hint_after(crossing, "be e be bn e w") == :undo(2)
}

test "after any play, hints finish the lake with one undo at most" (
  lake: BuiltIn,
  moves: List<Move>,
) {
  set_time_limit(120s)

  expect_hints_finish(twelve.numbered(lake), moves)
}

test "hints do the same with breaths to spare" (lake: BuiltIn, spare: u8, moves: List<Move>) {
  set_time_limit(120s)

  expect_hints_finish(with_spare(twelve.numbered(lake), spare), moves)
}

fn expect_hints_finish(puzzle: Puzzle, moves: [Move]) {
  var game = Game.new(puzzle.start)
  for move in moves {
    game.play(move) catch _ {}
  }

  if for_game(game, puzzle) is :undo(count) { game.undo(count) }

  while not game.position.is_won() {
    breaths = game.position.breaths
    :play(advised) = for_game(game, puzzle) else panic("a hint led to a dead end")
    for move in advised { game.play(move) }
    expect game.position.breaths == breaths - 1
  }
}

// Follows a lake's solution for `count` moves, and then breathes and slides the given way.
fn game_astray(puzzle: Puzzle, count: Int, direction: Direction) -> Game {
  var game = played(puzzle, puzzle.solution[..count])
  game.play(:breathe(direction))
  game.play(:slide(direction)) catch _ {}
  game
}

test "after any wrong turn on any lake, a hint goes back as far as a plain search does" {
  lake: BuiltIn = each(1..=twelve.all.size)
  puzzle = twelve.numbered(lake)
  var dead_ends = 0
  for count in 0..puzzle.solution.size {
    for direction in Direction.all {
      game = game_astray(puzzle, count, direction) catch _ { continue }
      if for_game(game, puzzle) is :undo(moves_back) {
        dead_ends += 1
        history = game.past + [game.position]
        expect history.find_last_where(earlier => can_be_won(earlier))
          == game.past.size - moves_back
      } else {
        expect can_be_won(game.position)
      }
    }
  }

  if lake > 6 { expect dead_ends > 0 }
}

test "off the known way, a hint with a limit is the same hint, or else can't tell" {
  moves = each("be e be", "be e be bs", "be e be e", "be e be bn e w")
  full = hint_after(twelve.numbered(2), moves)
  var hints = List.filled_by(40, search_limit => {
    hint_after(with_limit(twelve.numbered(2), search_limit), moves)
  })

  hints.dedup()
  expect hints == [:cannot_tell, full]
}

// All the moves that the hints give from the start to a win.
fn hinted_way(puzzle: Puzzle) -> List<Move> {
  var game = Game.new(puzzle.start), way = List<Move>()
  while for_game(game, puzzle) is :play(advised) {
    for move in advised { game.play(move) }
    way.append(advised)
  }

  expect game.position.is_won()
  way
}

test "hints win from the start, whatever the breaths and the limit" (
  lake: BuiltIn,
  spare: u8,
  search_limit: u8,
) {
  expect following_hints_wins(limited(lake, spare, search_limit))
}

// How many stops it takes to find that each of these is lost, from the last back. None if one
// isn't.
fn stops_to_rule_out(positions: [Position]) -> Size? {
  var search = Solver.new(solver.default_search_limit)
  for position in reverse positions {
    if search.solve(position) is not none { return none }
  }

  solver.default_search_limit - try search.stops_left
}

// Every list of one or two moves.
fn detours() -> List<List<Move>> {
  moves = notation.parse_moves("n e s w bn be bs bw")
  var lists = List<List<Move>>()
  for first in moves {
    lists.push([first])
    for second in moves { lists.push([first, second]) }
  }

  lists
}

test "a hint that can find me stuck ever since I left the hints' way leads me back to it" {
  spare: Size = each(0, 1, 90)
  var dead_ends = 0
  for lake in 1..=8 { dead_ends += expect_led_back(lake, spare) }
  expect dead_ends > 0
}

// Takes each detour from each point of the hints' way, and returns how many were dead ends.
fn expect_led_back(lake: BuiltIn, spare: Size) -> Int {
  way = hinted_way(limited(lake, spare, solver.default_search_limit))
  var dead_ends = 0
  for followed in 0..way.size {
    for detour in detours() {
      moves = way[..followed] + detour
      astray = played(limited(lake, spare, 0), moves) catch _ { continue }
      search_limit =
        stops_to_rule_out(astray.past[followed + 1..] + [astray.position]) else continue
      dead_ends += 1
      puzzle = limited(lake, spare, search_limit)
      expect for_game(played(puzzle, moves), puzzle) == :undo(detour.size)
    }
  }

  dead_ends
}

test "on the twelve, a hint is the search's first way, with any breaths" (
  lake: BuiltIn,
  spare: u8,
) {
  puzzle = with_spare(twelve.numbered(lake), spare)
  var search = Solver.new()
  expect search.solve(puzzle.start) == hinted_way(puzzle)
}
