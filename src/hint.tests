import ./lake { Direction }
import ./notation
import ./plain_search { can_be_won }
import ./twelve { BuiltIn }

fn game_after(lake: BuiltIn, moves: Str) -> Game {
  var game = Game.new(puzzles.all, lake)
  for move in notation.parse_moves(moves) { game.play(move) }
  game
}

expect for_game(game_after(1, "be")) == :play([:slide(:east), :breathe(:south)])
expect for_game(game_after(1, "be e bs s bw")) == :already_won

test "a hint goes back to just before the dragon left a stop whose brake was gone" {
  expect for_game(game_after(2, "be e be")) == :play([:breathe(:north)])
  expect for_game(game_after(2, "be e be e")) == :undo(1)
  expect for_game(game_after(2, "be e be bn e w")) == :undo(2)
}

test "after any play, hints finish the lake with one undo at most" (
  lake: BuiltIn,
  moves: List<Move>,
) {
  set_time_limit(120s)

  expect_hints_finish(Game.new(puzzles.all, lake), moves)
}

test "hints do the same with breaths to spare" (lake: BuiltIn, spare: u8, moves: List<Move>) {
  set_time_limit(120s)

  puzzle = twelve.numbered(lake)
  expect_hints_finish(Game.new([puzzle.with_breaths(puzzle.start.breaths + spare)], 1), moves)
}

fn expect_hints_finish(take game: Game, moves: [Move]) {
  for move in moves {
    game.play(move) catch _ {}
  }

  if for_game(game) is :undo(count) { game.undo(count) }

  while not game.position.is_won() {
    breaths = game.position.breaths
    :play(advised) = for_game(game) else panic("a hint led to a dead end")
    for move in advised { game.play(move) }
    expect game.position.breaths == breaths - 1
  }
}

// Follows a lake's solution for `count` moves, and then breathes and slides the given way.
fn game_astray(lake: BuiltIn, count: Int, direction: Direction) -> Game {
  var game = Game.new(puzzles.all, lake)
  for move in twelve.numbered(lake).solution[..count] { game.play(move) }
  game.play(:breathe(direction))
  game.play(:slide(direction)) catch _ {}
  game
}

test "after any wrong turn on any lake, a hint goes back as far as a plain search does" {
  lake: BuiltIn = each(1..=puzzles.all.size)
  var dead_ends = 0
  for count in 0..twelve.numbered(lake).solution.size {
    for direction in Direction.all {
      game = game_astray(lake, count, direction) catch _ { continue }
      if for_game(game) is :undo(moves_back) {
        dead_ends += 1
        history = game.past + [game.position]
        expect history.find_last_where(earlier => can_be_won(earlier))
          == game.past.size - moves_back
      } else {
        expect can_be_won(game.position)
      }
    }
  }

  if lake > 6 { expect dead_ends > 0 }
}

test "a hint with a limit is the same hint, or else can't tell" {
  moves = each("", "be e", "be e be e", "be e be bn e w")
  full = for_game(game_after(2, moves))
  var hints = List.filled_by(40, limit => {
    var game = Game.new([twelve.with_limit(2, limit)], 1)
    for move in notation.parse_moves(moves) { game.play(move) }
    for_game(game)
  })

  hints.dedup()
  expect hints == [:cannot_tell, full]
}
