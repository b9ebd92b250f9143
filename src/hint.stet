// Advice on what to do next.
import ./game { Game }
import ./position { Move, Position }
import ./solver { Solver }
import ./puzzles { Puzzle }

pub type Hint = already_won | play(List<Move>) | undo(Int) | cannot_tell

// Gives the moves up to the next breath, or else the fewest moves to take back. A hint that ended
// on a slide could be reversed by the next one, but hints that each spend a breath reach the end.
pub fn for_game(game: Game) -> Hint {
  // A hint always comes, unless a lake has so many breaths that a call for each fills the stack, or
  // more water than an Int can count.
  claim never panics except ["deep recursion", prelude.Slice.sum]
  claim terminates

  claim (result is :already_won) == game.position.is_won()

  // It can always tell, except on a lake whose hints have a limit.
  claim if game.puzzle.hint_limit is none { result is not :cannot_tell }

  // If it can tell, it says that it can't be done exactly when no moves can win.
  claim if result is not :cannot_tell { (result is :undo(_)) == game.position.is_lost() }

  // The lake can be won after taking back that many moves, and can't after any fewer.
  claim if result is :undo(count) {
    1 <= count <= game.past.size
      and not game.past[game.past.size - count].is_lost()
      and every fewer in 1..count { game.past[game.past.size - fewer].is_lost() }
  }

  // The moves that it gives are the start of a way to win, and only the last of them is a breath.
  claim if result is :play(moves) {
    any rest: List<Move> { game.position.wins_with(moves + rest) }
  }

  claim if result is :play(moves) {
    moves.find_where(move => move is :breathe(_)) == moves.size - 1
  }

  if game.position.is_won() { return :already_won }

  var solver = Solver.new(game.puzzle.hint_limit)
  way = solver.solve(game.position) catch _ { return :cannot_tell }
  if way is some(moves) {
    proof needs_a_breath(game.position, moves)
    breath = moves.find_where(move => move is :breathe(_)) else panic("slides freeze nothing")
    prove game.position.wins_with(moves[..breath + 1] + moves[breath + 1..])
    return :play(copy moves[..breath + 1])
  }

  for index, earlier in reverse game.past {
    invariant every later in index..game.past.size { game.past[later].is_lost() }

    earlier_way = solver.solve(earlier) catch _ { return :cannot_tell }
    if earlier_way is not none { return :undo(game.past.size - index) }
  }

  // This is never reached, since the game began at a start that has a solution, even if the player
  // set its breaths.
  prove false by { puzzles.can_be_finished(game.puzzle) }
  panic("every lake can be finished from its start")
}

// Playing just what the hints say wins any lake from its start, whatever its breaths and its limit.
pub fn following_hints_wins(puzzle: Puzzle) -> Bool {
  claim result
  claim terminates

  var game = Game.new([puzzle], 1)
  while for_game(game) is :play(moves) {
    decreases game.position.breaths

    for move in moves {
      game.play(move) catch _ { return false }
    }
  }

  game.position.is_won()
}

proof fn needs_a_breath(position: Position, moves: [Move]) {
  require position.wins_with(moves), position.lake.water_count() != 0
  decreases moves.size
  claim any move in moves { move is :breathe(_) }

  if moves.first() is some(:slide(direction)) and position.after(:slide(direction)) returns next {
    needs_a_breath(next, moves[1..])
  }
}
