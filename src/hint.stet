// Advice on what to do next.
import ./game { Game }
import ./position { Move }
import ./solver { Solver }

pub type Hint = already_won | play(List<Move>) | undo(Int)

// Gives the moves up to the next breath, or else the fewest moves to take back. A hint that ended
// on a slide could be reversed by the next one, but hints that each spend a breath reach the end.
pub fn for_game(game: Game) -> Hint {
  if game.position.is_won() { return :already_won }

  var solver = Solver.new()
  if solver.solve(game.position) is some(moves) {
    breath = moves.find_where(move => move is :breathe(_)) else panic("slides freeze nothing")
    return :play(copy moves[..breath + 1])
  }

  for index, earlier in reverse game.past {
    if solver.solve(earlier) is not none { return :undo(game.past.size - index) }
  }

  panic("every lake can be finished from its start")
}
