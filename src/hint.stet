// Advice on what to do next.
import ./game { Game }
import ./position { Move, Position }
import ./puzzle { Puzzle, can_be_finished }
import ./solver { Solver }

pub type Hint = already_won | play(List<Move>) | undo(Int) | cannot_tell

// Gives the moves up to the next breath, or else the fewest moves to take back. A hint that ended
// on a slide could be reversed by the next one, but hints that each spend a breath reach the end.
pub fn for_game(game: Game, puzzle: Puzzle) -> Hint {
  proved require game.start() == puzzle.start

  // A hint always comes, unless a lake has so many breaths that a call for each fills the stack, or
  // more water than an Int can count.
  claim never panics except ["deep recursion", prelude.Slice.sum]
  claim terminates

  claim (result is :already_won) == game.position.is_won()

  // It can always tell, except on a lake whose hints have a limit.
  claim if puzzle.origin is :built_in { result is not :cannot_tell }

  // If it can tell, it says that it can't be done exactly when no moves can win.
  claim if result is not :cannot_tell { (result is :undo(_)) == game.position.is_lost() }

  // The lake can be won after taking back that many moves, and can't after any fewer.
  claim if result is :undo(count) {
    1 <= count <= game.past.size
      and not game.past[game.past.size - count].is_lost()
      and every fewer in 1..count { game.past[game.past.size - fewer].is_lost() }
  }

  // The moves that it gives are the start of a way to win, and only the last of them is a breath.
  claim if result is :play(moves) {
    any rest: List<Move> { game.position.wins_with(moves + rest) }
  }

  claim if result is :play(moves) {
    moves.find_where(move => move is :breathe(_)) == moves.size - 1
  }

  // Where there's a limit, a hint on the known way gives that way's next moves.
  claim if puzzle.origin is :from_file(_)
      and not game.position.is_won()
      and puzzle.known_way().find(game.position) is some(at) {
    result is :play(moves) and moves.is_prefix_of(puzzle.solution[at..])
  }

  if game.position.is_won() { return :already_won }

  // A search with a limit might give up, so there hints keep to the solution that's known.
  known_way = puzzle.known_way()
  if puzzle.origin is :from_file(_) and known_way.find(game.position) is some(at) {
    return :play(up_to_first_breath(game.position, puzzle.solution[at..]))
  }

  var solver = Solver.new(puzzle.search_limit())
  way = solver.solve(game.position) catch _ { return :cannot_tell }
  if way is some(moves) { return :play(up_to_first_breath(game.position, moves)) }

  known_wins = Set.of(known_way)
  for index, earlier in reverse game.past {
    // Every later position is lost, so the first that isn't takes back the fewest moves.
    invariant every later in index..game.past.size { game.past[later].is_lost() }

    if known_wins.has(earlier) { return :undo(game.past.size - index) }
    earlier_way = solver.solve(earlier) catch _ { return :cannot_tell }
    if earlier_way is not none { return :undo(game.past.size - index) }
  }

  // This is never reached.
  prove false by {
    // The game began at a start that has a solution, even if the player set its breaths.
    can_be_finished(puzzle)
  }

  panic("every lake can be finished from its start")
}

fn up_to_first_breath(position: Position, moves: [Move]) -> List<Move> {
  proved require position.wins_with(moves) and position.lake.water_count() != 0
  claim never panics
  claim result.is_prefix_of(moves)
  claim any rest: List<Move> { position.wins_with(result + rest) }
  claim result.find_where(move => move is :breathe(_)) == result.size - 1

  proof needs_a_breath(position, moves)
  breath = moves.find_where(move => move is :breathe(_)) else panic("slides freeze nothing")
  prove position.wins_with(moves[..breath + 1] + moves[breath + 1..])
  copy moves[..breath + 1]
}

// Playing just what the hints say wins any lake from its start, whatever its breaths and its limit.
pub fn following_hints_wins(puzzle: Puzzle) -> Bool {
  claim result
  claim terminates

  way = puzzle.known_way()
  var game = Game.new(puzzle.start)
  while for_game(game, puzzle) is :play(moves) {
    // The game can still be won, and under a limit it's still on the known way.
    invariant game.start() == puzzle.start and not game.position.is_lost()
    invariant if puzzle.origin is :from_file(_) { way.has(game.position) }
    decreases game.position.breaths

    spec from = game.position
    for done, move in moves {
      invariant any rest: List<Move> { game.position.wins_with(moves[done..] + rest) }
      invariant game.position.breaths == from.breaths - if done == moves.size { 1 } else { 0 }
      invariant if puzzle.origin is :from_file(_) and way.find(from) is some(at) {
        game.position == way[at + done]
      }

      game.play(move) catch _ { return false }
    }
  }

  game.position.is_won()
}

proof fn needs_a_breath(position: Position, moves: [Move]) {
  require position.wins_with(moves), position.lake.water_count() != 0
  decreases moves.size
  claim any move in moves { move is :breathe(_) }

  if moves.first() is some(:slide(direction)) and position.after(:slide(direction)) returns next {
    needs_a_breath(next, moves[1..])
  }
}
