// Advice on what to do next.
import ./game { Game }
import ./position { Move, Position }
import ./puzzle { Puzzle, can_be_finished }
import ./solver { Solver }

pub type Hint = already_won | play(List<Move>) | undo(Int) | cannot_tell

// Gives the moves up to the next breath, or else the fewest moves to take back. A hint that ended
// on a slide could be reversed by the next one, but hints that each spend a breath reach the end.
pub fn for_game(game: Game, puzzle: Puzzle) -> Hint {
  proved require game.start() == puzzle.start

  // A hint always comes, unless a lake has so many breaths that a call for each fills the stack, or
  // more water than an Int can count.
  claim never panics except ["deep recursion", prelude.Slice.sum]
  claim terminates

  claim (result is :already_won) == game.position.is_won()

  // It can always tell, except on one of the player's own lakes.
  claim if puzzle.origin is :built_in { result is not :cannot_tell }

  // If it can tell, it says that it can't be done exactly when no moves can win.
  claim if result is not :cannot_tell { (result is :undo(_)) == game.position.is_lost() }

  // The lake can be won after taking back that many moves, and can't after any fewer.
  claim if result is :undo(count) {
    1 <= count <= game.past.size
      and not game.past[game.past.size - count].is_lost()
      and every fewer in 1..count { game.past[game.past.size - fewer].is_lost() }
  }

  // The moves that it gives are the start of a way to win, and only the last of them is a breath.
  claim if result is :play(moves) {
    any rest: List<Move> { game.position.wins_with(moves + rest) }
  }

  claim if result is :play(moves) {
    moves.find_where(move => move is :breathe(_)) == moves.size - 1
  }

  // On the player's own lakes, a hint on the known way gives that way's next moves.
  claim if puzzle.origin is :from_file(_)
      and not game.position.is_won()
      and puzzle.known_way().find(game.position) is some(at) {
    result is :play(moves) and moves.is_prefix_of(puzzle.solution[at..])
  }

  if game.position.is_won() { return :already_won }

  var guide = Guide.new(puzzle)
  way = guide.look_ahead(game.position) catch _ { return :cannot_tell }
  if way is some(moves) { return :play(up_to_first_breath(game.position, moves)) }

  count = guide.look_back(game) catch _ { return :cannot_tell }
  :undo(count)
}

// Finds ways to win for one hint, whose searches share the lake's limit.
type Guide { puzzle: read Puzzle, known_way: List<Position>, solver: Solver }
  claim @known_way.size == @puzzle.solution.size + 1
  claim every at, position in @known_way { position.wins_with(@puzzle.solution[at..]) }
  claim if @puzzle.origin is :built_in { @solver.stops_left is none }

fn Guide.new(puzzle: Puzzle) -> Guide {
  Guide { puzzle, known_way: puzzle.known_way(), solver: Solver.new(puzzle.search_limit()) }
}

// Returns the way to win that a hint should give from here, or none if there's no way.
fn Guide.look_ahead(edit self, position: Position) -> List<Move>? {
  match @puzzle.origin {
    // A search might give up, so hints keep to the known way for as long as the player does.
    :from_file(_) => @recall_or_search(position)

    // A search never gives up on the twelve, and takes the fewest slides to each breath. Their
    // written solutions are only checked to win, and often go another way than the search does.
    :built_in => @solver.solve(position)
  }
}

// Returns the fewest moves to take back for a game that's lost to be winnable again.
fn Guide.look_back(edit self, game: Game) -> Int {
  proved require game.start() == @puzzle.start and game.position.is_lost()

  for index, earlier in reverse game.past {
    // Every later position is lost, so the first that isn't takes back the fewest moves.
    invariant every later in index..game.past.size { game.past[later].is_lost() }

    // Any way will do here, so the known one saves a search on the twelve too.
    if @recall_or_search(earlier) is not none { return game.past.size - index }
  }

  // This is never reached.
  prove false by {
    // The game began at a start that has a solution, even if the player set its breaths.
    can_be_finished(@puzzle)
  }

  panic("every lake can be finished from its start")
}

// Returns the rest of the known way if this position is on it, and otherwise searches for a way.
fn Guide.recall_or_search(edit self, position: Position) -> List<Move>? {
  // Looking back may ask this of a great many positions, and breaths are quick to compare.
  found = @known_way.find_where(known => known.breaths == position.breaths and known == position)
  if found is some(at) { return copy @puzzle.solution[at..] }
  @solver.solve(position)
}

fn up_to_first_breath(position: Position, moves: [Move]) -> List<Move> {
  proved require position.wins_with(moves) and position.lake.water_count() != 0
  claim never panics
  claim result.is_prefix_of(moves)
  claim any rest: List<Move> { position.wins_with(result + rest) }
  claim result.find_where(move => move is :breathe(_)) == result.size - 1

  proof needs_a_breath(position, moves)
  breath = moves.find_where(move => move is :breathe(_)) else panic("slides freeze nothing")
  prove position.wins_with(moves[..breath + 1] + moves[breath + 1..])
  copy moves[..breath + 1]
}

// Playing just what the hints say wins any lake from its start, whatever its breaths and its limit.
pub fn following_hints_wins(puzzle: Puzzle) -> Bool {
  claim result
  claim terminates

  way = puzzle.known_way()
  var game = Game.new(puzzle.start)
  while for_game(game, puzzle) is :play(moves) {
    // The game can still be won, and on a player's own lake it's still on the known way.
    invariant game.start() == puzzle.start and not game.position.is_lost()
    invariant if puzzle.origin is :from_file(_) { way.has(game.position) }
    decreases game.position.breaths

    spec from = game.position
    for done, move in moves {
      invariant any rest: List<Move> { game.position.wins_with(moves[done..] + rest) }
      invariant game.position.breaths == from.breaths - if done == moves.size { 1 } else { 0 }
      invariant if puzzle.origin is :from_file(_) and way.find(from) is some(at) {
        game.position == way[at + done]
      }

      game.play(move) catch _ { return false }
    }
  }

  game.position.is_won()
}

proof fn needs_a_breath(position: Position, moves: [Move]) {
  require position.wins_with(moves), position.lake.water_count() != 0
  decreases moves.size
  claim any move in moves { move is :breathe(_) }

  if moves.first() is some(:slide(direction)) and position.after(:slide(direction)) returns next {
    needs_a_breath(next, moves[1..])
  }
}
