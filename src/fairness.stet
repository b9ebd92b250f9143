// Whether a player's lake can be finished, and with how many breaths.
import ./picture { Drawing }
import ./position { Move, Position, lost_with_fewer, needs_more_than, still_lost }
import ./solver { Solver }

pub type Unfair = needs(Size) | cannot_be_finished

// Whether this start has enough breaths to finish its lake, and no fewer would do.
pub spec fn has_fewest_breaths(start: Position) -> Bool {
  not start.is_lost() and needs_more_than(start.lake, start.dragon, start.breaths - 1)
}

// Returns the lake's start, with the stated breaths or else the fewest, and moves that win from it.
// It fails with `LimitReached` if `search_limit` stops don't settle it.
pub fn check(drawn: Drawing, stated: Size?, search_limit: Size) -> (Position, List<Move>) {
  claim if succeeds {
    result.0.lake == drawn.lake and result.0.dragon == drawn.dragon and result.0.wins_with(result.1)
  }

  claim if succeeds and stated is some(given) { result.0.breaths == given }
  claim if succeeds and stated is none { has_fewest_breaths(result.0) }

  // A lake is never called unfair unless it is.
  claim if fails Unfair.needs(needed) {
    stated is some(given) and given < needed and has_fewest_breaths(Position.new(drawn, needed))
  }

  claim if fails Unfair.cannot_be_finished {
    every breaths: Size { Position.new(drawn, breaths).is_lost() }
  }

  // The stated breaths come first, since a way with those needs no more searching.
  var solver = Solver.new(search_limit)
  if stated is some(given) {
    start = Position.new(drawn, given)
    if solver.solve(start) is some(moves) { return (start, moves) }
    proof lost_with_fewer(start)
  }

  fewest = with_fewest_breaths(edit solver, drawn) else fail Unfair.cannot_be_finished
  if stated is not none { fail Unfair.needs(fewest.0.breaths) }
  fewest
}

fn with_fewest_breaths(edit solver: Solver, drawn: Drawing) -> (Position, List<Move>)? {
  claim if succeeds and result is some((start, moves)) {
    start == Position.new(drawn, start.breaths)
      and start.wins_with(moves)
      and has_fewest_breaths(start)
  }

  claim if succeeds and result is none {
    every breaths: Size { Position.new(drawn, breaths).is_lost() }
  }

  // A breath for each square of water is as good as any number. Trying that first finds a hopeless
  // lake in one search, and not in one for each count.
  plenty = Position.new(drawn, drawn.lake.water_left())
  prove every breaths: Size {
    if plenty.is_lost() { Position.new(drawn, breaths).is_lost() }
  } by {
    still_lost(plenty, Position.new(drawn, breaths))
  }

  any_way = try solver.solve(plenty)
  for breaths in 0..plenty.breaths {
    // Every smaller count has lost, so the first to win is the fewest.
    invariant needs_more_than(drawn.lake, drawn.dragon, breaths - 1)

    start = Position.new(drawn, breaths)
    if solver.solve(start) is some(moves) { return (start, moves) }
    proof lost_with_fewer(start)  // What's lost with this count is lost with any smaller one.
  }

  (plenty, any_way)
}
