// Searches for a way to finish a lake, by the same rules that the player moves by.
import ./lake { Direction, Lake, Spot, breath_reach }
import ./position {
  Move, Position, breaths_in, is_one_move, lost_with_fewer, needs_more_than, still_lost,
}

part proofs/solver

// How many stops may be tried on one of the player's own lakes: in checking it, in one hint, or in
// one `breaths N`. On the slowest lakes of 10 by 10, that takes about three seconds. Only tests use
// another limit.
pub const default_search_limit = 1_500_000

pub type LimitReached {}

// A lake can't be won with the dragon here and this many breaths, or fewer.
type DeadEnd { dragon: Spot, breaths: Size }

// It remembers the positions that can't be won, so that searches can share their work.
pub type Solver {
  dead_ends: Map<Lake, List<DeadEnd>> = Map(),
  pub readonly stops_left: Size?,  // For all of its searches together. With none, there's no limit.
}
  claim every lake, ends in @dead_ends {
    every end in ends { needs_more_than(lake, end.dragon, end.breaths) }
  }

pub fn Solver.new(search_limit: Size? = none) -> Solver { Solver { stops_left: search_limit } }

// A position that the dragon can slide to, and the slides that take it there.
type Stop { position: Position, slides: List<Move> }

// Returns moves that win from here, or none if there are none. It tries every breath from every
// stop. Each level spends a breath, which limits the depth.
pub fn Solver.solve(edit self, position: Position) -> List<Move>? {
  decreases position.breaths
  claim if succeeds and result is some(moves) { position.wins_with(moves) }
  claim if succeeds { (result is none) == position.is_lost() }
  claim if (old @stops_left) is none { succeeds and @stops_left is none }

  prove every moves: List<Move> {
    if position.wins_with(moves) { position.lake.water_count() <= 3 * position.breaths }
  } by {
    needs_enough_breaths(position, moves)
  }

  water = position.lake.water_left()
  if water == 0 { return some([]) }
  if water > position.breaths * breath_reach { return none }
  if @is_dead_end(position, water) { return none }

  stops = stops_from(position)
  if edit @stops_left is some(left) { left = Size.of(left - stops.size) else fail LimitReached {} }

  for at, stop in stops {
    invariant every earlier in stops[..at] {
      every direction: Direction { breath_loses(earlier.position, direction) }
    }

    for tried, direction in Direction.all {
      invariant every other: Direction {
        if Int(other) < tried { breath_loses(stop.position, other) }
      }

      breath = Move.breathe(direction)
      next = stop.position.after(breath) catch _ { continue }
      if @solve(next) is some(rest) {
        proof wins_by_way_of(position, stop.slides, stop.position, [breath] + rest)
        return stop.slides + [breath] + rest
      }
    }
  }

  // Slides stay among these stops, and every breath from them loses.
  prove is_trap(stops)
  prove every stop in stops { stop.position.is_lost() } by {
    prove every moves: List<Move> { not stop.position.wins_with(moves) } by {
      no_way_out(stops, stop.position, moves)
    }
  }

  prove every stop in stops {
    needs_more_than(position.lake, stop.position.dragon, position.breaths)
  } by {
    lost_with_fewer(stop.position)
  }

  @dead_ends.get_or_insert(position.lake, [])
    .append(stops.map(stop => DeadEnd { dragon: stop.position.dragon, breaths: position.breaths }))
  none
}

fn Solver.is_dead_end(self, position: Position, water: Int) -> Bool {
  proved require water == position.lake.water_count()
  claim if result { position.is_lost() }

  // Every breath freezes something, so more than one for each square of water is no help.
  useful = min(position.breaths, water)
  proof if needs_more_than(position.lake, position.dragon, useful) {
    still_lost(position.with_breaths(useful), position)
  }

  ends = @dead_ends.get(position.lake) else return false
  ends.any(end => end.dragon == position.dragon and end.breaths >= useful)
}

// Returns a way to win with the same breaths as a game that went through `past` to `won`. It takes
// the fewest slides to each of them, however the game wandered.
pub fn retrace(past: [Position], won: Position) -> List<Move> {
  proved require won.is_won()
  proved require every at, earlier in past { is_one_move(earlier, past.get(at + 1) else won) }

  spec start = past.first() else won
  claim start.wins_with(result)
  claim breaths_in(result) == start.breaths - won.breaths
  claim never panics
  claim terminates

  var moves = List<Move>(), stops = stops_from(past.first() else won)
  spec var reached = start
  for at, before in past {
    // Since the last breath, the game has only slid among these stops.
    invariant leads_to(start, moves, reached)
      and breaths_in(moves) == start.breaths - reached.breaths
    invariant are_stops_from(reached, stops) and has_stop(stops, past.get(at) else won)

    after = past.get(at + 1) else won
    if after.breaths == before.breaths { continue }

    stop = stops.first_where(stop => stop.position == before) else panic("slides lead to a stop")
    breath = breath_between(before, after)
    proof leads_on(reached, stop.slides, before, breath, after)
    proof spends_its_breaths(reached, stop.slides + [breath], after)
    proof leads_by_way_of(start, moves, reached, stop.slides + [breath], after)
    moves.append(stop.slides + [breath])
    stops = stops_from(after)
    spec reached = after
  }

  proof wins_by_way_of(start, moves, reached, [])
  moves
}

fn breath_between(before: Position, after: Position) -> Move {
  proved require is_one_move(before, after) and after.breaths != before.breaths
  claim before.after(result) returns next and next == after
  claim never panics

  for tried, direction in Direction.all {
    invariant every other: Direction {
      if Int(other) < tried and before.after(:breathe(other)) returns next { next != after }
    }

    breath = Move.breathe(direction)
    next = before.after(breath) catch _ { continue }
    if next == after { return breath }
  }

  panic("only a breath costs a breath")
}

// Lists every stop that slides alone can reach, the nearest first.
fn stops_from(start: Position) -> List<Stop> {
  claim are_stops_from(start, result)

  var stops: List<Stop> = [Stop { position: start, slides: [] }], at = 0
  while at < stops.size {
    // No spot is listed twice, so the list can't grow forever.
    invariant stops.all_distinct(stop => stop.position.dragon)
    decreases spots_of(start.lake, start.lake.rows.size).size - at

    // Stops differ only in where the dragon is, so that's all that has to be compared below.
    invariant every stop in stops {
      stop.position.lake == start.lake and stop.position.breaths == start.breaths
    }

    // Every slide has been followed from the stops before `at`.
    invariant every done in 0..at {
      every direction: Direction { slide_is_listed(stops[done].position, direction, stops) }
    }

    proof stops_fit(stops, start.lake)
    for tried, direction in Direction.all {
      invariant every other: Direction {
        if Int(other) < tried { slide_is_listed(stops[at].position, other, stops) }
      }

      slide = Move.slide(direction)
      position = stops[at].position.after(slide) catch _ { continue }
      if not stops.any(stop => stop.position.dragon == position.dragon) {
        proof leads_on(start, stops[at].slides, stops[at].position, slide, position)
        stops.push(Stop { position, slides: stops[at].slides + [slide] })
      }
    }

    at += 1
  }

  stops
}
