// Why the solver's moves win, and why it misses no way to win.
part of solver

// Whether these moves are all allowed, and end in `to`.
spec fn leads_to(from: Position, moves: [Move], to: Position) -> Bool {
  move = moves.first() else return from == to
  from.after(move) returns next and leads_to(next, moves[1..], to)
}

proof fn leads_on(from: Position, moves: [Move], middle: Position, last: Move, to: Position) {
  require leads_to(from, moves, middle), middle.after(last) returns end and end == to
  decreases moves.size
  claim leads_to(from, moves + [last], to)

  if moves.first() is some(move) and from.after(move) returns next {
    leads_on(next, moves[1..], middle, last, to)
  }
}

proof fn leads_by_way_of(
  from: Position,
  moves: [Move],
  middle: Position,
  rest: [Move],
  to: Position,
) {
  require leads_to(from, moves, middle), leads_to(middle, rest, to)
  decreases moves.size
  claim leads_to(from, moves + rest, to)

  if moves.first() is some(move) and from.after(move) returns next {
    leads_by_way_of(next, moves[1..], middle, rest, to)
  }
}

proof fn spends_its_breaths(from: Position, moves: [Move], to: Position) {
  require leads_to(from, moves, to)
  decreases moves.size
  claim breaths_in(moves) == from.breaths - to.breaths

  if moves.first() is some(move) and from.after(move) returns next {
    spends_its_breaths(next, moves[1..], to)
  }
}

proof fn wins_by_way_of(from: Position, moves: [Move], middle: Position, rest: [Move]) {
  require leads_to(from, moves, middle), middle.wins_with(rest)
  decreases moves.size
  claim from.wins_with(moves + rest)

  if moves.first() is some(move) and from.after(move) returns next {
    wins_by_way_of(next, moves[1..], middle, rest)
  }
}

// No way to win freezes more than three squares for each breath.
proof fn needs_enough_breaths(position: Position, moves: [Move]) {
  decreases moves.size
  claim if position.wins_with(moves) { position.lake.water_count() <= 3 * position.breaths }

  if moves.first() is some(move) and position.after(move) returns next {
    needs_enough_breaths(next, moves[1..])
  }
}

spec fn has_stop(stops: [Stop], position: Position) -> Bool {
  any stop in stops { stop.position == position }
}

spec fn slide_is_listed(from: Position, direction: Direction, stops: [Stop]) -> Bool {
  if from.after(:slide(direction)) returns next { has_stop(stops, next) }
}

// Whether these are all the stops that slides reach from `start`, each with slides that reach it.
spec fn are_stops_from(start: Position, stops: [Stop]) -> Bool {
  has_stop(stops, start) and every stop in stops {
    leads_to(start, stop.slides, stop.position)
      and stop.position.lake == start.lake
      and stop.position.breaths == start.breaths
      and every direction: Direction { slide_is_listed(stop.position, direction, stops) }
  }
}

spec fn breath_loses(from: Position, direction: Direction) -> Bool {
  if from.after(:breathe(direction)) returns next { next.is_lost() }
}

// None of these stops is won, slides only lead from one to another, and every breath loses.
spec fn is_trap(stops: [Stop]) -> Bool {
  every stop in stops {
    stop.position.lake.water_count() != 0 and every direction: Direction {
      slide_is_listed(stop.position, direction, stops) and breath_loses(stop.position, direction)
    }
  }
}

proof fn no_way_out(stops: [Stop], position: Position, moves: List<Move>) {
  require is_trap(stops), has_stop(stops, position)
  decreases moves.size
  claim not position.wins_with(moves)

  if moves.first() is some(:slide(direction)) and position.after(:slide(direction)) returns next {
    no_way_out(stops, next, moves[1..])
  }
}

// The spots in a lake's first rows.
spec fn spots_of(lake: Lake, rows: Int) -> [Spot] {
  require 0 <= rows <= lake.rows.size
  decreases rows
  claim every spot: Spot {
    if spot.row < rows and lake.at(spot) == :ice { result.has(spot) }
  }

  if rows == 0 { return [] }
  row = rows - 1
  last = range_list(0, lake.rows[row].size).map(column => Spot { row, column })
  prove every spot: Spot {
    if spot.row == row and lake.at(spot) == :ice { last[spot.column] == spot and last.has(spot) }
  }

  spots_of(lake, row) + last
}

proof fn stops_fit(stops: [Stop], lake: Lake) {
  require stops.all_distinct(stop => stop.position.dragon)
  require every stop in stops { lake.at(stop.position.dragon) == :ice }
  claim stops.size <= spots_of(lake, lake.rows.size).size

  pigeonhole(stops, stop => stop.position.dragon, spots_of(lake, lake.rows.size))
}
