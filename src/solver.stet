// Searches for a way to finish a lake, by the same rules that the player moves by.
import ./lake { Direction, breath_reach }
import ./position { Move, Position }

// It remembers the positions that can't be won, so that searches can share their work.
pub type Solver { hopeless: Set<Position> = Set() }

pub fn Solver.new() -> Solver { Solver {} }

// Returns moves that win from here, or none if there are none.
pub fn Solver.solve(edit self, position: Position) -> List<Move>? {
  claim if result is some(moves) { position.is_won_by(moves) }

  moves = try @search(position)
  if not position.is_won_by(moves) { panic("the solver's moves don't win") }
  moves
}

// A position that the dragon can slide to, and the slides that take it there.
type Stop { position: Position, slides: List<Move> }

// Tries every breath from every stop. Each level spends a breath, which limits the depth.
fn Solver.search(edit self, position: Position) -> List<Move>? {
  if position.is_won() { return some([]) }
  if position.lake.water_left() > position.breaths * breath_reach { return none }
  if @hopeless.has(position) { return none }

  stops = stops_from(position)
  for stop in stops {
    for direction in Direction.all {
      breath = Move.breathe(direction)
      next = stop.position.after(breath) catch _ { continue }
      if @search(next) is some(rest) { return stop.slides + [breath] + rest }
    }
  }

  for stop in stops { @hopeless.add(stop.position) }
  none
}

// Lists every stop that slides alone can reach, the nearest first.
fn stops_from(start: Position) -> List<Stop> {
  var stops: List<Stop> = [Stop { position: start, slides: [] }], at = 0
  while at < stops.size {
    for direction in Direction.all {
      slide = Move.slide(direction)
      position = stops[at].position.after(slide) catch _ { continue }
      if not stops.any(stop => stop.position.dragon == position.dragon) {
        stops.push(Stop { position, slides: stops[at].slides + [slide] })
      }
    }

    at += 1
  }

  stops
}
