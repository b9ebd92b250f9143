import ./made_up { MadeUpLake }
import ./picture
import ./plain_search { can_be_won }
import ./twelve

fn can_solve(position: Position) -> Bool {
  var solver = Solver.new()
  solver.solve(position) is not none
}

test "each lake needs every one of its breaths" {
  start = twelve.numbered(each(1..=twelve.all.size)).start
  drawing = picture.draw(start.lake, start.dragon)
  expect can_solve(start)
  expect not can_solve(Position.from_picture(drawing, start.breaths - 1))
}

test "no number of breaths reaches a corner once its brake is frozen" {
  expect can_solve(Position.from_picture("D . . . ~ ~\n# # # ~ # #", 2))
  expect not can_solve(Position.from_picture("D . . . . .\n# # # ~ # #", 99))
}

// One solver answers for the whole walk, so that what it remembers is tested too.
test "agrees with a plain search along any walk on the smaller lakes" (
  lake: u8,
  moves: List<Move>,
) {
  var solver = Solver.new(), position = copy twelve.numbered(lake % 6 + 1).start
  for move in moves {
    position = position.after(move) catch _ { continue }
    expect (solver.solve(position) is not none) == can_be_won(position)
  }
}

test "agrees with a plain search on made-up lakes" (lake: MadeUpLake, breaths: u8) {
  position = Position.new(made_up.drawing(lake), breaths % 7)
  expect can_solve(position) == can_be_won(position)
}

test "what's remembered for one number of breaths doesn't mislead it for another" (
  lake: u8,
  tries: List<u8>,
) {
  start = twelve.numbered(lake % 8 + 1).start
  var solver = Solver.new()
  for drawn in tries {
    breaths = drawn % 24
    expect (solver.solve(start.with_breaths(breaths)) is not none) == (breaths >= start.breaths)
  }
}

test "the limit counts each stop, over all of a solver's searches" {
  // The three breaths are tried from one, two and three stops.
  start = twelve.numbered(1).start
  var short = Solver.new(5), enough = Solver.new(6)
  expect short.solve(start) fails LimitReached {}
  expect enough.solve(start) == twelve.numbered(1).solution
  expect enough.solve(start) fails LimitReached {}
}

// A hint tries the stops from a position at most once, since it then has a win or a dead end. So no
// hint costs more than the sum over all the positions that aren't ruled out by their water.
test "no hint on a copy of the twelve lakes can reach the limit, whatever was played" {
  var waiting: List<Position> = [twelve.numbered(each(1..=twelve.all.size)).start]
  var seen = Set<Position>(), stops = 0
  while waiting.pop() is some(position) {
    if seen.has(position) or position.lake.water_left() > 3 * position.breaths { continue }
    stops += stops_from(position).size
    for direction in Direction.all {
      for move in [Move.slide(direction), Move.breathe(direction)] {
        waiting.push(position.after(move) catch _ { continue })
      }
    }

    seen.add(position)
  }

  expect stops <= default_search_limit
}

// Stops that slides connect. A search that fails from one of them remembers them all.
type StopGroup { lake: Lake, dragons: List<Spot> }

// Each group that the dragon can be in at the start or after a breath, with every number of breaths
// that it can have spent by then.
fn groups_from(start: Position) -> Map<StopGroup, List<Int>> {
  var groups = Map<StopGroup, List<Int>>(), waiting: List<Position> = [start]
  while waiting.pop() is some(position) {
    stops = stops_from(position)
    dragons = stops.map(stop => stop.position.dragon).sorted_by(spot => (spot.row, spot.column))
    edit counts = groups.get_or_insert(StopGroup { lake: position.lake, dragons }, [])
    spent = start.breaths - position.breaths
    if counts.has(spent) { continue }
    counts.push(spent)

    for stop in stops {
      for direction in Direction.all {
        waiting.push(stop.position.after(:breathe(direction)) catch _ { continue })
      }
    }
  }

  groups
}

// With spare breaths, the sum above is too loose. But a hint tries a group at most once for each
// number of breaths that's enough for its water, and all those over one a square count as the same.
test "nor can a hint reach it with any other number of breaths" {
  set_time_limit(120s)

  start = twelve.numbered(each(1..=twelve.all.size)).start
  groups = groups_from(start.with_breaths(99))
    .map((group, counts) => (group.lake.water_left(), group.dragons.size, copy counts))

  // A hint also searches from where the player slid to. Between two breaths, that's at most once
  // from each square, with a stop on each square.
  after_slides = (start.lake.water_left() + 1).pow(3)

  for given in start.breaths..=99 {
    var stops = after_slides
    for (water, size, counts) in groups {
      stops += size * counts.count(spent => given - spent < water <= 3 * (given - spent))
      if counts.any(spent => given - spent >= water) { stops += size }
    }

    expect stops <= default_search_limit
  }
}

// Widens the set of positions by one slide at a time, until it has `to`.
fn fewest_slides(from: Position, to: Position) -> Int {
  var reached = Set.of([from]), count = 0
  while not reached.has(to) {
    count += 1
    for position in reached.keys() {
      for direction in Direction.all {
        reached.add(position.after(:slide(direction)) catch _ { continue })
      }
    }
  }

  count
}

test "a win is retraced with its own breaths, and the fewest slides to each" (
  lake: u8,
  wandering: List<Move>,
) {
  // The game makes any of the moves that leave a way to win, and then takes that way.
  start = twelve.numbered(lake % 9 + 1).start.with_breaths(99)
  var solver = Solver.new(), past = List<Position>(), position = copy start
  for move in wandering {
    next = position.after(move) catch _ { continue }
    if solver.solve(next) is not none { past.push(replace(edit position, next)) }
  }

  for move in solver.solve(position) else panic("a way was left") {
    past.push(position)
    position = position.after(move)
  }

  var after_breaths = past + [position]
  after_breaths.dedup_by(earlier => earlier.breaths)

  var retraced: List<Position> = [start], reached = copy start, slides = 0
  for move in retrace(past, position) {
    if move is :breathe(_) {
      expect slides == fewest_slides(retraced[retraced.size - 1], reached)
      retraced.push(reached.after(move))
    }

    slides = if move is :slide(_) { slides + 1 } else { 0 }
    reached = reached.after(move)
  }

  expect retraced == after_breaths and slides == 0
}
