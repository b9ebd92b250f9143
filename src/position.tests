test "a lake is won when only otter holes are open" {
  start = Position.from_picture("D ~ o ~ ^ #", 1)
  expect not start.is_won()
  expect start.after(:breathe(:east)).is_won()
}

test "a refusal gives its reason" {
  start = Position.from_picture("^ D ~ ~ ~ ~", 1)
  expect start.after(:slide(:west)) fails :blocked(:rock)
  expect start.after(:slide(:east)) fails :blocked(:water)
  expect start.after(:slide(:north)) fails :blocked(:bank)
  expect start.after(:breathe(:west)) fails :nothing_to_freeze
  expect start
    .after(:breathe(:east))
    .after(:slide(:east))
    .after(:breathe(:east)) fails :out_of_breath
}

test "water is a brake, and freezing it too early puts a corner out of reach" {
  start = Position.from_picture("D ~ ~ ~ ~ ~\n# # # ~ # #", 9)
  at_brake = start.after(:breathe(:east)).after(:slide(:east))
  expect at_brake.is_won_by([:breathe(:south), :breathe(:east)])
  expect not at_brake.is_won_by([:breathe(:east), :slide(:east), :breathe(:south)])

  overshot = at_brake.after(:breathe(:east)).after(:slide(:east))
  expect overshot.dragon.column == 5 and overshot.after(:slide(:west)).dragon.column == 0
}

test "moves don't win if they leave water, or if one is refused" {
  start = Position.from_picture("~ D ~", 2)
  expect start.is_won_by([:breathe(:east), :breathe(:west)])
  expect not start.is_won_by([:breathe(:east)])
  expect not start.is_won_by([:slide(:east), :breathe(:east), :breathe(:west)])
}

// The rules again, on a flat 7 by 7 grid of symbols whose outermost squares are bank.
type Model { symbols: List<Char>, dragon: Int, breaths: Int }

table stride(direction: Direction) -> Int {
  :north => -7
  :east  => 1
  :south => 7
  :west  => -1
}

// Returns whether the move was allowed.
fn Model.play(edit self, move: Move) -> Bool {
  before = copy self
  match move {
    :slide(direction) => while @symbols[@dragon + stride(direction)] == '.' {
      @dragon += stride(direction)
    }
    :breathe(direction) => if @breaths > 0 {
      for distance in 1..=3 {
        at = @dragon + distance * stride(direction)
        if @symbols[at] is '#' | '^' { break }
        if @symbols[at] == '~' { @symbols[at] = '.' }
      }

      if @symbols != before.symbols { @breaths -= 1 }
    }
  }

  self != before
}

// The obstacles are scattered on an open lake, so that there's room to move.
test "play agrees with a plain model" (
  obstacles: List<(u8, Square)>,
  start: u8,
  breaths: u8,
  moves: List<Move>,
) {
  var rows = List.filled(5, List.filled(5, Square.water))
  for (at, square) in obstacles { rows[at / 5 % 5][at % 5] = square }
  dragon = Spot { row: start / 5 % 5, column: start % 5 }
  rows[dragon.row][dragon.column] = :ice

  var position = Position { lake: Lake { rows }, dragon, breaths: breaths % 16 }
  var model = model_of(position)
  for move in moves {
    is_allowed = model.play(move)
    position = position.after(move) catch _ {
      expect not is_allowed
      continue
    }

    expect is_allowed and model_of(position) == model
    expect position.is_won() == not model.symbols.has('~')
    expect position.lake.water_left() == model.symbols.count(symbol => symbol == '~')
  }
}

fn model_of(position: Position) -> Model {
  var symbols = List.filled(49, Char('#'))
  for row, squares in position.lake.rows {
    for column, square in squares { symbols[(row + 1) * 7 + column + 1] = square.symbol }
  }

  Model {
    symbols,
    dragon: (position.dragon.row + 1) * 7 + position.dragon.column + 1,
    breaths: position.breaths,
  }
}
