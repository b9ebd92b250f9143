// The lake's squares, and what a slide and a breath do on them.

pub const breath_reach = 3

pub table Square | symbol: Char {
  bank           | '#'
  rock           | '^'
  otter_hole     | 'o'
  water          | '~'
  ice            | '.'
}

pub type Direction = north | east | south | west

// Rows count from the north, and columns from the west.
pub data Spot { row: Int, column: Int }

pub fn Spot.ahead(self, direction: Direction, steps: Int) -> Spot {
  match direction {
    :north => Spot { ..self, row: @row - steps }
    :east => Spot { ..self, column: @column + steps }
    :south => Spot { ..self, row: @row + steps }
    :west => Spot { ..self, column: @column - steps }
  }
}

pub data Lake { rows: List<List<Square>> }

// Everything outside the rows is bank, so a lake needs no border and its rows may be ragged.
pub fn Lake.at(self, spot: Spot) -> Square {
  row = @rows.get(spot.row) else return :bank
  row.get(spot.column) else :bank
}

// Returns how many squares a dragon slides: over all the ice ahead, up to the first obstacle.
pub fn Lake.slide_length(self, from: Spot, direction: Direction) -> Int {
  claim result >= 0
  claim every step in 1..=result { @at(from.ahead(direction, step)) == :ice }
  claim @at(from.ahead(direction, result + 1)) != :ice

  var length = 0
  while @at(from.ahead(direction, length + 1)) == :ice { length += 1 }
  length
}

// Returns how many squares a breath covers. A bank or a rock cuts it short.
pub fn Lake.breath_length(self, from: Spot, direction: Direction) -> Int {
  claim 0 <= result <= 3
  claim every step in 1..=result { @at(from.ahead(direction, step)) is not :bank | :rock }
  claim result == 3 or @at(from.ahead(direction, result + 1)) is :bank | :rock

  for length in 0..breath_reach {
    if @at(from.ahead(direction, length + 1)) is :bank | :rock { return length }
  }

  breath_reach
}

// Whether `spot` is among the first `length` squares ahead of `from`.
pub spec fn is_in_line(from: Spot, direction: Direction, length: Int, spot: Spot) -> Bool {
  match direction {
    :north => spot.column == from.column and 1 <= from.row - spot.row <= length
    :east => spot.row == from.row and 1 <= spot.column - from.column <= length
    :south => spot.column == from.column and 1 <= spot.row - from.row <= length
    :west => spot.row == from.row and 1 <= from.column - spot.column <= length
  }
}

// Whether a breath from `from` turns `spot` from water to ice.
pub spec fn Lake.would_freeze(self, from: Spot, direction: Direction, spot: Spot) -> Bool {
  @at(spot) == :water and is_in_line(from, direction, @breath_length(from, direction), spot)
}

// Freezes the water that a breath covers, and returns how many squares froze.
pub fn Lake.freeze_line(edit self, from: Spot, direction: Direction) -> Int {
  claim every spot: Spot {
    @at(spot)
      == if (old self).would_freeze(from, direction, spot) { :ice } else { (old self).at(spot) }
  }

  claim 0 <= result <= 3
  claim @water_count() == (old self).water_count() - result
  claim if result == 0 { self == old self }
  claim (result == 0) == every spot: Spot { not (old self).would_freeze(from, direction, spot) }

  var frozen = 0
  length = @breath_length(from, direction)
  for step in 1..length + 1 {
    invariant @water_count() == (old self).water_count() - frozen
    invariant if frozen > 0 {
      any other: Spot { (old self).would_freeze(from, direction, other) }
    }

    invariant every other: Spot {
      if (old self).at(other) == :water and is_in_line(from, direction, step - 1, other) {
        @at(other) == :ice
      } else {
        @at(other) == (old self).at(other)
      }
    }

    spot = from.ahead(direction, step)
    if @at(spot) == :water {
      @rows[spot.row][spot.column] = :ice
      frozen += 1
    }
  }

  frozen
}

// The number of spots at which there's water, looking at each spot once.
pub spec fn Lake.water_count(self) -> Int {
  claim result == @rows.sum(row => row.count(square => square == :water))

  range_list(0, @rows.size).sum(row => @water_in_row(row))
}

spec fn Lake.water_in_row(self, row: Int) -> Int {
  claim if 0 <= row < @rows.size { result == @rows[row].count(square => square == :water) }

  squares = @rows.get(row) else return 0
  range_list(0, squares.size).count(column => @at(Spot { row, column }) == :water)
}

// Counts the squares that are still to be frozen, which otter holes never are.
pub fn Lake.water_left(self) -> Int {
  claim result == @water_count()
  claim (result == 0) == every spot: Spot { @at(spot) != :water }

  prove every row, squares in @rows {
    every column, square in squares { @at(Spot { row, column }) == square }
  }

  @rows.sum(row => row.count(square => square == :water))
}
