// The rules of play: which moves are allowed, what they cost, and when a lake is won.
import ./lake { Direction, Lake, Spot, Square, is_in_line }
import ./picture { Drawing }

pub type Move = slide(Direction) | breathe(Direction)
pub type Refusal = blocked(Square) | out_of_breath | nothing_to_freeze

pub type Position { pub readonly lake: Lake, pub readonly dragon: Spot, pub readonly breaths: Size }
  claim @lake.at(@dragon) == :ice

pub fn Position.new(drawing: Drawing, breaths: Size) -> Position {
  Position { lake: drawing.lake, dragon: drawing.dragon, breaths }
}

pub fn Position.from_picture(text: Str, breaths: Size) -> Position {
  Position.new(picture.parse(text), breaths)
}

pub fn Position.with_breaths(self, breaths: Size) -> Position { Position { ..copy self, breaths } }

pub fn Position.is_won(self) -> Bool {
  claim result == every spot: Spot { @lake.at(spot) != :water }

  @lake.water_left() == 0
}

pub fn Position.after(self, move: Move) -> Position {
  // Every move is either made or refused.
  claim never panics
  claim terminates

  // Ice never thaws. All that can happen to a square is that water freezes.
  claim if succeeds {
    every spot: Spot {
      result.lake.at(spot) == @lake.at(spot)
        or (@lake.at(spot) == :water and result.lake.at(spot) == :ice)
    }
  }

  // A slide is free, crosses only ice, and ends just before the first square that isn't ice.
  claim if move is :slide(direction) {
    if @lake.at(@dragon.ahead(direction, 1)) == :ice {
      succeeds
        and result.lake == @lake
        and result.breaths == @breaths
        and result.dragon == @dragon.ahead(direction, @lake.slide_length(@dragon, direction))
        and @lake.at(result.dragon.ahead(direction, 1)) != :ice
    } else {
      fails
    }
  }

  // The dragon goes straight that way, and never jumps anything. This doesn't rest on `Spot.ahead`.
  claim if move is :slide(direction) and succeeds {
    distance =
      (result.dragon.row - @dragon.row).abs() + (result.dragon.column - @dragon.column).abs()
    is_in_line(@dragon, direction, distance, result.dragon) and every spot: Spot {
      if is_in_line(@dragon, direction, distance, spot) { @lake.at(spot) == :ice }
    }
  }

  // Nor does it stop with ice in front of it.
  claim if move is :slide(direction) and succeeds {
    every spot: Spot {
      if is_in_line(result.dragon, direction, 1, spot) { @lake.at(spot) != :ice }
    }
  }

  // A breath is allowed exactly when one is left and it would freeze something.
  claim if move is :breathe(direction) {
    succeeds == (@breaths > 0 and any spot: Spot { @lake.would_freeze(@dragon, direction, spot) })
  }

  // It costs one breath, and freezes its line and nothing else.
  claim if move is :breathe(direction) and succeeds {
    result.breaths == @breaths - 1 and result.dragon == @dragon and every spot: Spot {
      result.lake.at(spot)
        == if @lake.would_freeze(@dragon, direction, spot) { :ice } else { @lake.at(spot) }
    }
  }

  // The count of water falls by one to three, which is why the solver may give up by that count.
  claim if move is :breathe(_) and succeeds {
    1 <= @lake.water_count() - result.lake.water_count() <= 3
  }

  // A refusal gives the true reason.
  claim if fails Refusal.blocked(obstacle) {
    move is :slide(direction) and obstacle == @lake.at(@dragon.ahead(direction, 1))
  }

  claim (fails Refusal.out_of_breath) == (move is :breathe(_) and @breaths == 0)
  claim if fails Refusal.nothing_to_freeze { move is :breathe(_) }

  match move {
    :slide(direction) => {
      length = @lake.slide_length(@dragon, direction)
      if length == 0 { fail Refusal.blocked(@lake.at(@dragon.ahead(direction, 1))) }
      Position { ..copy self, dragon: @dragon.ahead(direction, length) }
    }
    :breathe(direction) => {
      if @breaths == 0 { fail Refusal.out_of_breath }
      var lake = copy @lake
      if lake.freeze_line(@dragon, direction) == 0 { fail Refusal.nothing_to_freeze }
      Position { lake, dragon: @dragon, breaths: @breaths - 1 }
    }
  }
}

pub spec fn is_one_move(from: Position, to: Position) -> Bool {
  any move: Move { from.after(move) returns next and next == to }
}

// Whether these moves are all allowed, and leave no water.
pub spec fn Position.wins_with(self, moves: [Move]) -> Bool {
  move = moves.first() else return @lake.water_count() == 0
  @after(move) returns next and next.wins_with(moves[1..])
}

pub spec fn breaths_in(moves: [Move]) -> Int { moves.count(move => move is :breathe(_)) }

// Whether no moves at all, however many, win from here.
pub spec fn Position.is_lost(self) -> Bool {
  every moves: List<Move> { not @wins_with(moves) }
}

// Whether a dragon on this spot can't finish the lake with this many breaths, or with fewer.
pub spec fn needs_more_than(lake: Lake, dragon: Spot, breaths: Int) -> Bool {
  every position: Position {
    if position.lake == lake and position.dragon == dragon and position.breaths <= breaths {
      position.is_lost()
    }
  }
}

// Spare breaths never hurt, and no way to win takes more than one for each square of water.
pub proof fn still_lost(lost: Position, other: Position) {
  require lost.is_lost(), other.lake == lost.lake, other.dragon == lost.dragon
  require min(other.breaths, lost.lake.water_count()) <= lost.breaths
  claim other.is_lost()

  prove every moves: List<Move> { not other.wins_with(moves) } by {
    same_moves_win(other, lost, moves)
  }
}

proof fn same_moves_win(from: Position, other: Position, moves: [Move]) {
  require other.lake == from.lake, other.dragon == from.dragon
  require other.breaths >= min(from.breaths, from.lake.water_count())
  decreases moves.size
  claim if from.wins_with(moves) { other.wins_with(moves) }

  if moves.first() is some(move) and from.after(move) returns next {
    prove other.after(move) returns _
    if other.after(move) returns other_next { same_moves_win(next, other_next, moves[1..]) }
  }
}

// A way to win needs just as many breaths as it takes.
pub proof fn wins_with_its_breaths(from: Position, other: Position, moves: [Move]) {
  require from.wins_with(moves), other.lake == from.lake, other.dragon == from.dragon
  decreases moves.size
  claim other.wins_with(moves) == (other.breaths >= breaths_in(moves))

  if moves.first() is some(move) and from.after(move) returns next {
    prove if move is :slide(_) or other.breaths > 0 { other.after(move) returns _ }
    if other.after(move) returns other_next { wins_with_its_breaths(next, other_next, moves[1..]) }
  }
}

pub proof fn lost_with_fewer(lost: Position) {
  require lost.is_lost()
  claim needs_more_than(lost.lake, lost.dragon, lost.breaths)

  prove every other: Position {
    if other.lake == lost.lake and other.dragon == lost.dragon and other.breaths <= lost.breaths {
      other.is_lost()
    }
  } by {
    still_lost(lost, other)
  }
}

pub fn Position.is_won_by(self, moves: [Move]) -> Bool {
  claim result == @wins_with(moves)

  var position = copy self
  for at, move in moves {
    invariant position.wins_with(moves[at..]) == @wins_with(moves)

    position = position.after(move) catch _ { return false }
  }

  position.is_won()
}
