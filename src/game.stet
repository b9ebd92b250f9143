// One attempt at one lake, whose moves can be taken back.
import ./bounds { Number }
import ./position { Move, Position, breaths_in, is_one_move }
import ./puzzle { Puzzle }
import ./solver

pub type Game {
  pub readonly number: Number,
  pub readonly puzzle: Puzzle,
  pub readonly position: Position,
  pub readonly past: List<Position> = [],  // The position before each move, oldest first.
}
  // A game begins at its lake's own start, and each position is one allowed move from the last.
  claim (@past.first() else @position) == @puzzle.start
  claim every at, earlier in @past { is_one_move(earlier, @past.get(at + 1) else @position) }

  // After a win, the dragon can only slide.
  claim every at, earlier in @past {
    every index in at..=@past.size {
      later = @past.get(index) else @position
      if earlier.is_won() { later.is_won() and later.breaths == earlier.breaths }
    }
  }

// Every position of the game so far, from its start to the present one.
pub spec fn Game.history(self) -> [Position] { @past + [@position] }

// Whether this is that lake with its own squares, dragon and breaths, and no move to take back.
pub spec fn Game.is_start_of(self, lakes: [Puzzle], number: Number) -> Bool {
  puzzle = lakes.get(number - 1) else return false
  @number == number and @puzzle == puzzle and @position == puzzle.start and @past.is_empty()
}

pub fn Game.new(lakes: [Puzzle], number: Number) -> Game {
  require number <= lakes.size
  claim result.is_start_of(lakes, number)

  puzzle = lakes[number - 1]
  Game { number, puzzle, position: puzzle.start }
}

pub fn Game.play(edit self, move: Move) {
  claim succeeds == ((old @position).after(move) returns _)
  claim if succeeds { @position == (old @position).after(move) }
  claim if succeeds {
    @past == old @past + [old @position] and @number == old @number
  }

  claim if fails { self == old self }

  next = @position.after(move)
  @past.push(replace(edit @position, next))
}

pub fn Game.undo(edit self, count: Int) {
  require 1 <= count <= @past.size

  claim @position == (old @past)[(old @past).size - count]
  claim @past == (old @past)[..(old @past).size - count] and @number == old @number

  kept = @past.size - count
  @position = @past[kept]
  @past.truncate(kept)
}

// Makes this win the lake's solution, if it took fewer breaths than the one that's known.
pub fn Game.remember_win(edit self) {
  proved require @position.is_won()
  claim @puzzle.is_same_lake(old @puzzle) and @puzzle.start == (old @puzzle).start
  claim breaths_in(@puzzle.solution)
    == min(breaths_in((old @puzzle).solution), @puzzle.start.breaths - @position.breaths)

  used = @puzzle.start.breaths - @position.breaths
  if used < @puzzle.solution.count(move => move is :breathe(_)) {
    @puzzle = @puzzle.with_solution(solver.retrace(@past, @position))
  }
}

// Taking back a move restores the whole game.
pub fn undo_reverses_play(game: Game, move: Move) -> Bool {
  claim result

  var changed = copy game
  changed.play(move) catch _ { return changed == game }
  changed.undo(1)
  changed == game
}
