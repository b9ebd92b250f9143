// One attempt at one lake, whose moves can be taken back.
import ./position { Move, Position, is_one_move }

pub type Game {
  pub readonly position: Position,
  pub readonly past: List<Position> = [],  // The position before each move, oldest first.
}
  // Each position is one allowed move from the last.
  claim every at, earlier in @past { is_one_move(earlier, @past.get(at + 1) else @position) }

  // After a win, the dragon can only slide.
  claim every at, earlier in @past {
    every index in at..=@past.size {
      later = @past.get(index) else @position
      if earlier.is_won() { later.is_won() and later.breaths == earlier.breaths }
    }
  }

  // No move or undo changes where the game began.
  claim every pub method { @start() == (old self).start() }

// Every position of the game so far, from its start to the present one.
pub spec fn Game.history(self) -> [Position] { @past + [@position] }

pub fn Game.new(take start: Position) -> Game {
  claim result.position == start and result.past.is_empty()

  Game { position: start }
}

pub fn Game.start(self) -> read Position { @past.first() else @position }

pub fn Game.play(edit self, move: Move) {
  claim succeeds == ((old @position).after(move) returns _)
  claim if succeeds { @position == (old @position).after(move) }
  claim if succeeds { @past == old @past + [old @position] }
  claim if fails { self == old self }

  next = @position.after(move)
  @past.push(replace(edit @position, next))
}

pub fn Game.undo(edit self, count: Int) {
  require 1 <= count <= @past.size

  claim @position == (old @past)[(old @past).size - count]
  claim @past == (old @past)[..(old @past).size - count]

  kept = @past.size - count
  @position = @past[kept]
  @past.truncate(kept)
}

// Taking back a move restores the whole game.
pub fn undo_reverses_play(game: Game, move: Move) -> Bool {
  claim result

  var changed = copy game
  changed.play(move) catch _ { return changed == game }
  changed.undo(1)
  changed == game
}
