// One attempt at one lake.
import ./position { Move, Position }
import ./puzzles { Number, Puzzle }

pub type Game { pub readonly number: Number, pub readonly position: Position }

pub fn Game.new(number: Number) -> Game {
  Game { number, position: puzzles.numbered(number).start }
}

pub fn Game.puzzle(self) -> read Puzzle { puzzles.numbered(@number) }

pub fn Game.play(edit self, move: Move) {
  claim if succeeds { @position == (old @position).after(move) }
  claim if fails { self == old self }

  @position = @position.after(move)
}
