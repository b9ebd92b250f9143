// Moves as the player types them: "e" or "slide east", and "be" or "breathe east".
import ./lake { Direction }
import ./position { Move }

pub type NotationError = unknown_word | no_direction

table parse_direction(word: Str) -> Direction? {
  "n" or "north" or "up"   => :north
  "e" or "east" or "right" => :east
  "s" or "south" or "down" => :south
  "w" or "west" or "left"  => :west
  else                     => none
}

pub fn parse_moves(text: Str) -> List<Move> {
  var moves = List<Move>(), words = text.words()
  while words.next() is some(word) {
    moves.push(match word {
      "slide" => :slide(direction_after_verb(words.next()))
      "b" | "breath" | "breathe" => :breathe(direction_after_verb(words.next()))
      else => parse_short_move(word) else fail NotationError.unknown_word
    })
  }

  moves
}

fn direction_after_verb(word: Str?) -> Direction {
  parse_direction(word else "") else fail NotationError.no_direction
}

fn parse_short_move(word: Str) -> Move? {
  if word.strip_prefix("b") is some(rest) { return :breathe(try parse_direction(rest)) }
  :slide(try parse_direction(word))
}

pub fn write_moves(moves: [Move]) -> Text {
  moves
    .map(move => match move {
      :slide(direction) => "{direction.name.first_bytes(1)}"
      :breathe(direction) => "b{direction.name.first_bytes(1)}"
    })
    .join(" ")
}

expect parse_moves(" bn  e ") == [:breathe(:north), :slide(:east)]
expect parse_moves("breathe south slide west") == [:breathe(:south), :slide(:west)]
expect parse_moves("b up right down left") == parse_moves("bn e s w")
expect parse_moves("e fly") fails :unknown_word
expect parse_moves("e breathe") fails :no_direction
expect parse_moves("slide be") fails :no_direction

test "written moves can be typed back in" (moves: List<Move>) {
  expect parse_moves(write_moves(moves)) == moves
}
