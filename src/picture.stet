// Lakes as text, with a line for each row and a space between squares.
import ./lake { Lake, Spot, Square }

const dragon_symbol = 'D'

pub type PictureError = unknown_symbol | not_one_dragon

// Returns the lake and the dragon's spot, which is ice.
pub fn parse(picture: Str) -> (Lake, Spot) {
  var rows = List<List<Square>>(), dragons = List<Spot>()
  for row, line in picture.lines() {
    var squares = List<Square>()
    for symbol in line.words() {
      if symbol == "{dragon_symbol}" {
        dragons.push(Spot { row, column: squares.size })
        squares.push(:ice)
      } else {
        squares.push(parse_square(symbol))
      }
    }

    rows.push(squares)
  }

  [dragon] = dragons else fail PictureError.not_one_dragon
  (Lake { rows }, dragon)
}

fn parse_square(symbol: Str) -> Square {
  Square.all.first_where(square => "{square.symbol}" == symbol)
    else fail PictureError.unknown_symbol
}

// Draws the lake inside a border of bank.
pub fn draw(lake: Lake, dragon: Spot) -> Text {
  width = lake.rows.map(row => row.size).max() else 0
  var lines = List<Text>()
  for row in -1..=lake.rows.size {
    var line = " "
    for column in -1..=width {
      spot = Spot { row, column }
      line.add(" {if spot == dragon { dragon_symbol } else { lake.at(spot).symbol }}")
    }

    lines.push(line)
  }

  lines.join("\n")
}

test "a drawing has a border, and fills out short rows with bank" {
  (lake, dragon) = parse("~ o .\n^ D")
  expect draw(lake, dragon) == "  # # # # #\n  # ~ o . #\n  # ^ D # #\n  # # # # #"
}

test "a picture gives the squares, and ice under the dragon" {
  (lake, dragon) = parse("# ~ o\n^ . D")
  expect lake == Lake { rows: [[:bank, :water, :otter_hole], [:rock, :ice, :ice]] }
  expect dragon == Spot { row: 1, column: 2 }
}

expect parse("~ ~") fails :not_one_dragon
expect parse("D D") fails :not_one_dragon
expect parse("D x") fails :unknown_symbol
