// Lakes as text, with a line for each row and a space between squares.
import colors { ColorSupport }
import extra/tui { Run, Style }
import ./lake { Lake, Spot, Square }

const dragon_symbol = 'D'
const dragon_style = Style { color: :red, background: :white, bold: true }

table style_of(square: Square) -> Style {
  :bank       => Style { dim: true }
  :rock       => Style { color: :white, background: :black, bold: true }
  :otter_hole => Style { color: :yellow, background: :blue, bold: true }
  :water      => Style { color: :cyan, background: :blue }
  :ice        => Style { color: :blue, background: :white }
}

pub type PictureError = unknown_symbol | not_one_dragon

// Returns the lake and the dragon's spot, which is ice.
pub fn parse(picture: Str) -> (Lake, Spot) {
  var rows = List<List<Square>>(), dragons = List<Spot>()
  for row, line in picture.lines() {
    var squares = List<Square>()
    for symbol in line.words() {
      if symbol == "{dragon_symbol}" {
        dragons.push(Spot { row, column: squares.size })
        squares.push(:ice)
      } else {
        squares.push(parse_square(symbol))
      }
    }

    rows.push(squares)
  }

  [dragon] = dragons else fail PictureError.not_one_dragon
  (Lake { rows }, dragon)
}

pub fn is_symbol(symbol: Char) -> Bool {
  symbol == dragon_symbol or Square.all.any(square => square.symbol == symbol)
}

fn parse_square(symbol: Str) -> Square {
  Square.all.first_where(square => "{square.symbol}" == symbol)
    else fail PictureError.unknown_symbol
}

// Draws the lake inside a border of bank.
pub fn draw(lake: Lake, dragon: Spot, palette: ColorSupport = :plain) -> Text {
  layout(lake, dragon).map(runs => tui.format_runs(runs, palette)).join("\n")
}

// Whether a run shows what's really at this spot, in that thing's own colors.
spec fn shows(run: Run, lake: Lake, dragon: Spot, spot: Spot) -> Bool {
  if spot == dragon {
    run.text == " D" and run.style == dragon_style
  } else {
    run.text == " {lake.at(spot).symbol}" and run.style == style_of(lake.at(spot))
  }
}

// Returns each line of a drawing as a run for its margin, and then a run for each square.
fn layout(lake: Lake, dragon: Spot) -> List<List<Run>> {
  // No row or column is cut off, and nor is the border.
  claim result.size == lake.rows.size + 2
  claim every runs in result {
    every squares in lake.rows { runs.size >= squares.size + 3 }
  }

  // Every square and the dragon are drawn where they are.
  claim every line, runs in result {
    runs.first() == Run { text: " " } and every at in 1..runs.size {
      shows(runs[at], lake, dragon, Spot { row: line - 1, column: at - 2 })
    }
  }

  width = lake.rows.map(row => row.size).max() else 0
  var lines = List<List<Run>>()
  for row in -1..=lake.rows.size {
    var runs: List<Run> = [Run { text: " " }]
    for column in -1..=width {
      spot = Spot { row, column }
      square = lake.at(spot)
      runs.push(
        if spot == dragon {
          Run { text: " {dragon_symbol}", style: dragon_style }
        } else {
          Run { text: " {square.symbol}", style: style_of(square) }
        }
      )
    }

    lines.push(runs)
  }

  lines
}

test "a drawing has a border, and fills out short rows with bank" {
  (lake, dragon) = parse("~ o .\n^ D")
  expect draw(lake, dragon) == "  # # # # #\n  # ~ o . #\n  # ^ D # #\n  # # # # #"
}

test "a picture gives the squares, and ice under the dragon" {
  (lake, dragon) = parse("# ~ o\n^ . D")
  expect lake == Lake { rows: [[:bank, :water, :otter_hole], [:rock, :ice, :ice]] }
  expect dragon == Spot { row: 1, column: 2 }
}

expect parse("~ ~") fails :not_one_dragon
expect parse("D D") fails :not_one_dragon
expect parse("D x") fails :unknown_symbol
