// Lakes as text, with a line for each row and a space between squares.
import colors { ColorSupport }
import extra/tui { Run, Style }
import ./lake { Lake, Spot, Square }

const dragon_symbol = 'D'
const dragon_style = Style { color: :red, background: :white, bold: true }

table style_of(square: Square) -> Style {
  :bank       => Style { dim: true }
  :rock       => Style { color: :white, background: :black, bold: true }
  :otter_hole => Style { color: :yellow, background: :blue, bold: true }
  :water      => Style { color: :cyan, background: :blue }
  :ice        => Style { color: :blue, background: :white }
}

// What one symbol stands for, and the square that's there.
pub table Mark | square: Square {
  bank         | :bank
  rock         | :rock
  otter_hole   | :otter_hole
  water        | :water
  ice          | :ice
  dragon       | :ice
}

fn Mark.symbol(self) -> Char {
  if self is :dragon { dragon_symbol } else { @square.symbol }
}

// A lake as it's drawn: its squares and its dragon, with no breaths yet.
pub type Drawing { pub readonly lake: Lake, pub readonly dragon: Spot }
  claim @lake.at(@dragon) == :ice

pub type PictureError = unknown_symbol | not_one_dragon

pub fn parse(picture: Str) -> Drawing { Drawing.from_rows(picture.lines().map(parse_row)) }

// Spaces are ignored. It only fails with `unknown_symbol`.
pub fn parse_row(line: Str) -> List<Mark> { line.bytes.filter(byte => byte != ' ').map(parse_mark) }

fn parse_mark(symbol: u8) -> Mark {
  Mark.all.first_where(mark => mark.symbol() == Char(symbol)) else fail PictureError.unknown_symbol
}

// It only fails with `not_one_dragon`.
pub fn Drawing.from_rows(rows: [List<Mark>]) -> Drawing {
  var dragons = List<Spot>()
  for row, marks in rows {
    for column, mark in marks {
      if mark is :dragon { dragons.push(Spot { row, column }) }
    }
  }

  [dragon] = dragons else fail PictureError.not_one_dragon
  lake = Lake { rows: rows.map(marks => marks.map(mark => mark.square)) }
  Drawing { lake, dragon }
}

// Draws the lake inside a border of bank.
pub fn draw(lake: Lake, dragon: Spot, palette: ColorSupport = :plain) -> Text {
  layout(lake, dragon).map(runs => tui.format_runs(runs, palette)).join("\n")
}

// Whether a run shows what's really at this spot, in that thing's own colors.
spec fn shows(run: Run, lake: Lake, dragon: Spot, spot: Spot) -> Bool {
  if spot == dragon {
    run.text == " D" and run.style == dragon_style
  } else {
    run.text == " {lake.at(spot).symbol}" and run.style == style_of(lake.at(spot))
  }
}

// Returns each line of a drawing as a run for its margin, and then a run for each square.
fn layout(lake: Lake, dragon: Spot) -> List<List<Run>> {
  // No row or column is cut off, and nor is the border.
  claim result.size == lake.rows.size + 2
  claim every runs in result {
    every squares in lake.rows { runs.size >= squares.size + 3 }
  }

  // Every square and the dragon are drawn where they are.
  claim every line, runs in result {
    runs.first() == Run { text: " " } and every at in 1..runs.size {
      shows(runs[at], lake, dragon, Spot { row: line - 1, column: at - 2 })
    }
  }

  width = lake.rows.map(row => row.size).max() else 0
  var lines = List<List<Run>>()
  for row in -1..=lake.rows.size {
    var runs: List<Run> = [Run { text: " " }]
    for column in -1..=width {
      spot = Spot { row, column }
      square = lake.at(spot)
      runs.push(
        if spot == dragon {
          Run { text: " {dragon_symbol}", style: dragon_style }
        } else {
          Run { text: " {square.symbol}", style: style_of(square) }
        }
      )
    }

    lines.push(runs)
  }

  lines
}

test "a drawing has a border, and fills out short rows with bank" {
  Drawing { lake, dragon } = parse("~ o .\n^ D")
  expect draw(lake, dragon) == "  # # # # #\n  # ~ o . #\n  # ^ D # #\n  # # # # #"
}

test "a picture gives the squares, and ice under the dragon" {
  Drawing { lake, dragon } = parse("# ~ o\n^ . D")
  expect lake == Lake { rows: [[:bank, :water, :otter_hole], [:rock, :ice, :ice]] }
  expect dragon == Spot { row: 1, column: 2 }
}

expect parse("~ ~") fails :not_one_dragon
expect parse("D D") fails :not_one_dragon
expect parse("D x") fails :unknown_symbol
expect Square.all.all(square => parse_row("{square.symbol}")[0].square == square)
