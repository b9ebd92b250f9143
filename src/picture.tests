// These limits keep a drawing inside the terminal below.
type Row = List<Square> where it.size <= 30
type Rows = List<Row> where it.size <= 20

data Cell { symbol: Char, style: Style }

// Returns the rows of a terminal on which this text has been printed.
fn on_screen(text: Str) -> List<List<Cell>> {
  var pane = tui.Pane.new(80, 24, 0)
  _ = pane.push(text.replace("\n", "\r\n"))
  pane.frame(0).runs().map(runs => runs.flat_map(run => {
    run.text.char_list().map(symbol => Cell { symbol, style: run.style })
  }))
}

test "a terminal shows every square in its own place and color" (rows: Rows, row: u8, column: u8) {
  lake = Lake { rows: rows.map(squares => copy squares[..]) }
  dragon = Spot { row: row % 4, column: column % 4 }
  screen = on_screen(draw(lake, dragon, each(:ansi16, :ansi256, :true_color)))
  plain = draw(lake, dragon).lines()
  expect plain.size == rows.size + 2
  for line, text in plain {
    expect rows.all(squares => text.words().count() >= squares.size + 2)
    for at, symbol in text.words().list() {
      spot = Spot { row: line - 1, column: at - 1 }
      cell = screen[line][2 * at + 2]
      expect symbol == if spot == dragon { "D" } else { "{lake.at(spot).symbol}" }
      expect "{cell.symbol}" == symbol
      expect cell.style == if spot == dragon { dragon_style } else { style_of(lake.at(spot)) }
    }
  }
}

test "water is blue, ice is white, and no symbol is the color of its background" {
  Drawing { lake, dragon } = parse("~ o . D ^")
  cells = on_screen(draw(lake, dragon, :ansi16))[1].filter(cell => cell.symbol is not ' ' | '#')
  expect cells.map(cell => cell.style.background) == [:blue, :blue, :white, :white, :black]
  expect cells.all(cell => cell.style.color != cell.style.background)
}

test "every palette draws the same text, and leaves no style on what follows" {
  Drawing { lake, dragon } = parse("~ o .\n^ D")
  screen = on_screen("{draw(lake, dragon, each(ColorSupport.all))}\nx")
  plain = on_screen("{draw(lake, dragon)}\nx")
  for line, cells in screen {
    expect cells.map(cell => cell.symbol) == plain[line].map(cell => cell.symbol)
  }

  expect screen[4][0] == Cell { symbol: 'x', style: Style {} }
}
