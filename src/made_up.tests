// Small lakes for tests to generate.
import ./lake { Square }
import ./picture { Drawing }

// Three rows of four squares, which are water but for the obstacles and the dragon.
pub data MadeUpLake { obstacles: List<(u8, Square)>, dragon: u8 }

pub fn drawing(lake: MadeUpLake) -> Drawing {
  var symbols: List<Text> = List.filled(12, "~")
  for (at, square) in lake.obstacles { symbols[at % 12] = "{square.symbol}" }
  symbols[lake.dragon % 12] = "D"
  picture.parse(symbols.chunks(4).map(row => row.join(" ")).join("\n"))
}
