// What a line of input asks for.
import ./notation
import ./position { Move }

pub type Command = moves(List<Move>) | look | help | quit

// A line is read whole, so a typing mistake anywhere in it plays none of its moves.
pub fn parse(line: Str) -> Command {
  text = line.lower_ascii()
  match text.words().list() {
    [] | ["look"] => :look
    ["help" | "?"] => :help
    ["quit" | "q" | "exit"] => :quit
    else => :moves(notation.parse_moves(text))
  }
}

expect parse("  ") == :look
expect parse(" QUIT ") == :quit
expect parse("Breathe East e") == :moves([:breathe(:east), :slide(:east)])
expect parse("be quit") fails :unknown_word
