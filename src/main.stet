// The Dragon Glazes the Lake: reads the player's lines, and prints the replies.
import cli
import io
import terminal
import ./puzzles
import ./session { Session }

// A puzzle in which a frost dragon has to freeze a whole lake. Type help in the game for the rules.
data Options {
  lake: puzzles.Number = 1,  // the number of the lake to start on, from 1 to 12
}

Options is cli.Cli { lake as "LAKE" }

fn play(first_lake: puzzles.Number) {
  var session = Session.new(first_lake, terminal.palette(:output)), input = io.stdin()
  Console.print("{session.opening()}\n")
  while not session.has_quit and input.read_line() is some(line) {
    Console.print("{session.reply(line.utf8_lossy())}\n")
  }
}

fn main() -> u8 {
  options = cli.read<Options>("glaze") catch e { return cli.report(e) }
  play(options.lake) catch e { return io.report(1, "glaze: {e}") }
  0
}
