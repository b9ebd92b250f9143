// The Dragon Glazes the Lake: reads the player's lines, and prints the replies.
import cli
import io
import terminal
import ./puzzles { Lakes, Number }
import ./session { Session }

// A puzzle in which a frost dragon has to freeze a whole lake. Type help in the game for the rules.
data Options {
  lake: Int = 1,  // the number of the lake to start on, from 1 to 12
}

Options is cli.Cli { lake as "LAKE" }

fn play(take lakes: Lakes, first_lake: Number) {
  var session = Session.new(lakes, first_lake, terminal.palette(:output)), input = io.stdin()
  Console.print("{session.opening()}\n")
  while not session.has_quit and input.read_line() is some(line) {
    Console.print("{session.reply(line.utf8_lossy())}\n")
  }
}

fn main() -> u8 {
  options = cli.read<Options>("glaze") catch e { return cli.report(e) }
  lakes = puzzles.all
  if options.lake < 1 or options.lake > lakes.size {
    return cli.report(cli.invalid("glaze", "LAKE isn't valid"))
  }

  play(lakes, options.lake) catch e { return io.report(1, "glaze: {e}") }
  0
}
