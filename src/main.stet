// The Dragon Glazes the Lake: reads the player's lines, and prints the replies.
import cli
import io
import system
import terminal
import ./bounds { Lakes, Number }
import ./lake_file { Fault }
import ./session { Session }
import ./twelve

// A puzzle in which a frost dragon has to freeze a whole lake. Type help in the game for the rules.
data Options {
  lake: Int = 1,     // the number of the lake to start on, from 1 to 12, or to the last in FILE
  lakes: cli.File?,  // play the lakes that are drawn in this file, in place of the twelve
}

Options is cli.Cli { lake as "LAKE", lakes as "--lakes FILE" }

fn load_lakes(file: cli.File?) -> Lakes? {
  if file is some(own) { lake_file.parse(io.read(own.path())) } else { twelve.all }
}

fn play(take lakes: Lakes, first_lake: Number) {
  var session = Session.new(lakes, first_lake, terminal.palette(:output)), input = io.stdin()
  Console.print("{session.opening()}\n")
  while not session.has_quit and input.read_line() is some(line) {
    Console.print("{session.reply(line.utf8_lossy())}\n")
  }
}

fn main() -> u8 {
  options = cli.read<Options>("glaze") catch e { return cli.report(e) }
  loaded = load_lakes(options.lakes) catch e {
    return match e {
      Fault(fault) => io.report(2, "glaze: line {fault.line}: {system.unquoted_line(fault.reason)}")
      io.Error(error) => io.report(1, "glaze: {error}")
    }
  }

  lakes = loaded else return io.report(2, "glaze: the file has no lakes; begin one with lake: NAME")
  if options.lake < 1 or options.lake > lakes.size {
    return cli.report(cli.invalid("glaze", "LAKE isn't valid"))
  }

  play(lakes, options.lake) catch e { return io.report(1, "glaze: {e}") }
  0
}
