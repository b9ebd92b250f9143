// These tests run the real main on a simulated machine.
import extra/tui
import server/scenarios { becomes_true, run_command, start_command }
import ./notation
import ./words

fn with_game(scene: fn()) { scenarios.run(main, autostart: false, scene) }

test "every lake is won by typing its solution, and not a move sooner" with scenarios {
  with_game(() => {
    for index, puzzle in puzzles.all {
      moves = notation.write_moves(puzzle.solution)
      all_but_last = notation.write_moves(puzzle.solution[..puzzle.solution.size - 1])
      victory = "{puzzle.name} is glazed"
      expect run_command("{index + 1}", input: moves).stdout.contains(victory)
      expect not run_command("{index + 1}", input: all_but_last).stdout.contains(victory)
    }
  })
}

test "each line is answered before the next is typed, and quit ends the game" with scenarios {
  with_game(() => {
    game = start_command("")
    expect becomes_true(1s, () => game.stdout().contains("Breaths left: 3 of 3."))
    game.type_text("be\r\n")
    expect becomes_true(1s, () => game.stdout().contains("Breaths left: 2 of 3."))
    game.type_text("quit\n")
    expect game.wait_for_exit(1s) == 0
  })
}

test "one session answers every line in order, and none after quit" with scenarios {
  lines = ["be e be e", "hint", "oops", "", "undo", "bn bs", "lakes", "next", "restart", "quit"]
  var session = Session.new(puzzles.all, 2), expected = "{session.opening()}\n\n"
  expect expected.ends_with("{session.reply("look")}\n\n")
  for line in lines { expected.add("{session.reply(line)}\n\n") }
  with_game(() => {
    result = run_command("2", input: "{lines.join("\n")}\nlook\n")
    expect result.stdout == expected and result.exit_code == 0
  })
}

// All that the game prints for this input, starting on the first lake.
fn transcript(input: Str) -> Text {
  result = run_command("", input: input)
  expect result.exit_code == 0 and result.stderr == ""
  result.stdout
}

const after_r = "To begin this lake again, type the whole word: restart\n\n"
const after_q = "To stop playing, type the whole word: quit\n\n"

// The stray lines have to add just `added` to the output, and leave all the rest as it would be.
fn expect_only_adds(before: Str, stray: Str, after: Str, added: Str) {
  head = transcript(before)
  tail = transcript(before + after)[head.size..]
  expect transcript("{before}{stray}{after}") == "{head}{added}{tail}"
}

test "play goes on after a stray r or q, as if it hadn't been typed" with scenarios {
  with_game(() => {
    expect_only_adds("be e bs\n", "r\n", "undo\n", after_r)
    expect_only_adds("be e bs s bw\nnext\n", "q\n", "lakes\n", after_q)
    expect_only_adds("lake 2\nbe e\n", "  R  \n\tQ\n", "look\n", after_r + after_q)
    expect_only_adds("be e bs s bw\n", "r\nq\n", "look\nquit\nlook\n", after_r + after_q)
  })
}

test "no line of one character ends the game or loses more than one move" with scenarios {
  keys = List.filled_by(128, code => Char(u8(code))) + "éｒｑ\u{a0}\u{feff}🐉".char_list()
  with_game(() => {
    for key in keys {
      // Whatever the key does, two of the three moves are still there, and lake 1 is glazed.
      output = transcript("be e bs s bw\nnext\nbe e bn\n{key}\nundo 2\nlakes\n")
      expect output.contains("Took back 2 moves.")
      expect output.contains("Horseshoe Creek   3 breaths  glazed\n>  2  The Crossing")
    }
  })
}

test "h, u, ? and exit stand for their commands" with scenarios {
  with_game(() => {
    short = transcript("h\nbeast e\nu\n?\nRESTART\nu\nexit\nlook\n")
    expect short == transcript("hint\nbe e\nundo\nhelp\nrestart\nundo\nquit\n")
    expect short.ends_with("There's no move to take back.\n\n{words.goodbye}\n\n")
  })
}

test "any bytes at all get a reply" (input: List<u8>) with scenarios {
  with_game(() => {
    game = start_command("")
    game.type_bytes(input)
    game.close_input()
    expect game.wait_for_exit(1m) == 0 and game.stderr() == ""
  })
}

test "a lake that doesn't exist is a usage error" with scenarios {
  with_game(() => {
    for argument in ["0", "13", "pond"] {
      result = run_command(argument)
      expect result.exit_code == 2 and result.stdout == ""
    }

    expect run_command("--help").stdout.contains("from 1 to {puzzles.all.size}")
  })
}

test "the lake has colors on a terminal, and none in a pipe" with scenarios {
  with_game(() => {
    game = start_command("", has_terminal: true)
    expect becomes_true(1s, () => game.stdout().contains("Breaths left"))
    expect game.stdout().bytes.has(0x1b)
    expect not run_command("").stdout.bytes.has(0x1b)
  })
}

test "a terminal shows the same lake with NO_COLOR as without it" with scenarios {
  no_color = each("", "1")
  scenarios.run(main, autostart: false, settings: ["NO_COLOR={no_color}"], () => {
    game = start_command("4", has_terminal: true)
    game.type_text("bn be n\r")
    expect becomes_true(1s, () => game.stdout().contains("Breaths left: 3 of 5. Water left: 7."))

    var pane = tui.Pane.new(80, 12, 0)
    _ = pane.push(game.terminal_output())
    rows = pane.frame(0).text().lines().map(line => "{line.trim()}").join("\n")
    expect rows.contains("# # # # # #\n# D ~ ~ ~ #\n# . o . o #\n# ~ ~ ~ ~ #\n# # # # # #")

    has_color = pane.frame(0).runs().any(runs => {
      runs.any(run => run.style.color != :usual or run.style.background != :usual)
    })

    expect has_color == no_color.is_empty()
  })
}
