// These tests run the real main on a simulated machine.
import extra/tui
import server/scenarios {
  CommandResult, HostProcess, becomes_true, run_command, start_command, write_file,
}
import ./notation
import ./replies {
  after_q, after_r, creek_after_be_e, creek_start, creek_won, crossing_start, go_on, list_of_twelve,
  mill_pond_story, morning, nothing_to_undo, out_of_breath, try_moves, try_undo, unknown_word,
  with_lake,
}
import ./sample_files {
  delta, marsh, marsh_in_12, mill_pond, otter_slide_from_windows, puddle, twelve_and_tee,
}
import ./words

// ---- Running the game ----

fn with_game(scene: fn()) { scenarios.run(main, autostart: false, scene) }

// A game that's waiting for a line. `opening` is what it printed after the welcome and the help.
type RunningGame { process: HostProcess, opening: Text }

// Starts the game for `scene` to type into. It then has to end well, with nothing more to print.
fn play_game(arguments: Str, scene: fn(RunningGame)) {
  process = start_command(arguments)
  opening = printed_after(process, "{words.welcome}\n\n{words.help}\n\n")
  scene(RunningGame { process, opening })

  printed = process.stdout()
  process.close_input()
  expect process.wait_for_exit(1s) == 0 and process.stderr() == "" and process.stdout() == printed
}

// The same, on the lakes in `file`.
fn play_file(file: Str, first_lake: Str = "", scene: fn(RunningGame)) {
  write_file("mine.txt", file)
  play_game("--lakes mine.txt {first_lake}", scene)
}

// Waits for more output, and returns it without the blank line that has to end it.
fn printed_after(process: HostProcess, earlier: Str) -> Text {
  expect becomes_true(1s, () => process.stdout().size > earlier.size)
  printed = process.stdout()
  expect printed.starts_with(earlier) and printed.ends_with("\n\n")
  printed[earlier.size..printed.size - 2]
}

// Types a line, and returns the whole reply.
fn RunningGame.shows(self, line: Str) -> Text {
  earlier = @process.stdout()
  @process.type_text("{line}\n")
  printed_after(@process, earlier)
}

// The same, less any drawing and blank lines.
fn RunningGame.says(self, line: Str) -> Text { without_drawings(@shows(line)) }

fn without_drawings(output: Str) -> Text {
  output.lines().filter(line => not line.is_empty() and not line.starts_with("  #")).join("\n")
}

fn expect_refused(file: [u8], message: Str, arguments: Str = "--lakes mine.txt") {
  write_file("mine.txt", file)
  expect run_command(arguments, input: "be\n")
    == CommandResult { exit_code: 2, stderr: "glaze: {message}\n" }
}

// ---- Arguments, input and output ----

test "each line is answered before the next is typed, and quit ends the game" with scenarios {
  with_game(() => {
    game = start_command("")
    expect becomes_true(1s, () => game.stdout().contains("Breaths left: 3 of 3."))
    game.type_text("be\r\n")
    expect becomes_true(1s, () => game.stdout().contains("Breaths left: 2 of 3."))
    game.type_text("quit\n")
    expect game.wait_for_exit(1s) == 0
  })
}

test "one session answers every line in order, and none after quit" with scenarios {
  lines = ["be e be e", "hint", "oops", "", "undo", "bn bs", "lakes", "next", "restart", "quit"]
  var session = Session.new(twelve.all, 2), expected = "{session.opening()}\n\n"
  expect expected.ends_with("{session.reply("look")}\n\n")
  for line in lines { expected.add("{session.reply(line)}\n\n") }
  with_game(() => {
    result = run_command("2", input: "{lines.join("\n")}\nlook\n")
    expect result.stdout == expected and result.exit_code == 0
  })
}

test "any bytes at all get a reply" (input: List<u8>) with scenarios {
  with_game(() => {
    game = start_command("")
    game.type_bytes(input)
    game.close_input()
    expect game.wait_for_exit(1m) == 0 and game.stderr() == ""
  })
}

test "a lake that doesn't exist is a usage error" with scenarios {
  with_game(() => {
    for argument in ["0", "13", "pond"] {
      result = run_command(argument)
      expect result.exit_code == 2 and result.stdout == ""
    }

    expect run_command("--help").stdout.contains("from 1 to {twelve.all.size}")
  })
}

test "the lake has colors on a terminal, and none in a pipe" with scenarios {
  with_game(() => {
    game = start_command("", has_terminal: true)
    expect becomes_true(1s, () => game.stdout().contains("Breaths left"))
    expect game.stdout().bytes.has(0x1b)
    expect not run_command("").stdout.bytes.has(0x1b)
  })
}

test "a terminal shows the same lake with NO_COLOR as without it" with scenarios {
  no_color = each("", "1")
  scenarios.run(main, autostart: false, settings: ["NO_COLOR={no_color}"], () => {
    game = start_command("4", has_terminal: true)
    game.type_text("bn be n\r")
    expect becomes_true(1s, () => game.stdout().contains("Breaths left: 3 of 5. Water left: 7."))

    var pane = tui.Pane.new(80, 12, 0)
    _ = pane.push(game.terminal_output())
    rows = pane.frame(0).text().lines().map(line => "{line.trim()}").join("\n")
    expect rows.contains("# # # # # #\n# D ~ ~ ~ #\n# . o . o #\n# ~ ~ ~ ~ #\n# # # # # #")

    has_color = pane.frame(0).runs().any(runs => {
      runs.any(run => run.style.color != :usual or run.style.background != :usual)
    })

    expect has_color == no_color.is_empty()
  })
}

// ---- Moves and commands ----

test "every lake is won by typing its solution, and not a move sooner" with scenarios {
  with_game(() => {
    for index, puzzle in twelve.all {
      moves = notation.write_moves(puzzle.solution)
      all_but_last = notation.write_moves(puzzle.solution[..puzzle.solution.size - 1])
      victory = "{puzzle.name} is glazed"
      expect run_command("{index + 1}", input: moves).stdout.contains(victory)
      expect not run_command("{index + 1}", input: all_but_last).stdout.contains(victory)
    }
  })
}

test "a refused move gives its reason, and the rest of its line is skipped" with scenarios {
  with_game(() => play_game("3", game => {
    expect game.says("e").starts_with("The dragon can't slide east: open water is in the way.\n")
    expect game.says("bs bn").contains("north: there's nothing to freeze within reach.\nBreaths")
    expect game.says("bs s").contains("within reach.\nSkipped the 1 move after that.")
    expect game.says("be be e bs")
      .ends_with("Skipped the 2 moves after that.\nBreaths left: 3 of 5. Water left: 6.")

    _ = game.says("restart")
    expect game.says("bs s be bw n bw w s n").contains("south: open water is in the way.\nSkipped")
    expect game.says("bs be w") == """
      The dragon breathes south and freezes 1 square.
      The dragon can't breathe east: no breaths are left.
      Skipped the 1 move after that.
      Breaths left: 0 of 5. Water left: 1.
      {out_of_breath}
      """

    _ = game.says("lake 4")
    expect game.says("e bn")
      .starts_with("The dragon can't slide east: an otter hole is in the way.")
  }))
}

test "a refused undo or number of breaths leaves my moves" with scenarios {
  with_game(() => play_game("", game => {
    expect game.says("be e e").contains("can't slide east: the bank is in the way.")
    expect game.says("undo 3") == "You've only made 2 moves on this lake."
    expect game.says("undo 0") == "How many moves? Type undo, or undo and a number, as in: undo 3"
    expect game.says("breaths 2")
      == "Horseshoe Creek can't be finished with 2 breaths, so nothing has changed."
    expect game.says("breaths 1")
      == "Horseshoe Creek can't be finished with 1 breath, so nothing has changed."
    expect game.says("undo 2") == "Took back 2 moves.\nBreaths left: 3 of 3. Water left: 9."
  }))
}

test "a win outlasts a refusal and a slide, and its mark outlasts an undo" with scenarios {
  with_game(() => play_game("", game => {
    expect game.says("be e bs s bw bn").ends_with(go_on)
    expect game.says("hint") == "There's nothing left to freeze here."
    expect game.says("w").ends_with(go_on)
    expect game.says("undo 2") == "Took back 2 moves.\nBreaths left: 1 of 3. Water left: 3."
    expect game.says("lake") == list_of_twelve([">  1  Horseshoe Creek   3 breaths  glazed"])
    expect game.says("lake 12").starts_with("Lake 12 of 12: Dawn Mere\n")
    expect game.says("next") == crossing_start(4)
  }))
}

test "moves can be spelled out in any case, and an empty line is a look" with scenarios {
  with_game(() => play_game("", game => {
    expect game.says("b right slide east") == creek_after_be_e(3)
    expect game.shows("") == game.shows("look")
    expect game.says("breathe down down bleft oops") == unknown_word
    expect game.says("BREATHE Down down bleft") == creek_won.lines()[2..].join("\n")
  }))
}

test "help gives the rules and every command" with scenarios {
  with_game(() => play_game("", game => {
    expect game.shows("help") == """
      A breath freezes the water in the three squares ahead, but can't reach past a
      bank or a rock. On ice the dragon can't stop: it slides until it meets a bank,
      a rock or open water. Slides are free.

        D dragon   ~ water   . ice   o otter hole   ^ rock   # bank

        bn be bs bw   breathe north (up), east, south or west
        n e s w       slide that way; several moves fit on a line, as in: be e bs
        undo [N]      take back the last move, or the last N
        restart       begin this lake again
        breaths N     begin this lake again with N breaths
        hint          ask an otter for the next breath, or where you went wrong
        next          go on to the next lake that isn't glazed
        lakes         list the lakes; lake N goes to one
        look, help, quit
      """
  }))
}

test "h, u, ? and exit stand for their commands" with scenarios {
  with_game(() => play_game("", short => play_game("", long => {
    expect short.shows("h") == long.shows("hint")
    expect short.shows("beast e") == long.shows("be e")
    expect short.shows("u") == long.shows("undo")
    expect short.shows("?") == long.shows("help")
    expect short.shows("RESTART") == long.shows("restart")
    expect short.shows("u") == nothing_to_undo and long.shows("undo") == nothing_to_undo
    expect short.shows("exit\nlook") == words.goodbye and long.shows("quit") == words.goodbye
  })))
}

test "play goes on after a stray r or q, as if it hadn't been typed" with scenarios {
  lines = ["be e bs", "undo", "bs s bw", "look", "next", "lakes", "lake 2", "be e", "look", "quit"]
  with_game(() => play_game("", clumsy => play_game("", careful => {
    for line in lines {
      expect clumsy.shows("r") == after_r and clumsy.shows("  R  ") == after_r
      expect clumsy.shows("q") == after_q and clumsy.shows("\tQ") == after_q
      expect clumsy.shows(line) == careful.shows(line)
    }
  })))
}

test "no line of one character ends the game or loses more than one move" with scenarios {
  keys = List.filled_by(128, code => Char(u8(code))) + "éｒｑ\u{a0}\u{feff}🐉".char_list()
  with_game(() => {
    for key in keys {
      play_game("", game => {
        _ = game.shows("be e bs s bw\nnext\nbe e bn\n{key}")

        // Whatever the key did, two of the three moves are still there, and lake 1 is glazed.
        expect game.says("undo 2").starts_with("Took back 2 moves.")
        expect game.says("lakes")
          .contains("Horseshoe Creek   3 breaths  glazed\n>  2  The Crossing")
      })
    }
  })
}

// ---- Setting the breaths ----

test "the status, a restart and the list go by the breaths that were set" with scenarios {
  with_game(() => play_game("", game => {
    expect without_drawings(game.opening) == creek_start(3)
    expect game.says("be e") == creek_after_be_e(3)
    expect game.says("breaths 5") == creek_start(5)
    expect game.says("undo") == nothing_to_undo
    expect game.says("be")
      == "The dragon breathes east and freezes 3 squares.\nBreaths left: 4 of 5. Water left: 6."
    expect game.says("restart") == creek_start(5)
    expect game.says("lakes") == list_of_twelve([">  1  Horseshoe Creek   5 breaths"])
  }))
}

test "a lake keeps its breaths while another is played" with scenarios {
  with_game(() => play_game("2", game => {
    expect without_drawings(game.opening) == crossing_start(4)
    expect game.says("  BREATHS   99 ") == crossing_start(99)
    expect game.says("lake 1") == creek_start(3)
    expect game.says("be e bs s bw") == creek_won
    expect game.says("next") == crossing_start(99)
    expect game.says("lakes") == list_of_twelve([
      "   1  Horseshoe Creek   3 breaths  glazed",
      ">  2  The Crossing     99 breaths",
    ])
  }))
}

test "a glazed lake stays glazed, and its breaths can be set again or put back" with scenarios {
  with_game(() => play_game("", game => {
    expect game.says("be e bs s bw") == creek_won
    expect game.says("breaths 04") == creek_start(4)
    expect game.says("lakes") == list_of_twelve([">  1  Horseshoe Creek   4 breaths  glazed"])
    expect game.says("be e") == creek_after_be_e(4)
    expect game.says("breaths 4") == creek_start(4)
    expect game.says("undo") == nothing_to_undo
    expect game.says("breaths 3") == creek_start(3)
  }))
}

test "a mistyped breaths line changes nothing, and breath s still breathes" with scenarios {
  with_game(() => play_game("", game => {
    expect game.says("be e") == creek_after_be_e(3)
    for word in ["", "0", "100", "+5", "south", "99999999999999999999"] {
      expect game.says("breaths {word}".trim())
        == "How many breaths? Type breaths and a number from 1 to 99, as in: breaths 20"
    }

    expect game.says("breaths 5 be") == unknown_word
    expect game.says("bs breaths 5") == unknown_word
    expect game.says("breath 5") == "Which way? Add north, east, south or west."
    expect game.says("breath s")
      == "The dragon breathes south and freezes 3 squares.\nBreaths left: 1 of 3. Water left: 3."
    expect game.says("undo 3") == "Took back 3 moves.\nBreaths left: 3 of 3. Water left: 9."
  }))
}

// ---- Playing a file's lakes ----

test "a file's lakes are played in place of the twelve" with scenarios {
  with_game(() => play_file("{mill_pond}\n{puddle}", game => {
    expect game.opening == """
      Lake 1 of 2: Mill Pond
      Mind the corner.

        # # # # # #
        # D ~ ~ ~ #
        # # # # ~ #
        # # # # # #

      Breaths left: 3 of 3. Water left: 4.
      """

    expect game.shows("lakes")
      == ">  1  Mill Pond         3 breaths\n   2  Puddle            1 breath"
    expect game.shows("lake 3") == "The lakes are numbered from 1 to 2."
  }))
}

test "morning comes when the last of a file's lakes is won" with scenarios {
  with_game(() => play_file("{mill_pond}\n{puddle}", game => {
    expect game.shows("be e bs") == with_lake(
      mill_pond_story,
      [". . . D", "# # # ."],
      "Breaths left: 1 of 3. Water left: 0.\nMill Pond is glazed from bank to bank! {go_on}",
    )

    expect game.shows("next")
      == with_lake("Lake 2 of 2: Puddle", ["D ~"], "Breaths left: 1 of 1. Water left: 1.")
    expect game.shows("be") == with_lake(
      "The dragon breathes east and freezes 1 square.",
      ["D ."],
      "Breaths left: 0 of 1. Water left: 0.\nPuddle is glazed from bank to bank!\n\n{morning}",
    )

    expect game.shows("lakes")
      == "   1  Mill Pond         3 breaths  glazed\n>  2  Puddle            1 breath   glazed"
  }))
}

test "a lake copied from the game on Windows has hints, undo and restart" with scenarios {
  heading = "Lake 1 of 1: Otter Slide\nNote: some ice is made."
  rows = ["D . . o ~", "# # ~ ^ #"]
  status = "Breaths left: 2 of 2. Water left: 2."
  with_game(() => play_file(otter_slide_from_windows, game => {
    expect game.opening == with_lake(heading, rows, status)
    expect game.shows("e be") == with_lake(
      """
        The dragon slides 2 squares east and stops nose to nose with an otter.
        The dragon breathes east and freezes 1 square.
        """,
      [". . D o .", "# # ~ ^ #"],
      "Breaths left: 1 of 2. Water left: 1.",
    )

    expect game.shows("hint") == "{try_moves} bs"
    expect game.shows("undo 2") == with_lake("Took back 2 moves.", rows, status)
    expect game.shows("restart") == game.opening
  }))
}

test "a file's only lake has none after it, and winning it brings morning" with scenarios {
  with_game(() => play_file(otter_slide_from_windows, game => {
    expect game.shows("next") == "This is the only lake that's left to glaze."
    expect game.shows("e bs be") == with_lake(
      """
        The dragon slides 2 squares east and stops nose to nose with an otter.
        The dragon breathes south and freezes 1 square.
        The dragon breathes east and freezes 1 square.
        """,
      [". . D o .", "# # . ^ #"],
      "Breaths left: 0 of 2. Water left: 0.\nOtter Slide is glazed from bank to bank!\n\n{morning}",
    )
  }))
}

test "a file may have more than twelve lakes, each given its fewest breaths" with scenarios {
  with_game(() => play_file(twelve_and_tee(), "13", game => {
    expect game.opening == with_lake(
      "Lake 13 of 13: Tee",
      ["# # # ~ # # #", "D ~ ~ ~ ~ ~ ~", "# # # ~ # # #"],
      "Breaths left: 4 of 4. Water left: 8.",
    )

    expect game.shows("lakes") == "{list_of_twelve([])}\n> 13  Tee               4 breaths"
  }))
}

test "a thirteenth lake has hints, and after a win next comes round to the first" with scenarios {
  water = "# # # ~ # # #"
  ice = "# # # . # # #"
  halfway = "Breaths left: 2 of 4. Water left: 2."
  with_game(() => play_file(twelve_and_tee(), "13", game => {
    expect game.shows("be e be e") == with_lake(
      """
        The dragon breathes east and freezes 3 squares.
        The dragon slides 3 squares east and teeters at the water's edge.
        The dragon breathes east and freezes 3 squares.
        The dragon slides 3 squares east and flumps into the snowy bank.
        """,
      [water, ". . . . . . D", water],
      halfway,
    )

    expect game.shows("hint") == "{try_undo} 1"
    expect game.shows("undo")
      == with_lake("Took back 1 move.", [water, ". . . D . . .", water], halfway)
    expect game.shows("bn bs") == with_lake(
      """
        The dragon breathes north and freezes 1 square.
        The dragon breathes south and freezes 1 square.
        """,
      [ice, ". . . D . . .", ice],
      "Breaths left: 0 of 4. Water left: 0.\nTee is glazed from bank to bank! {go_on}",
    )

    expect game.shows("next") == with_lake(
      "Lake 1 of 13: Horseshoe Creek",
      ["D ~ ~ ~", "# # # ~", "# # # ~", "~ ~ ~ ~"],
      "Breaths left: 3 of 3. Water left: 9.",
    )
  }))
}

test "files that each begin with a byte order mark can be joined" with scenarios {
  file = "\u{feff}{mill_pond}\u{feff}lake: Puddle\r\nD~\r\n\u{feff}\r\n  lake: Ditch\r\nD~~\r\n"
  with_game(() => play_file(file, "2", game => {
    expect without_drawings(game.opening)
      == "Lake 2 of 3: Puddle\nBreaths left: 1 of 1. Water left: 1."
    expect game.says("lakes") == """
         1  Mill Pond         3 breaths
      >  2  Puddle            1 breath
         3  Ditch             1 breath
      """

    expect game.says("be") == """
      The dragon breathes east and freezes 1 square.
      Breaths left: 0 of 1. Water left: 0.
      Puddle is glazed from bank to bank! {go_on}
      """
  }))
}

test "a file's lakes can be given fewer breaths, and a win with them counts" with scenarios {
  file = "{mill_pond.replace("breaths: 3", "breaths: 20")}\nlake: Puddle\nbreaths: 9\nD~\n"
  heading = "Lake 1 of 2: Mill Pond\nMind the corner."
  with_game(() => play_file(file, game => {
    expect without_drawings(game.opening) == "{heading}\nBreaths left: 20 of 20. Water left: 4."
    expect game.says("breaths 2") == "{heading}\nBreaths left: 2 of 2. Water left: 4."
    expect game.says("hint") == "{try_moves} be"
    expect game.says("be e bs") == """
      {mill_pond_story}
      Breaths left: 0 of 2. Water left: 0.
      Mill Pond is glazed from bank to bank! {go_on}
      """

    expect game.says("next") == "Lake 2 of 2: Puddle\nBreaths left: 9 of 9. Water left: 1."
    expect game.says("breaths 1") == "Lake 2 of 2: Puddle\nBreaths left: 1 of 1. Water left: 1."
    expect game.says("be") == """
      The dragon breathes east and freezes 1 square.
      Breaths left: 0 of 1. Water left: 0.
      Puddle is glazed from bank to bank!
      {morning}
      """

    expect game.says("lakes")
      == "   1  Mill Pond         2 breaths  glazed\n>  2  Puddle            1 breath   glazed"
  }))
}

test "a spare breath turns a dead end into a way to win" with scenarios {
  heading = "Lake 1 of 1: Long Reach"
  with_game(() => play_file("lake: Long Reach\nD..~~~\n", game => {
    expect without_drawings(game.opening) == "{heading}\nBreaths left: 1 of 1. Water left: 3."
    expect game.says("be") == """
      The dragon breathes east and freezes 1 square.
      Breaths left: 0 of 1. Water left: 2.
      {out_of_breath}
      """

    expect game.says("hint") == "{try_undo} 1"
    expect game.says("breaths 2") == "{heading}\nBreaths left: 2 of 2. Water left: 3."
    expect game.says("be e") == """
      The dragon breathes east and freezes 1 square.
      The dragon slides 3 squares east and teeters at the water's edge.
      Breaths left: 1 of 2. Water left: 2.
      """

    expect game.says("hint") == "{try_moves} be"
    expect game.says("be") == """
      The dragon breathes east and freezes 2 squares.
      Breaths left: 0 of 2. Water left: 0.
      Long Reach is glazed from bank to bank!
      {morning}
      """

    expect game.says("lakes") == ">  1  Long Reach        2 breaths  glazed"
  }))
}

// ---- Lakes that are too hard to search ----

test "more breaths don't take the hints away" with scenarios {
  with_game(() => play_file(delta, game => {
    expect without_drawings(game.opening)
      == "Lake 1 of 1: Delta\nBreaths left: 17 of 17. Water left: 51."
    expect game.says("hint") == "{try_moves} bs"
    expect game.says("breaths 99") == "Lake 1 of 1: Delta\nBreaths left: 99 of 99. Water left: 51."
    expect game.says("hint") == "{try_moves} bs"
    expect game.says("bs")
      == "The dragon breathes south and freezes 3 squares.\nBreaths left: 98 of 99. Water left: 48."
    expect game.says("hint") == "{try_moves} s be"
  }))
}

test "a hint leads back from a dead end to a start that's too hard to search" with scenarios {
  status = "Breaths left: 40 of 40. Water left: 51."
  with_game(() => play_file(delta, game => {
    expect game.says("breaths 40") == "Lake 1 of 1: Delta\n{status}"
    expect game.says("w")
      == "The dragon slides 1 square west and flumps into the snowy bank.\n{status}"
    expect game.says("hint") == "{try_undo} 1"
    expect game.says("undo 1") == "Took back 1 move.\n{status}"
    expect game.says("hint") == "{try_moves} bs"
  }))
}

test "a number that I've won with is taken, though it's too hard to check" with scenarios {
  with_game(() => play_file(marsh, game => {
    _ = game.says(marsh_in_12)
    expect game.says("breaths 12") == "Lake 1 of 1: Marsh\nBreaths left: 12 of 12. Water left: 24."
    expect game.says("lakes") == ">  1  Marsh            12 breaths  glazed"
  }))
}

test "it's still taken after an undo, a restart and another lake" with scenarios {
  marsh_start = "Lake 1 of 2: Marsh\nBreaths left: 99 of 99. Water left: 24."
  with_game(() => play_file("{marsh}{puddle}", game => {
    _ = game.says(marsh_in_12)
    expect game.says("undo 3") == "Took back 3 moves.\nBreaths left: 88 of 99. Water left: 2."
    expect game.says("restart") == marsh_start
    expect game.says("next") == "Lake 2 of 2: Puddle\nBreaths left: 1 of 1. Water left: 1."
    expect game.says("lake 1") == marsh_start

    expect game.says("breaths 12") == "Lake 1 of 2: Marsh\nBreaths left: 12 of 12. Water left: 24."
    expect game.says("breaths 7")
      == "Marsh can't be finished with 7 breaths, so nothing has changed."
    expect game.says("lakes")
      == ">  1  Marsh            12 breaths  glazed\n   2  Puddle            1 breath"
  }))
}

test "hints take up a win with fewer breaths, without its needless slides" with scenarios {
  with_game(() => play_file(marsh, game => {
    expect game.says("bs s n s n {marsh_in_12.trim_prefix("bs ")}").ends_with(morning)
    _ = game.says("restart")
    expect game.says("hint") == "{try_moves} bs"
    _ = game.says("bs")
    expect game.says("hint") == "{try_moves} s e bs"
  }))
}

// ---- Refusing a file ----

test "the first faulty lake stops the game before it prints anything" with scenarios {
  crossroads = "lake: Crossroads\nbreaths: 2\n###~###\n###~###\nD~~~~~~\n###~###\n"
  with_game(() => {
    expect_refused(
      "{mill_pond}\n{crossroads}\nlake: Smudge\nD~x\n",
      "line 7: Crossroads needs 4 breaths",
    )
    expect_refused(
      "lake: Side Pocket\nbreaths: 20\nD ~ ~ ~\n# ~ # #\n",
      "line 1: Side Pocket can't be finished",
    )
    expect_refused(
      "{mill_pond}\nlake: Ragged\n\n~ ~ ~\n~ ~\n~ ~ ~\n",
      "line 10: this row needs 3 squares, like the first, but has 2",
    )
    expect_refused("lake: \"Étang\" \\ 🐉\nD#~", "line 1: \"Étang\" \\ 🐉 can't be finished")
  })
}

test "a drawing is measured without its bank, and a wrong symbol comes first" with scenarios {
  with_game(() => {
    expect_refused(
      "lake: Ten\n# D ~ . . . . . . . . #\n\nlake: Eleven\nD~.........\n",
      "line 4: Eleven has to fit in 10 by 10 squares",
    )
    expect_refused(
      "{puddle}lake: Smudge\nD ~ D\n~ x ~\n",
      "line 5: a row can hold only D ~ . o ^ # and spaces",
    )
  })
}

test "a file in UTF-16 is told to be saved as UTF-8" with scenarios {
  is_big_endian = each(true, false)
  text = "{each("", "\u{feff}")}lake: Puddle\nD~\n"
  var file = List<u8>()
  for char in text.chars {
    unit = u16(Int(char))
    if is_big_endian { file.put_be16(unit) } else { file.put_le16(unit) }
  }

  with_game(() => expect_refused(file, "line 1: save the file as UTF-8 text"))
}

test "a file needs some lakes, and has to have the starting one" with scenarios {
  with_game(() => {
    for blank in ["\n", "\u{feff}\r\n \t\n"] {
      expect_refused(blank, "the file has no lakes; begin one with lake: NAME")
    }

    expect_refused(mill_pond, "LAKE isn't valid (see --help)", "--lakes mine.txt 2")
  })
}

test "a file that can't be read is named" with scenarios {
  with_game(() => {
    expect run_command("--lakes missing.txt")
      == CommandResult { exit_code: 1, stderr: "glaze: \"missing.txt\": no such file or folder\n" }
  })
}
