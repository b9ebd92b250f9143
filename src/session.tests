import ./notation

// Returns the reply to the last of these lines.
fn last_reply(lake: Number, lines: [Str]) -> Text {
  var session = Session.new(lake), reply = ""
  for line in lines { reply = session.reply(line) }
  reply
}

test "a reply tells what happened, and shows the lake and the breaths left" {
  expect last_reply(1, ["be e bs"]) == """
    The dragon breathes east and freezes 3 squares.
    The dragon slides 3 squares east and flumps into the snowy bank.
    The dragon breathes south and freezes 3 squares.

      # # # # # #
      # . . . D #
      # # # # . #
      # # # # . #
      # ~ ~ ~ . #
      # # # # # #

    Breaths left: 1 of 3. Water left: 3.
    """
}

test "each obstacle has its own way to end a slide" {
  expect last_reply(2, ["be e"]).contains("3 squares east and teeters at the water's edge.")
  expect last_reply(6, ["bn n be e"]).contains("1 square east and bonks its nose on a rock.")
  expect last_reply(6, ["bn n"]).contains("1 square north and stops nose to nose with an otter.")
}

test "a refused move is free, and ends the line" {
  reply = last_reply(1, ["be s e bs"])
  expect reply.contains(
    "can't slide south: the bank is in the way.\nSkipped the 2 moves after that."
  )
  expect reply.ends_with("Breaths left: 2 of 3. Water left: 6.")
  expect last_reply(1, ["be be"])
    .contains("can't breathe east: there's nothing to freeze that way.")
  expect last_reply(1, ["e"]).contains("can't slide east: open water is in the way.")
}

test "a line with a mistake in it plays nothing" {
  expect last_reply(1, ["be e oops"]).contains("Type help")
  expect last_reply(1, ["be breathe"]).starts_with("Which way?")
  expect last_reply(1, ["be e oops", ""]) == last_reply(1, [""])
}

test "running out of breath isn't a win" {
  reply = last_reply(3, ["bs s be bw n bw w bs"])
  expect reply.contains("out of breath") and not reply.contains("glazed")
}

test "undo takes back moves one by one, breaths and all" {
  expect last_reply(1, ["be e bs", "undo", "look"]) == last_reply(1, ["be e", "look"])
  expect last_reply(1, ["be e bs", "undo 3", "look"]) == last_reply(1, ["look"])
  expect last_reply(1, ["be e bs", "undo 2"]).starts_with("Took back 2 moves.")
}

test "undo doesn't count refused moves, or go back past the start" {
  expect last_reply(1, ["n", "undo"]) == "There's no move to take back."
  expect last_reply(1, ["be e e", "undo 3"]) == "You've only made 2 moves on this lake."
  expect last_reply(1, ["be e", "undo 3", "look"]) == last_reply(1, ["be e", "look"])
}

test "restart begins the same lake afresh" {
  expect last_reply(2, ["be e", "restart"]) == last_reply(2, ["look"])
  expect last_reply(2, ["be e", "restart", "undo"]) == "There's no move to take back."
}

fn solution_of(lake: Number) -> Text { notation.write_moves(puzzles.numbered(lake).solution) }

test "the list marks the lakes that were won, and the one in play" {
  expect last_reply(1, ["be e bs s bw", "restart", "lake 2", "be", "lakes"]).starts_with("""
       1  Horseshoe Creek   3 breaths  glazed
    >  2  The Crossing      4 breaths
       3  Two Stones        5 breaths
    """)
}

test "next passes over glazed lakes, and comes round to the first" {
  expect last_reply(1, ["next"]).starts_with("Lake 2 of 12")
  expect last_reply(1, ["be e bs s bw", "lake 12", "next"]).starts_with("Lake 2 of 12")
}

test "morning comes only when every lake is glazed" {
  var session = Session.new(1)
  for lake in 1..puzzles.all.size {
    expect session.reply(solution_of(lake)).ends_with(words.go_on)
    _ = session.reply("next")
  }

  expect session.reply("next") == words.last_lake
  expect session.reply(solution_of(puzzles.all.size)).ends_with(words.morning)
  expect session.reply("next") == words.morning
}

test "a hint can be typed as it's printed, and asking for one is free" {
  expect last_reply(2, ["be", "hint"]).ends_with("Try: e bn")
  expect last_reply(2, ["be e be e w", "hint"]).ends_with("Try: undo 2")
  expect last_reply(2, ["be", "hint", "look"]) == last_reply(2, ["be", "look"])
}

type Typed = move(Move) | undo(u8) | restart | hint | next | lake(u8) | lakes | help

fn Typed.line(self) -> Text {
  match self {
    :move(move) => notation.write_moves([move])
    :undo(count) => "undo {count % 4}"
    :lake(number) => "lake {number % 14}"
    else => "{self}"
  }
}

test "any run of commands is understood, and every reply fits 80 columns" (lines: List<Typed>) {
  var session = Session.new(1)
  for typed in lines {
    reply = session.reply(typed.line())
    expect reply != words.not_understood(:unknown_word)
    expect reply.lines().all(line => line.size <= 80)
  }
}
