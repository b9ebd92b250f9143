// Checks what the game says against the drawings, which are all that a player can check it by.
import ./lake { Direction }
import ./session { Session }
import ./twelve { BuiltIn }

// The symbols between the dragon and the edge of a reply's drawing, nearest first.
fn symbols_ahead(reply: Str, direction: Direction) -> List<u8> {
  [_, drawing, ..] = reply.split_text("\n\n").list() else panic("no lake is shown")
  rows = drawing.lines().map(line => line.bytes.filter(symbol => symbol != ' '))
  row = rows.first_where(symbols => symbols.has('D')) else panic("no dragon is shown")
  at = row.find('D') else panic("this row has the dragon")
  line = if direction is :east | :west { copy row } else { rows.map(symbols => symbols[at]) }
  (behind, some(beyond)) = line.cut('D') else panic("this line has the dragon")
  if direction is :east | :south { copy beyond } else { behind.reversed() }
}

table Obstacle | symbol: u8 | noun: Str       | stop: Str {
  bank         | '#'        | "the bank"      | "flumps into the snowy bank"
  rock         | '^'        | "a rock"        | "bonks its nose on a rock"
  otter_hole   | 'o'        | "an otter hole" | "stops nose to nose with an otter"
  water        | '~'        | "open water"    | "teeters at the water's edge"
}

fn in_squares(count: Int) -> Text {
  if count == 1 { "1 square" } else { "{count} squares" }
}

fn expect_true_of_slide(account: Str, way: Str, ahead: [u8]) {
  length = ahead.skip(0, ".")
  obstacle = Obstacle.all.first_where(kind => kind.symbol == ahead[length])
    else panic("a drawing has an unknown symbol")
  expect account
    == if length == 0 {
      "The dragon can't slide {way}: {obstacle.noun} is in the way."
    } else {
      "The dragon slides {in_squares(length)} {way} and {obstacle.stop}."
    }
}

fn expect_true_of_breath(account: Str, way: Str, ahead: [u8], has_breath: Bool) {
  shelter = ahead.find_where(symbol => symbol is '#' | '^') else panic("a drawing has no border")
  frozen = ahead[..min(shelter, 3)].count(symbol => symbol == '~')
  if not has_breath {
    expect account == "The dragon can't breathe {way}: no breaths are left."
  } else if frozen > 0 {
    expect account == "The dragon breathes {way} and freezes {in_squares(frozen)}."
  } else {
    expect account.starts_with("The dragon can't breathe {way}: there's nothing to freeze")

    // Unless it says how far it looked, it speaks of all that the player can see that way.
    expect account.ends_with(" within reach.") or not ahead.has('~')
  }
}

fn Session.expect_true_account(edit self, move: Move) {
  shown = @reply("look")
  reply = @reply(notation.write_moves([move]))
  account = reply.cut_text("\n\n").0
  match move {
    :slide(way) => expect_true_of_slide(account, way.name, symbols_ahead(shown, way))
    :breathe(way) => {
      has_breath = not shown.contains("Breaths left: 0 ")
      expect_true_of_breath(account, way.name, symbols_ahead(shown, way), has_breath)
    }
  }
}

test "every move from every step of a solution is told truly" {
  lake: BuiltIn = each(1..=twelve.all.size)
  var session = Session.new(twelve.all, lake)
  for step in twelve.numbered(lake).solution {
    session.expect_true_account(step)
    for direction in Direction.all {
      for move in [Move.slide(direction), Move.breathe(direction)] {
        var detour = copy session
        detour.expect_true_account(move)
      }
    }
  }
}

test "any moves on any lake are told truly" (lake: BuiltIn, typed: List<Move>) {
  var session = Session.new(twelve.all, lake)
  for move in typed { session.expect_true_account(move) }
}
