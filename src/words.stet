// What the game says.
import ./bounds { Breaths, Lakes, Number, max_breaths }
import ./command { BadNumber, NeedsWholeWord }
import ./game { Game }
import ./hint { Hint }
import ./lake { Square }
import ./notation { NotationError }
import ./position { Move, Position, Refusal }
import ./puzzle { BreathsRefusal, Puzzle }

pub const welcome = """
  THE DRAGON GLAZES THE LAKE

  A young frost dragon wants the lake finished by morning. Freeze all of the
  water, but for the otters' holes, before the dragon runs out of breath.
  """

pub const help = """
  A breath freezes the water in the three squares ahead, but can't reach past a
  bank or a rock. On ice the dragon can't stop: it slides until it meets a bank,
  a rock or open water. Slides are free.

    D dragon   ~ water   . ice   o otter hole   ^ rock   # bank

    bn be bs bw   breathe north (up), east, south or west
    n e s w       slide that way; several moves fit on a line, as in: be e bs
    undo [N]      take back the last move, or the last N
    restart       begin this lake again
    breaths N     begin this lake again with N breaths
    hint          ask an otter for the next breath, or where you went wrong
    next          go on to the next lake that isn't glazed
    lakes         list the lakes; lake N goes to one
    look, help, quit
  """

pub const goodbye = "The dragon tucks its nose under its tail. Good night."

pub const go_on = "Type next for another lake."

pub const last_lake = "This is the only lake that's left to glaze."

pub const morning = """
  The sun comes up, and every lake in the valley shines like glass. The otters
  are already sliding. The dragon, very proud and a little bruised, falls asleep.
  """

pub fn lake_list(lakes: Lakes, current: Number, glazed: Set<Number>) -> Text {
  var lines = List<Text>()
  for index, puzzle in lakes {
    number = index + 1
    pointer = if number == current { ">" } else { " " }
    breaths = "{puzzle.start.breaths}".pad_start(2)
    noun = if puzzle.start.breaths == 1 { "breath" } else { "breaths" }
    ending = if glazed.has(number) { "{noun.pad_end(7)}  glazed" } else { noun }
    lines.push("{pointer} {"{number}".pad_start(2)}  {puzzle.name.pad_end(16)} {breaths} {ending}")
  }

  lines.join("\n")
}

pub fn heading(puzzle: Puzzle, number: Number, lake_count: Number) -> Text {
  title = "Lake {number} of {lake_count}: {puzzle.name}"
  if puzzle.intro.is_empty() { title } else { "{title}\n{puzzle.intro}" }
}

pub fn status(game: Game, name: Str) -> Text {
  // It gives the true breaths left, breaths at the start and count of water.
  spec given = game.history()[0].breaths
  spec water = game.position.lake.water_count()
  spec true_counts = "Breaths left: {game.position.breaths} of {given}. Water left: {water}."
  claim result.starts_with(true_counts)

  // It announces a win exactly when there's no water, and says no more while play can go on.
  claim result.ends_with("!") == (water == 0)
  claim (result == true_counts) == (water > 0 and game.position.breaths > 0)

  position = game.position
  counts = "Breaths left: {position.breaths} of {game.start().breaths}. Water left: {position.lake.water_left()}."
  if position.is_won() {
    "{counts}\n{name} is glazed from bank to bank!"
  } else if position.breaths == 0 {
    "{counts}\nThe dragon is out of breath, with water still open. Type undo, restart or hint."
  } else {
    counts
  }
}

pub fn move_made(move: Move, before: Position, after: Position) -> Text {
  proved require before.after(move) returns next and next == after
  claim never panics except [prelude.Slice.sum]

  match move {
    :breathe(direction) => {
      frozen = before.lake.water_left() - after.lake.water_left()
      "The dragon breathes {direction.name} and freezes {squares(frozen)}."
    }
    :slide(direction) => {
      length = before.lake.slide_length(before.dragon, direction)
      obstacle = after.lake.at(after.dragon.ahead(direction, 1))
      "The dragon slides {squares(length)} {direction.name} and {stopping_at(obstacle)}."
    }
  }
}

pub fn move_refused(move: Move, refusal: Refusal) -> Text {
  proved require refusal is not :blocked(:ice)
  claim never panics

  attempt = match move {
    :slide(direction) => "slide {direction.name}"
    :breathe(direction) => "breathe {direction.name}"
  }

  reason = match refusal {
    :blocked(square) => "{obstacle_name(square)} is in the way"
    :out_of_breath => "no breaths are left"
    :nothing_to_freeze => "there's nothing to freeze within reach"
  }

  "The dragon can't {attempt}: {reason}."
}

pub fn moves_skipped(count: Int) -> Text { "Skipped the {moves(count)} after that." }

pub fn moves_undone(count: Int) -> Text { "Took back {moves(count)}." }

pub fn too_few_moves(made: Int) -> Text {
  if made == 0 { return "There's no move to take back." }
  "You've only made {moves(made)} on this lake."
}

pub fn breaths_refused(name: Str, breaths: Breaths, refusal: BreathsRefusal) -> Text {
  complaint = match refusal {
    :too_few => "can't be finished"
    :too_hard_to_check => "is too hard to check"
  }

  "{name} {complaint} with {breaths.with_noun("breath", "breaths")}, so nothing has changed."
}

pub fn advice(hint: Hint) -> Text {
  match hint {
    :already_won => "There's nothing left to freeze here."
    :play(advised) =>
      "An otter whispers that it can still be done. Try: {notation.write_moves(advised)}"
    :undo(count) => "An otter shakes its head: it can't be done from here. Try: undo {count}"
    :cannot_tell => "The otters can't tell from here."
  }
}

pub fn bad_number(kind: BadNumber, lake_count: Number) -> Text {
  match kind {
    :undo_count => "How many moves? Type undo, or undo and a number, as in: undo 3"
    :breaths =>
      "How many breaths? Type breaths and a number from 1 to {max_breaths}, as in: breaths 20"
    :lake => "The lakes are numbered from 1 to {lake_count}."
  }
}

pub table ask_for_whole_word(word: NeedsWholeWord) -> Str {
  :restart => "To begin this lake again, type the whole word: restart"
  :quit    => "To stop playing, type the whole word: quit"
}

pub table not_understood(error: NotationError) -> Str {
  :unknown_word => "The dragon tilts its head. Type help to see the words that it knows."
  :no_direction => "Which way? Add north, east, south or west."
}

fn moves(count: Int) -> Text { count.with_noun("move", "moves") }

fn squares(count: Int) -> Text { count.with_noun("square", "squares") }

fn stopping_at(obstacle: Square) -> Str {
  match obstacle {
    :bank => "flumps into the snowy bank"
    :rock => "bonks its nose on a rock"
    :otter_hole => "stops nose to nose with an otter"
    :water => "teeters at the water's edge"
    :ice => panic("ice never stops a slide")
  }
}

fn obstacle_name(obstacle: Square) -> Str {
  match obstacle {
    :bank => "the bank"
    :rock => "a rock"
    :otter_hole => "an otter hole"
    :water => "open water"
    :ice => panic("ice never blocks a slide")
  }
}
