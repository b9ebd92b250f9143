// What main.tests expects the game to say. It's written out here, and not taken from words.stet.

pub fn creek_start(breaths: Int) -> Text {
  """
    Lake 1 of 12: Horseshoe Creek
    Breathe east with be, then slide along your new ice with e.
    Breaths left: {breaths} of {breaths}. Water left: 9.
    """
}

pub fn creek_after_be_e(breaths: Int) -> Text {
  """
    The dragon breathes east and freezes 3 squares.
    The dragon slides 3 squares east and flumps into the snowy bank.
    Breaths left: {breaths - 1} of {breaths}. Water left: 6.
    """
}

// The reply to "be e bs s bw".
pub const creek_won = """
  The dragon breathes east and freezes 3 squares.
  The dragon slides 3 squares east and flumps into the snowy bank.
  The dragon breathes south and freezes 3 squares.
  The dragon slides 3 squares south and flumps into the snowy bank.
  The dragon breathes west and freezes 3 squares.
  Breaths left: 0 of 3. Water left: 0.
  Horseshoe Creek is glazed from bank to bank! Type next for another lake.
  """

pub fn crossing_start(breaths: Int) -> Text {
  """
    Lake 2 of 12: The Crossing
    Open water stops a slide. Don't freeze your brake until you've used it.
    Breaths left: {breaths} of {breaths}. Water left: 9.
    """
}

// What the player is told of "be e bs", which wins Mill Pond.
pub const mill_pond_story = """
  The dragon breathes east and freezes 3 squares.
  The dragon slides 3 squares east and flumps into the snowy bank.
  The dragon breathes south and freezes 1 square.
  """

// The list of the twelve, with each of `changed` in place of the line that has its number.
pub fn list_of_twelve(changed: [Str]) -> Text {
  list = """
       1  Horseshoe Creek   3 breaths
       2  The Crossing      4 breaths
       3  Two Stones        5 breaths
       4  Otter Pool        5 breaths
       5  Willow Pond       6 breaths
       6  Heron's Rest      7 breaths
       7  Moon Mirror       8 breaths
       8  The Holt          9 breaths
       9  Troll's Teeth    10 breaths
      10  Castle Moat      11 breaths
      11  Longwater        12 breaths
      12  Dawn Mere        12 breaths
    """

  var lines = list.lines()
  for line in changed {
    number = line[1..4].trim().to_int() else panic("a line of the list has a number")
    lines[number - 1] = line
  }

  lines.join("\n")
}

// A reply that shows a lake, whose rows are given without their border of bank.
pub fn with_lake(message: Str, rows: [Str], status: Str) -> Text {
  border = "  {"# ".repeat(rows[0].words().count() + 1)}#"
  "{message}\n\n{border}\n{rows.map(row => "  # {row} #\n").join("")}{border}\n\n{status}"
}

pub const morning = """
  The sun comes up, and every lake in the valley shines like glass. The otters
  are already sliding. The dragon, very proud and a little bruised, falls asleep.
  """

pub const go_on = "Type next for another lake."

pub const out_of_breath =
  "The dragon is out of breath, with water still open. Type undo, restart or hint."

pub const try_moves = "An otter whispers that it can still be done. Try:"
pub const try_undo = "An otter shakes its head: it can't be done from here. Try: undo"
pub const after_r = "To begin this lake again, type the whole word: restart"
pub const after_q = "To stop playing, type the whole word: quit"
pub const nothing_to_undo = "There's no move to take back."
pub const unknown_word = "The dragon tilts its head. Type help to see the words that it knows."
