// Files of lakes for main.tests to play.
import ./picture
import ./twelve

pub const mill_pond = "lake: Mill Pond\nintro: Mind the corner.\nbreaths: 3\nD ~ ~ ~\n# # # ~\n"

pub const puddle = "lake: Puddle\nD~\n"

pub const otter_slide_from_windows =
  "\r\n  lake:  Otter Slide \r\nbreaths:\t2\r\nintro: Note: some ice is made.\r\n\r\n"
    + "  # # # # # # #\r\n  # D . . o ~ #\r\n  # # # ~ ^ # #\r\n  # # # # # # #\r\n  # # # # # # #"

// Thirteen lakes, with no intros and no breaths stated.
pub fn twelve_and_tee() -> Text {
  var file = ""
  for puzzle in twelve.all {
    rows = puzzle.start.lake.rows.size
    drawing = picture.draw(puzzle.start.lake, puzzle.start.dragon).replace(" ", "")
    inside = drawing.lines()[1..=rows].map(row => row[1..row.size - 1]).join("\n")
    file.add("lake: {puzzle.name}\n{inside}\n\n")
  }

  "{file}lake: Tee\n###~###\nD~~~~~~\n###~###\n"
}

// It's quickly checked with its own breaths, but is too hard to search with many more.
pub const delta = """
  lake: Delta
  breaths: 17
  .D.#~.~~~.
  #~#o~.~~~o
  #~#o~~~~~.
  #~~~~~oo~.
  ##oo~~o.~~
  oooo~~oo~~
  o~~~~~~~~~
  o~ooo~oo~~
  o~oooooo~~
  o~oo.~~~~~
  """

// It's too hard to check with 12 breaths, though the moves below win it with that many.
pub const marsh =
  "lake: Marsh\nbreaths: 99\n~o~~D~.\n~~~~~..\n..~~oo~\n..~.~.~\no.~.~~.\n~~o~ooo\n.~~.~..\n"

pub const marsh_in_12 =
  "bs s e bs s bw w n bn n e s w bw n bw e s w s e s bs n e s w bs n w s bs w s bs e n bw s w s be"
