// The twelve built-in lakes, from the easiest to the hardest.
import ./puzzle { Puzzle }

pub const all: List<Puzzle> = [
  Puzzle.built_in(
    name: "Horseshoe Creek",
    intro: "Breathe east with be, then slide along your new ice with e.",
    breaths: 3,
    solution: "be e bs s bw",
    picture: """
      D ~ ~ ~
      # # # ~
      # # # ~
      ~ ~ ~ ~
      """,
  ),
  Puzzle.built_in(
    name: "The Crossing",
    intro: "Open water stops a slide. Don't freeze your brake until you've used it.",
    breaths: 4,
    solution: "be e bn be bs",
    picture: """
      # # # ~ # # #
      # # # ~ # # #
      D ~ ~ ~ ~ ~ ~
      # # # ~ # # #
      """,
  ),
  Puzzle.built_in(
    name: "Two Stones",
    intro: "A rock stops your slide, and your breath too.",
    breaths: 5,
    solution: "be bs bw w bs s be",
    picture: """
      ~ ~ D ~
      ~ ^ ~ ^
      ~ ~ ~ ~
      """,
  ),
  Puzzle.built_in(
    name: "Otter Pool",
    intro: "Otters keep their holes open. A hole stops a slide, but a breath blows over it.",
    breaths: 5,
    solution: "bn be n be bs s be",
    picture: """
      ~ ~ ~ ~
      D o ~ o
      ~ ~ ~ ~
      """,
  ),
  Puzzle.built_in(
    name: "Willow Pond",
    intro: "No rocks and no otters. The water and the banks are all the brakes you have.",
    breaths: 6,
    solution: "be bs s be bw w bn n e be",
    picture: """
      # D ~ ~ ~
      ~ ~ ~ ~ ~
      ~ ~ ~ ~ #
      """,
  ),
  Puzzle.built_in(
    name: "Heron's Rest",
    intro: "Before you breathe, ask where you'll still need to stop.",
    breaths: 7,
    solution: "bn be e bn n bw w bs s be e bn",
    picture: """
      o ~ ~ ~ #
      ~ ~ ^ ~ ~
      D ~ ~ ~ ~
      # ~ ~ ~ ~
      """,
  ),
  Puzzle.built_in(
    name: "Moon Mirror",
    intro: "The moon is up, and would like to see its face.",
    breaths: 8,
    solution: "be e bs s be bw e bn n bw w bs s be",
    picture: """
      # D ~ ~ #
      ^ ~ ~ ~ ~
      o ~ ^ ~ ~
      ~ ~ ~ ~ ~
      # ~ ~ ~ #
      """,
  ),
  Puzzle.built_in(
    name: "The Holt",
    intro: "A whole family of otters has come up to watch.",
    breaths: 9,
    solution: "bn bw n bw w bn bw w bn n be e bs s be",
    picture: """
      ~ ~ o ~ # #
      ~ ~ ~ o o #
      ~ ~ ~ ~ ~ ~
      # ~ ~ ~ ~ ~
      # # # ~ ~ D
      """,
  ),
  Puzzle.built_in(
    name: "Troll's Teeth",
    intro: "Something has to get in between those teeth.",
    breaths: 10,
    solution: "bn be bw e bn n bw w bs s bw w n bn n be e s bs",
    picture: """
      # ~ ~ ~ ~ #
      ^ ~ ^ ~ ~ ~
      ^ ~ ~ ~ ~ ~
      ~ ~ D ~ ~ ~
      # ~ ~ ~ ~ #
      """,
  ),
  Puzzle.built_in(
    name: "Castle Moat",
    intro: "It's long past midnight, and the way round has many corners.",
    breaths: 11,
    solution: "be bs bw s bw w n bn n be e bn n bs bw s e bn w bn",
    picture: """
      # ~ o ~ ~ #
      ~ ~ ~ ~ ~ ~
      ~ ~ ^ ^ ~ ~
      ~ ~ ^ ^ ~ ~
      ~ ~ ~ D ~ ~
      # ~ ~ ~ o #
      """,
  ),
  Puzzle.built_in(
    name: "Longwater",
    intro: "The stars are fading. One breath won't reach across this one.",
    breaths: 12,
    solution: "bw w bn bw w bw w bs s be e bn n e be bs bw n be bw",
    picture: """
      # # ~ ~ ~ ~ ~ ~
      # ~ ~ ~ ~ ~ ~ ^
      ~ ~ ~ ~ ~ ~ ~ D
      ~ ^ o ~ ~ o ^ #
      ~ ~ ~ ~ ~ # # #
      """,
  ),
  Puzzle.built_in(
    name: "Dawn Mere",
    intro: "There's pink in the east, and this is the hardest lake in the valley.",
    breaths: 12,
    solution: "be e bn n bn be n bw w bs s be bw e bs s w bw w bn n be",
    picture: """
      # # ~ ~ ~ # #
      # ~ ~ ~ ~ o #
      o ~ ~ ^ ~ ~ ~
      ~ ~ ~ ~ ~ ~ ^
      # ~ ~ ~ ~ ~ #
      # # D ~ ~ # #
      """,
  ),
]

test "every lake starts as open water, but for the square under the dragon" {
  for entry in all {
    expect entry.start.lake.rows.sum(row => row.count(square => square == :ice)) == 1
    expect not entry.start.is_won()
  }
}

expect all.all(entry => entry.origin is :built_in)
