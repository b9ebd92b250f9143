import ./position { Position }
import ./twelve

fn lakes_in(contents: [u8]) -> Lakes { parse(contents) else panic("the file has no lakes") }

fn fault_in(contents: [u8], search_limit: Size = solver.default_search_limit) -> Text {
  _ = parse(contents, search_limit) catch fault { return "{fault.line}: {fault.reason}" }
  "no fault"
}

expect parse(each("", "\n", " \t\r\n\n", "\u{feff}")) is none

test "layout doesn't matter, and nor does the order of intro and breaths" {
  [mill] = lakes_in("lake: Mill Pond\nintro: Note: a  corner.\nbreaths: 3\nD~~~\n###~")
    else panic("one lake was drawn")
  expect mill.name == "Mill Pond" and mill.intro == "Note: a  corner."
  expect mill.start == Position.from_picture("D ~ ~ ~\n# # # ~", 3)
  expect mill.search_limit() == solver.default_search_limit

  headings = "\u{feff}\r\n\t lake:Mill Pond \r\nbreaths:\t03\t\r\n \r\nintro:  Note: a  corner.\r\n"
  expect lakes_in("{headings}######\r\n # D~  ~ ~#\t\r\n\r\n####~#\r\n######\r\n######\r\n")
    == [mill]
}

test "byte order marks that begin lines change neither the lakes nor a fault" (marked: List<u8>) {
  plain = "lake: A\nintro: Hi\n\tbreaths: 2\r\nD~\n\n\r\n  lake: B\n # D ~\nlake: C\n~D\n"
  var lines = plain.split('\n').map(line => "{line}")
  for pick in marked { lines[pick % lines.size].insert(0, "\u{feff}") }
  file = lines.join("\n")
  expect lakes_in(file) == lakes_in(plain)
  expect fault_in("{file}~") == fault_in("{plain}~")
}

test "a byte order mark anywhere else is an ordinary character" {
  expect lakes_in("lake: \u{feff}A\nD~")[0].name == "\u{feff}A"
  expect fault_in("lake: A\n{each(" \u{feff}D~", "D~\u{feff}")}")
    == "2: a row can hold only D ~ . o ^ # and spaces"
}

test "the twelve lakes, copied from the game, are the same with their breaths or without" {
  has_breaths = each(true, false)
  var file = ""
  for puzzle in twelve.all {
    file.add("lake: {puzzle.name}\nintro: {puzzle.intro}\n")
    if has_breaths { file.add("breaths: {puzzle.start.breaths}\n") }
    file.add("{picture.draw(puzzle.start.lake, puzzle.start.dragon)}\n")
  }

  expect lakes_in(file).map(puzzle => (puzzle.name, puzzle.intro, puzzle.start))
    == twelve.all.map(puzzle => (puzzle.name, puzzle.intro, puzzle.start))
}

test "only the outer bank is dropped" {
  expect lakes_in("lake: A\n#^#D~#\n######\n#o##.#")[0].start
    == Position.from_picture("^ # D ~\n# # # #\no # # .", 1)
}

test "each limit can be reached, and not passed" {
  expect fault_in("lake: {"é".repeat(16)}\nbreaths: 99\nD~") == "no fault"
  expect fault_in("lake: {"é".repeat(17)}\nD~") == "1: a name needs 1 to 16 characters"

  expect lakes_in("lake: A\nD~\n".repeat(99)).size == 99
  expect fault_in("lake: A\nD~\n".repeat(100)) == "199: a file holds at most 99 lakes"

  too_large = "1: A has to fit in 10 by 10 squares"
  expect fault_in("lake: A\n#D~........#\n{"#..........#\n".repeat(9)}############") == "no fault"
  expect fault_in("lake: A\nD~\n{"##\n".repeat(9)}^#") == too_large
  expect fault_in("lake: A\nD~########^") == too_large
}

fn first_fault(file: Str) -> Text { fault_in(file) }

test first_fault {
  "\nD~"                            => "2: begin a lake with lake: and its name"
  "intro: Hi\nlake: A\nD~"          => "1: begin a lake with lake: and its name"
  "lake: \t\nD~"                    => "1: a name needs 1 to 16 characters"
  "lake: A\nD~\nLake: B"            => "3: use only lake:, intro: and breaths:, in lower case"
  "lake: A\nbreaths : 1"            => "2: use only lake:, intro: and breaths:, in lower case"
  "lake: A\nintro:\nintro:"         => "3: give intro: only once for each lake"
  "lake: A\nbreaths: 1\nbreaths: 1" => "3: give breaths: only once for each lake"
  "lake: A\n##\nintro: Hi"          => "3: intro: has to come before the rows"
  "lake: A\nD~\nbreaths: 1"         => "3: breaths: has to come before the rows"
  "lake: A\nD~\n~"                  => "3: this row needs 2 squares, like the first, but has 1"
  "lake: A\nD\n~#"                  => "3: this row needs 1 square, like the first, but has 2"
  "lake: A\nlake: B\nD~"            => "1: A needs some rows"
  "lake: A\n##"                     => "1: A needs exactly one dragon (D)"
  "lake: A\n~~"                     => "1: A needs exactly one dragon (D)"
  "lake: A\nD~D"                    => "1: A needs exactly one dragon (D)"
  "lake: A\nD.o"                    => "1: A needs some water (~)"
  "lake: A\nbreaths: 1\n~D~"        => "1: A needs 2 breaths"
  "\nlake: A\nD^~\nlake:"           => "2: A can't be finished"
}

test "a bad character or number is refused on its own line" {
  for control in "\u{1}\t\r\u{1b}\u{7f}\u{85}\u{9f}".chars {
    expect fault_in("lake: A{control}B\nD~") == "1: a name can't hold control characters"
    expect fault_in("lake: A\nintro: a{control}b\nD~")
      == "2: an intro can't hold control characters"
  }

  for count in ["", "0", "100", "-1", "+1", "1.0", "1 1", "one", "99999999999999999999"] {
    expect fault_in("lake: A\nbreaths: {count}\nD~") == "2: breaths: needs a number from 1 to 99"
  }

  for row in ["d~", "D~O", "D~é", "D\t~", "D~\u{c}"] {
    expect fault_in("lake: A\n{row}") == "2: a row can hold only D ~ . o ^ # and spaces"
  }

  latin1: [u8] = [0xe9]
  expect fault_in(concat(["lake: A\nD~\nlake: ", latin1])) == "3: save the file as UTF-8 text"
  expect fault_in(concat(["lake: A\nD^~\nlake: ", latin1])) == "1: A can't be finished"
}

test "each lake has the whole search limit to itself" {
  creek = "lake: Creek\nbreaths: 3\nD~~~\n###~\n###~\n~~~~\n"
  expect fault_in(creek.repeat(3), search_limit: 6) == "no fault"
  expect fault_in("lake: A\nD~\n{creek}", search_limit: 5)
    == "3: Creek is too hard to check; try another number of breaths, or drawing less water"
}

// With none, too few, just enough and plenty, these limits stop each of the check's searches.
test "wherever a check gives up, its advice fits what the lake states" {
  stated = each("", "breaths: 3\n", "breaths: 4\n", "breaths: 99\n")
  advice = if stated.is_empty() { "adding a breaths: line" } else { "another number of breaths" }
  file = "lake: Tee\n{stated}###~###\nD~~~~~~\n###~###"
  var answers = List.filled_by(100, search_limit => fault_in(file, search_limit))
  answers.dedup()
  expect answers
    == ["1: Tee is too hard to check; try {advice}, or drawing less water", fault_in(file)]
}

const pieces: List<Text> = [
  "\nlake: A\n", "intro:", "breaths: 2\n", "\n", "\r\n", " ", "D", "~", "#", "o", "D~\n", "##\n",
  "é",
]

// All that comes before a line in a file with no fault so far.
table Place         | before: Text {
  top               | ""
  after_blank_lines | "\r\n \n"
  after_name        | "lake: A\n"
  after_headings    | "lake: A\nintro:\nbreaths: 1\n"
  after_rows        | "lake: A\nD~\n"
  after_last_lake   | "lake: A\nD~\n".repeat(99)
}

type NotAscii = u8 where it >= 0x80

test "a line that isn't UTF-8, or has a zero byte, gets that reason wherever it stands" (
  picks: List<u8>,
  stray: NotAscii,
) {
  rest = picks.map(pick => pieces[pick % pieces.size]).join("")
  for place in Place.all {
    for start in ["", "la", "lake:", "lake: B", "intro: ", "breaths: ", "Lake:", "D~"] {
      // A lake: line still ends the lake before it, whose own fault comes first.
      expected = if start.starts_with("lake:") and place is :after_name | :after_headings {
        "1: A needs some rows"
      } else {
        "{place.before.count("\n") + 1}: save the file as UTF-8 text"
      }

      for byte in [u8(0), stray] {
        expect fault_in(concat([place.before, start, [byte], rest])) == expected
      }
    }
  }
}

test "any file is played, or refused at one of its lines" (picks: List<u8>, tail: List<u8>) {
  text = "lake: A\n" + picks.map(pick => pieces[pick % pieces.size]).join("")
  for contents in [copy text.bytes, concat([text, tail])] {
    lakes = parse(contents, 1000) catch fault {
      expect 1 <= fault.line <= contents.split('\n').count() and not fault.reason.has('\n')
      continue
    }

    expect lakes is some(all) and all.all(puzzle => puzzle.start.is_won_by(puzzle.solution))
  }
}
