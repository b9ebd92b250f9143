import ./lake { Direction }

fn parse_for_twelve(line: Str) -> Command { parse(line, 12) }

test parse_for_twelve {
  ""        => :look
  "look"    => :look
  "undo"    => :undo(1)
  "u 3"     => :undo(3)
  "restart" => :restart
  "hint"    => :hint
  "h"       => :hint
  "next"    => :next_lake
  "lakes"   => :list_lakes
  "lake"    => :list_lakes
  "lake 1"  => :go_to_lake(1)
  "help"    => :help
  "?"       => :help
  "quit"    => :quit
  "exit"    => :quit
}

test "restart and quit take a whole word" {
  expect parse(each("r", "  R  "), 12) fails NeedsWholeWord.restart
  expect parse(each("q", "\tQ"), 12) fails NeedsWholeWord.quit
}

table spellings(direction: Direction) -> Str {
  :north => "n north up"
  :east  => "e east right"
  :south => "s south down"
  :west  => "w west left"
}

test "every way to write a move means that move, in either case" {
  direction = each(Direction.all)
  for word in spellings(direction).words() {
    slides = "{word} slide {word}"
    breaths = "b{word} b {word} breath {word} breathe\t{word}"
    expected = List.filled(2, Move.slide(direction)) + List.filled(4, Move.breathe(direction))
    expect parse("{slides} {breaths}", 12) == :moves(expected)
    expect parse("{slides} {breaths}".upper_ascii(), 12) == :moves(expected)
  }
}

// None of these may be taken for a restart or a change of lake, which can't be undone.
test "a stray word spoils the whole line, wherever it is" {
  line = each("be e", "restart", "r", "next", "lake 2", "undo 2", "hint", "quit")
  stray = each("x", "bb", "restart", "é")
  expect parse("{stray} {line}", 12) fails
  expect parse("{line} {stray}", 12) fails
  expect parse("{line} {stray} e", 12) fails
}
