import ./lake { Direction }

fn parse_for_twelve(line: Str) -> Command { parse(line, 12) }

test parse_for_twelve {
  ""        => :look
  "look"    => :look
  "undo"    => :undo(1)
  "u 3"     => :undo(3)
  "restart" => :restart
  "hint"    => :hint
  "h"       => :hint
  "next"    => :next_lake
  "lakes"   => :list_lakes
  "lake"    => :list_lakes
  "lake 1"  => :go_to_lake(1)
  "help"    => :help
  "?"       => :help
  "quit"    => :quit
  "exit"    => :quit
}

test "restart and quit take a whole word" {
  expect parse(each("r", "  R  "), 12) fails NeedsWholeWord.restart
  expect parse(each("q", "\tQ"), 12) fails NeedsWholeWord.quit
}

test "breaths takes one number from 1 to 99, in digits with no sign" {
  for count in 1..=99 { expect parse("breaths {count}", 12) == :set_breaths(count) }
  expect parse("  BREATHS \t 04 ", 12) == :set_breaths(4)
  for word in ["", "0", "100", "+5", "-5", "1_0", "2.0", "５", "south", "99999999999999999999"] {
    expect parse("breaths {word}", 12) fails BadNumber.breaths
  }
}

test "on any other line, breaths is like any unknown word" {
  expect parse(each("breaths 5 be", "bs breaths 5", "breaths 1 2"), 12) fails :unknown_word
  expect parse(each("breath 5", "breathe breaths"), 12) fails :no_direction
  expect parse("undo breaths", 12) fails BadNumber.undo_count
  expect parse("breath s", 12) == :moves([:breathe(:south)])
}

table spellings(direction: Direction) -> Str {
  :north => "n north up"
  :east  => "e east right"
  :south => "s south down"
  :west  => "w west left"
}

test "every way to write a move means that move, in either case" {
  direction = each(Direction.all)
  for word in spellings(direction).words() {
    slides = "{word} slide {word}"
    breaths = "b{word} b {word} breath {word} breathe\t{word}"
    expected = List.filled(2, Move.slide(direction)) + List.filled(4, Move.breathe(direction))
    expect parse("{slides} {breaths}", 12) == :moves(expected)
    expect parse("{slides} {breaths}".upper_ascii(), 12) == :moves(expected)
  }
}

// None of these may be taken for a restart or a change of lake, which can't be undone.
test "a stray word spoils the whole line, wherever it is" {
  line = each("be e", "restart", "r", "next", "lake 2", "undo 2", "breaths 5", "hint", "quit")
  stray = each("x", "bb", "restart", "é")
  expect parse("{stray} {line}", 12) fails
  expect parse("{line} {stray}", 12) fails
  expect parse("{line} {stray} e", 12) fails
}
