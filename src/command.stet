// What a line of input asks for.
import ./bounds { Breaths, Number, parse_breaths }
import ./notation
import ./position { Move }

pub type Count = Int where it >= 1

pub type Command =
  | moves(List<Move>)
  | undo(Count)
  | restart
  | set_breaths(Breaths)
  | hint
  | next_lake
  | go_to_lake(Number)
  | list_lakes
  | look
  | help
  | quit

pub type BadNumber = undo_count | breaths | lake

// These can't be undone, so a first letter isn't enough: it may be a stray key.
pub type NeedsWholeWord = restart | quit

// A line is read whole, so a typing mistake anywhere in it plays none of its moves.
pub fn parse(line: Str, lake_count: Number) -> Command {
  // A lone r or q, in either case and with any spaces around it, is refused as too short.
  spec typed = line.lower_ascii().words().list()
  claim (fails NeedsWholeWord.restart) == (typed is ["r"])
  claim (fails NeedsWholeWord.quit) == (typed is ["q"])

  // One character can't quit, restart, change lakes or undo more than a move.
  claim if line.char_count() == 1 and succeeds {
    result is :moves(_) | :undo(1) | :hint | :look | :help
  }

  claim if succeeds and result is :go_to_lake(number) { number <= lake_count }

  text = line.lower_ascii()
  match text.words().list() {
    [] | ["look"] => :look
    ["undo" | "u"] => :undo(1)
    ["undo" | "u", count] => :undo(parse_count(count) else fail BadNumber.undo_count)
    ["restart"] => :restart
    ["r"] => fail NeedsWholeWord.restart
    ["breaths"] => fail BadNumber.breaths
    ["breaths", count] => :set_breaths(parse_breaths(count) else fail BadNumber.breaths)
    ["hint" | "h"] => :hint
    ["next"] => :next_lake
    ["lakes" | "lake"] => :list_lakes
    ["lake", number] => :go_to_lake(parse_lake(number, lake_count) else fail BadNumber.lake)
    ["help" | "?"] => :help
    ["quit" | "exit"] => :quit
    ["q"] => fail NeedsWholeWord.quit
    else => :moves(notation.parse_moves(text))
  }
}

fn parse_count(word: Str) -> Count? { Count.of(try word.to_int()) }

fn parse_lake(word: Str, lake_count: Number) -> Number? {
  number = try word.to_int()
  if 1 <= number <= lake_count { number } else { none }
}

expect parse("  ", 12) == :look
expect parse(" QUIT ", 12) == :quit
expect parse("Breathe East e", 12) == :moves([:breathe(:east), :slide(:east)])
expect parse("be quit", 12) fails :unknown_word
expect parse("u", 12) == :undo(1) and parse("undo 12", 12) == :undo(12)
expect parse("undo {each("0", "-1", "all", "99999999999999999999")}", 12) fails :undo_count
expect parse("lake 12", 12) == :go_to_lake(12)
expect parse("lake {each("0", "13", "pond")}", 12) fails :lake
expect parse("lake 99", 99) == :go_to_lake(99)
expect parse("lake 2", 1) fails :lake
