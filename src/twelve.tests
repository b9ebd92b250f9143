// The built-in lakes by number, for tests that play them.
import ./puzzles { Puzzle }

pub type BuiltIn = Int where 1 <= it <= puzzles.all.size

pub fn numbered(number: BuiltIn) -> read Puzzle { puzzles.all[number - 1] }
