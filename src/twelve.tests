// The built-in lakes by number, for tests that play them.

pub type BuiltIn = Int where 1 <= it <= all.size

pub fn numbered(number: BuiltIn) -> read Puzzle { all[number - 1] }
