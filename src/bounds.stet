// How many lakes a player may have, and how many breaths they may give one.
import ./puzzle { Puzzle }

pub const max_lakes = 99

// The lakes of one session: the twelve, or the player's own.
pub type Lakes = List<Puzzle> where 1 <= it.size <= max_lakes

// A lake's number as the player sees it.
pub type Number = Int where 1 <= it <= max_lakes

pub const max_breaths = 99

// The breaths that a player may give a lake, in a file or during play.
pub type Breaths = Int where 1 <= it <= max_breaths

pub fn parse_breaths(word: Str) -> Breaths? { Breaths.of(try word.parse_digits(10)) }
