// A slow search that the solver and the hints are compared with.
import ./lake { Direction }
import ./position { Move, Position }

// Visits every position that any moves lead to, and takes no shortcuts.
pub fn can_be_won(start: Position) -> Bool {
  var seen = Set<Position>(), waiting: List<Position> = [start]
  while waiting.pop() is some(position) {
    if position.is_won() { return true }
    if seen.has(position) { continue }
    for direction in Direction.all {
      for move in [Move.slide(direction), Move.breathe(direction)] {
        waiting.push(position.after(move) catch _ { continue })
      }
    }

    seen.add(position)
  }

  false
}
