// Reads and checks a file of the player's own lakes. README.md gives its form.
import ./bounds { Lakes, max_breaths, max_lakes, parse_breaths }
import ./fairness { Unfair, has_fewest_breaths }
import ./picture { Drawing, Mark }
import ./puzzle { Puzzle }
import ./solver { LimitReached }

const max_name_chars = 16
const max_side = 10
const blanks = ascii_set(" \t")

pub data Fault { line: Int, reason: Text }

// A lake as far as it's been read. `line` is its first.
type Draft {
  line: Int,
  name: Text,
  intro: Text? = none,
  breaths: Size? = none,
  rows: List<List<Mark>> = [],
}

// Returns none if there are no lakes. Each is checked in full before the next is read, so that the
// fault is always that of the first faulty lake.
pub fn parse(contents: [u8], search_limit: Size = solver.default_search_limit) -> Lakes? {
  var lakes = List<Puzzle>(), current: Draft? = none, line = 0
  for raw in contents.split('\n') {
    line += 1
    bytes = trim_line(raw)
    if bytes.is_empty() { continue }

    // Each kind of line is decoded before anything else about it is checked.
    if bytes.strip_prefix("lake:") is some(rest) {
      // This ends the lake above, whose fault comes first even if this line isn't text.
      if current is some(draft) { lakes.push(draft.to_puzzle(search_limit)) }

      name = decode(line, rest).trim_chars(blanks)
      if lakes.size == max_lakes {
        fail Fault { line, reason: "a file holds at most {max_lakes} lakes" }
      }

      current = Draft.new(line, name)
    } else {
      text = decode(line, bytes)
      edit draft = current else fail Fault { line, reason: "begin a lake with lake: and its name" }
      draft.add_line(line, text)
    }
  }

  last = try current
  lakes.push(last.to_puzzle(search_limit))
  lakes
}

// Drops any byte order marks at the very start, a Windows line ending, and the blanks at each end.
fn trim_line(raw: [u8]) -> [u8] {
  var bytes = raw
  while bytes.strip_prefix("\u{feff}") is some(rest) { bytes = rest }
  (bytes.strip_suffix("\r") else bytes).trim_chars(blanks)
}

// UTF-16 can pass for UTF-8, but for its zero bytes.
fn decode(line: Int, bytes: [u8]) -> Str {
  if not bytes.has(0) and bytes.utf8() is some(text) { return text }
  fail Fault { line, reason: "save the file as UTF-8 text" }
}

fn has_control_char(text: Str) -> Bool {
  text.chars.any(char => char is '\u{0}'..='\u{1f}' | '\u{7f}'..='\u{9f}')
}

fn Draft.new(line: Int, name: Str) -> Draft {
  if name.is_empty() or name.char_count() > max_name_chars {
    fail Fault { line, reason: "a name needs 1 to {max_name_chars} characters" }
  }

  if has_control_char(name) {
    fail Fault { line, reason: "a name can't hold control characters" }
  }

  Draft { line, name }
}

fn Draft.add_line(edit self, line: Int, text: Str) {
  (word, some(rest)) = text.cut(':') else return @add_row(line, text)
  value = rest.trim_chars(blanks)
  match word {
    "intro" | "breaths" if not @rows.is_empty() => fail Fault {
      line,
      reason: "{word}: has to come before the rows",
    }
    "intro" => @set_intro(line, value)
    "breaths" => @set_breaths(line, value)
    else => fail Fault { line, reason: "use only lake:, intro: and breaths:, in lower case" }
  }
}

fn Draft.set_intro(edit self, line: Int, value: Str) {
  if @intro is not none {
    fail Fault { line, reason: "give intro: only once for each lake" }
  }

  if has_control_char(value) {
    fail Fault { line, reason: "an intro can't hold control characters" }
  }

  @intro = value
}

fn Draft.set_breaths(edit self, line: Int, value: Str) {
  if @breaths is not none {
    fail Fault { line, reason: "give breaths: only once for each lake" }
  }

  if parse_breaths(value) is some(count) {
    @breaths = count
  } else {
    fail Fault { line, reason: "breaths: needs a number from 1 to {max_breaths}" }
  }
}

fn Draft.add_row(edit self, line: Int, text: Str) {
  row = picture.parse_row(text) catch _ {
    fail Fault { line, reason: "a row can hold only D ~ . o ^ # and spaces" }
  }

  if @rows.first() is some(first) and row.size != first.size {
    squares = first.size.with_noun("square", "squares")
    fail Fault { line, reason: "this row needs {squares}, like the first, but has {row.size}" }
  }

  @rows.push(row)
}

fn Draft.fault(self, complaint: Str) -> Fault {
  Fault { line: @line, reason: "{@name} {complaint}" }
}

fn Draft.to_puzzle(self, search_limit: Size) -> Puzzle {
  claim if succeeds and @breaths is some(stated) { result.start.breaths == stated }
  claim if succeeds and @breaths is none { has_fewest_breaths(result.start) }

  drawn = @drawing()
  (start, solution) = fairness.check(drawn, @breaths, search_limit) catch e {
    fail match e {
      Unfair(:needs(breaths)) => @fault("needs {breaths} breaths")
      Unfair(:cannot_be_finished) => @fault("can't be finished")
      LimitReached(_) => {
        advice = if @breaths is none {
          "adding a breaths: line"
        } else {
          "another number of breaths"
        }

        @fault("is too hard to check; try {advice}, or drawing less water")
      }
    }
  }

  Puzzle.from_file(@name, @intro else "", start, solution, search_limit)
}

fn Draft.drawing(self) -> Drawing {
  claim if succeeds { result.lake.water_count() != 0 }

  if @rows.is_empty() { fail @fault("needs some rows") }
  rows = without_outer_bank(@rows)
  if rows.size > max_side or rows.any(row => row.size > max_side) {
    fail @fault("has to fit in {max_side} by {max_side} squares")
  }

  drawn = Drawing.from_rows(rows) catch _ { fail @fault("needs exactly one dragon (D)") }
  if drawn.lake.water_left() == 0 { fail @fault("needs some water (~)") }
  drawn
}

// The rows all have to be of one length.
fn without_outer_bank(rows: [List<Mark>]) -> List<List<Mark>> {
  var top = rows.size, bottom = 0, left = Int.max_value(), right = 0
  for at, row in rows {
    for column, mark in row {
      if mark is :bank { continue }
      top = min(top, at)
      bottom = at
      left = min(left, column)
      right = max(right, column)
    }
  }

  if top == rows.size { return [] }
  rows[top..=bottom].map(row => copy row[left..=right])
}
