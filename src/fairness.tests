import ./made_up { MadeUpLake }
import ./plain_search { can_be_won }
import ./twelve

type Verdict = fair(Size) | unfair(Unfair) | too_hard

fn verdict(
  drawn: Drawing,
  stated: Size?,
  search_limit: Size = solver.default_search_limit,
) -> Verdict {
  (start, moves) = check(drawn, stated, search_limit) catch e {
    return match e {
      Unfair(reason) => :unfair(reason)
      solver.LimitReached(_) => :too_hard
    }
  }

  expect start == Position.new(drawn, start.breaths) and start.is_won_by(moves)
  :fair(start.breaths)
}

fn drawing_of(start: Position) -> Drawing { picture.parse(picture.draw(start.lake, start.dragon)) }

test "each of the twelve is settled with no breaths, its own, too few or plenty" {
  start = twelve.numbered(each(1..=twelve.all.size)).start
  drawn = drawing_of(start)
  expect verdict(drawn, none) == :fair(start.breaths)
  for stated in 1..=99 {
    expect verdict(drawn, stated)
      == if stated < start.breaths { :unfair(:needs(start.breaths)) } else { :fair(stated) }
  }
}

test "a lake may need a breath for every square" {
  expect verdict(picture.parse("D ~"), none) == :fair(1)
  expect verdict(picture.parse("~ D ~"), 1) == :unfair(:needs(2))
}

test "a pocket with no brake can't be finished, whatever is stated" {
  drawn = picture.parse("D ~ ~ ~\n# ~ # #")
  expect verdict(drawn, each(none, some(1), some(99))) == :unfair(:cannot_be_finished)
}

test "a way with the stated breaths is enough, though the fewest is too hard to find" {
  start = twelve.numbered(12).start
  drawn = drawing_of(start)
  expect verdict(drawn, 99, search_limit: 1000) == :fair(99)
  expect verdict(drawn, each(none, some(1)), search_limit: 1000) == :too_hard
}

test "agrees with a plain search on made-up lakes, and a low limit only makes it give up" (
  lake: MadeUpLake,
  breaths: u8?,
  search_limit: u8,
) {
  drawn = made_up.drawing(lake)
  stated: Size? = if breaths is some(count) { count % 8 } else { none }

  var expected = Verdict.unfair(:cannot_be_finished)
  if can_be_won(Position.new(drawn, 99)) {
    var fewest = 0
    while not can_be_won(Position.new(drawn, fewest)) { fewest += 1 }
    given = stated else fewest
    expected = if given < fewest { :unfair(:needs(fewest)) } else { :fair(given) }
  }

  expect verdict(drawn, stated) == expected
  expect [expected, :too_hard].has(verdict(drawn, stated, search_limit))
}
