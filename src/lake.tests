import ./picture

fn slide_east(text: Str) -> Int {
  drawn = picture.parse(text)
  drawn.lake.slide_length(drawn.dragon, :east)
}

fn expect_breath(before: Str, direction: Direction, after: Str, frozen: Int) {
  drawn = picture.parse(before)
  var lake = copy drawn.lake
  expect lake.freeze_line(drawn.dragon, direction) == frozen
  expect lake == picture.parse(after).lake
}

test "every kind of obstacle stops a slide, even with ice beyond it" {
  obstacle = each("#", "^", "o", "~")
  expect slide_east("D . . {obstacle} . .") == 2
  expect slide_east("D {obstacle} . .") == 0
}

test "a slide stops at the edge of the picture" { expect slide_east("D . . . . .") == 5 }

test "a breath freezes three squares, in one direction" {
  expect_breath("~ D ~ ~ ~ ~", :east, "~ D . . . ~", 3)
  expect_breath("~ ~ ~ ~ D ~", :west, "~ . . . D ~", 3)
  expect_breath("~ ~\n~ D\n~ ~", :north, "~ .\n~ D\n~ ~", 1)
  expect_breath("~ ~\n~ D\n~ ~", :south, "~ ~\n~ D\n~ .", 1)
}

test "a breath blows over ice and otter holes, which use up its reach" {
  expect_breath("D . o ~ ~", :east, "D . o . ~", 1)
  expect_breath("D . . . ~", :east, "D . . . ~", 0)
}

test "rocks and banks shelter the water behind them" {
  expect_breath("D ~ ^ ~", :east, "D . ^ ~", 1)
  expect_breath("D # ~ ~", :east, "D # ~ ~", 0)
}

expect picture.parse("D ~ o\n~ . ^").lake.water_left() == 2
