test "a geometric ladder rises by one factor" {
  expect Ladder.geometric(3, 100.0).temperatures == [1.0, 10.0, 100.0]
  expect Ladder.geometric(5, 16.0).temperatures == [1.0, 2.0, 4.0, 8.0, 16.0]
  expect Ladder.geometric(2, F64.max_value()).temperatures == [1.0, F64.max_value()]
}

test "a single chain is the unflattened one" {
  expect Ladder.geometric(1, 1.0).temperatures == [1.0]
  expect Ladder.geometric(1, 100.0) fails BadLadder {}
  expect Ladder.geometric(each(0, -1, Int.min_value()), 1.0) fails BadLadder {}
}

test "the hottest of several chains is finite and above 1" {
  hottest = each(1.0, 0.5, 0.0, -4.0, F64.infinity(), F64.nan())
  expect Ladder.geometric(each(2, 3), hottest) fails BadLadder {}
}

test "the user's own temperatures start at 1 and rise" {
  expect Ladder.of([1.0, 1.5, 40.0]).temperatures == [1.0, 1.5, 40.0]
  expect Ladder.of([]) fails BadLadder {}
  expect Ladder.of([2.0, 3.0]) fails BadLadder {}
  expect Ladder.of([1.0, 3.0, each(3.0, 2.0, F64.nan(), F64.infinity())]) fails BadLadder {}
}
