import ./helpers { Constant, giving_up, halfway, listed, luckiest }

// Starts chain i in state i, and returns the chains' states after some sweeps that only swap.
fn after_swaps(weights: [F64], ladder: Ladder, rng: Constant, sweeps: Int) -> List<Int> {
  model = Model<Int, Constant>.new(listed(_, weights), [giving_up()])
  points = List.filled_by(weights.size, i => model.weigh(i) else panic("no weight here is zero"))
  var run = Run { ..Run<Int, Constant>.new(model, points[0], rng, Settings { ladder }), points }
  for _ in 0..sweeps { run.sweep(model) }
  run.points.map(point => point.state)
}

test "a heavier state always passes to the colder chain" {
  expect after_swaps([1.0, 1.1], Ladder.of([1.0, 2.0]), halfway, 1) == [1, 0]
}

// The chance is (w1 / w0) ^ (1/1 - 1/2), which is a half when w1 / w0 is a quarter.
test "a lighter state passes to the colder chain by the two chains' weights" {
  expect after_swaps([1.0, 0.26], Ladder.of([1.0, 2.0]), halfway, 1) == [1, 0]
  expect after_swaps([1.0, 0.24], Ladder.of([1.0, 2.0]), halfway, 1) == [0, 1]
}

// The difference of these log weights overflows. The two hot chains' targets round to the same
// one, so a swap between them costs nothing.
fn extreme(state: Int) -> F64 {
  if state == 0 { F64.max_value() } else { F64.min_value() }
}

test "a swap's chance is right even at the ends of the floats' range" {
  model = Model<Int, Constant>.new(extreme, [giving_up()])
  points = [0, 0, 1].map(state => model.weigh(state) else panic("no weight here is zero"))
  ladder = Ladder.of([1.0, F64.from_bits(F64.max_value().bits() - 1), F64.max_value()])
  expect swap_chance(ladder, points, 0) == 1.0 and swap_chance(ladder, points, 1) == 1.0
}

test "even and odd pairs take turns" {
  weights = [1.0; 5]
  ladder = Ladder.geometric(5, 16.0)
  expect after_swaps(weights, ladder, luckiest, 1) == [1, 0, 3, 2, 4]
  expect after_swaps(weights, ladder, luckiest, 2) == [1, 3, 0, 4, 2]
  expect after_swaps(weights, ladder, luckiest, 5) == [4, 3, 2, 1, 0]
}
