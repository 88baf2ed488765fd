import ./helpers { Constant, giving_up, halfway, listed, luckiest }
import ./ladders { Ladder }

// Starts chain i in state i, and returns the chains' states after some sweeps that only swap.
fn after_swaps(weights: [F64], ladder: Ladder, rng: Constant, sweeps: Int) -> List<Int> {
  model = Model<Int, Constant>.new(listed(_, weights), [giving_up()])
  points = List.filled_by(weights.size, i => model.weigh(i) else panic("no weight here is zero"))
  var run = Run { ..Run<Int, Constant>.new(model, points[0], rng, Settings { ladder }), points }
  for _ in 0..sweeps { run.sweep(model) }
  run.points.map(point => point.state)
}

test "a heavier state always passes to the colder chain" {
  expect after_swaps([1.0, 1.1], Ladder.of([1.0, 2.0]), halfway, 1) == [1, 0]
}

// The chance is (w1 / w0) ^ (1/1 - 1/2), which is a half when w1 / w0 is a quarter.
test "a lighter state passes to the colder chain by the two chains' weights" {
  expect after_swaps([1.0, 0.26], Ladder.of([1.0, 2.0]), halfway, 1) == [1, 0]
  expect after_swaps([1.0, 0.24], Ladder.of([1.0, 2.0]), halfway, 1) == [0, 1]
}

test "even and odd pairs take turns" {
  weights = [1.0; 5]
  ladder = Ladder.geometric(5, 16.0)
  expect after_swaps(weights, ladder, luckiest, 1) == [1, 0, 3, 2, 4]
  expect after_swaps(weights, ladder, luckiest, 2) == [1, 3, 0, 4, 2]
  expect after_swaps(weights, ladder, luckiest, 5) == [4, 3, 2, 1, 0]
}
