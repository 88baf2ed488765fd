// Only a forged checkpoint has parts that don't fit together, since damage fails the checksum.
import random
import ./helpers { listed, step_aside, two_peaks, walk_over }
import ./ladders { Ladder }
import ./models { Move }
import ./settings { Settings }

fn new_run() -> Run<Int, random.Rng> {
  model = walk_over(two_peaks)
  start = model.weigh(0) else panic("state 0 has some weight")
  Run<Int, random.Rng>.new(model, start, random.new(1), Settings { ladder: Ladder.of([1.0, 2.0]) })
}

test "counts for the wrong number of moves are refused" {
  two_moves = Model<Int>.new(listed(_, two_peaks), [
    Move { name: "step", propose: step_aside },
    Move { name: "another", propose: step_aside },
  ])

  expect decode(two_moves, encode(two_moves, new_run())) fails :unreadable
}

test "a missing chain, or a sample from warm-up, is refused" {
  run = new_run()
  expect Run<Int, random.Rng>.of_parts(run.progress, run.points, run.rng, []) is not none
  expect Run<Int, random.Rng>.of_parts(run.progress, run.points[1..], run.rng, []) is none
  expect Run<Int, random.Rng>.of_parts(run.progress, run.points, run.rng, [0]) is none
}

test "another weight for any one chain's state is refused" {
  var weights = [1.0, 2.0, 3.0]
  model = walk_over(weights)

  // Chain i is in state i.
  points = List.filled_by(3, i => model.weigh(i) else panic("no weight here is zero"))
  settings = Settings { ladder: Ladder.geometric(3, 4.0) }
  start = Run<Int, random.Rng>.new(model, points[0], random.new(1), settings)
  run = Run<Int, random.Rng>.of_parts(start.progress, points, start.rng, [])
    else panic("there's a point for each chain")

  saved = encode(model, run)
  expect decode(model, saved) succeeds

  weights[each(0..3)] *= each(0.0, 0.999999, 1.000001, F64.infinity(), F64.nan())
  expect decode(walk_over(weights), saved) fails :different_weights
}
