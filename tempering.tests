import random
import ./helpers { follows, listed, two_peaks, walk_over }

fn over_two_peaks(settings: Settings, seed: Int = 1) -> Sampler<Int> {
  Sampler<Int>.new(walk_over(two_peaks), 0, random.new(seed), settings)
}

test "one chain stays on the peak where it began" {
  var sampler = over_two_peaks(Settings { ladder: Ladder.of([1.0]) })
  sampler.run_until(20_000)
  expect follows(sampler.samples(), [2.0, 1.0], 0.02)
  expect sampler.samples().all(state => state < 3)
}

test "tempered chains find both peaks, in their true proportions" {
  var sampler = over_two_peaks(Settings { ladder: Ladder.geometric(5, 50.0) })
  sampler.run_until(60_000)
  expect follows(sampler.samples(), two_peaks, 0.03)

  // The hot chains are often at the bottom of the valley, but none of that reaches the samples.
  expect not sampler.samples().has(3)
}

test "a run can't start at zero weight, or at a weight that's no number" {
  settings = Settings { ladder: Ladder.of([1.0]) }
  model = walk_over([0.0, -1.0])
  expect Sampler<Int>.new(model, 0, random.new(1), settings) fails ZeroWeightStart {}
  expect Sampler<Int>.new(model, 1, random.new(1), settings) fails ModelError.bad_log_weight(_)
}

test "no chain steps on a state of zero weight, however hot it is" (seed: Int) {
  settings = Settings { ladder: Ladder.geometric(4, 1e300), warm_up: 50 }
  var sampler = Sampler<Int>.new(walk_over([1.0, 1e-300, 0.0, 1.0]), 0, random.new(seed), settings)
  for _ in 0..200 {
    sampler.advance(1)
    expect sampler.run.points.all(point => point.state is 0 | 1)
  }
}

test "each rejection repeats the state" {
  settings = Settings { ladder: Ladder.geometric(3, 4.0), warm_up: 0 }
  var sampler = Sampler<Int>.new(walk_over([0.0, 1.0]), 1, random.new(1), settings)
  sampler.advance(4)
  expect sampler.samples() == [1, 1, 1, 1]
}

test "samples begin after warm-up, and are the coldest chain's states" (seed: Int) {
  warm_up = each(0, 1, 7)
  keep_every = each(1, 3)
  settings = Settings { ladder: Ladder.geometric(3, 50.0), warm_up, keep_every }
  var sampler = over_two_peaks(settings, seed), expected = List<Int>()
  for sweep in 1..=30 {
    expect sampler.is_warming_up() == (sweep <= warm_up)
    sampler.advance(1)
    if sweep > warm_up and (sweep - warm_up) % keep_every == 0 {
      expected.push(sampler.run.points[0].state)
    }

    expect sampler.samples() == expected
    expect sampler.kept() == expected.size and sampler.sweeps() == sweep
  }
}

test "taking samples along the way doesn't change the run" (seed: Int) {
  settings = Settings { ladder: Ladder.geometric(3, 50.0), warm_up: 10, keep_every: 2 }
  var whole = over_two_peaks(settings, seed), in_parts = copy whole, taken = List<Int>()
  whole.run_until(40)
  for total in [0, 15, 15, 3, 40] {
    in_parts.run_until(total)
    expect not in_parts.is_warming_up()
    taken.append(in_parts.take_samples())
  }

  expect taken == whole.samples() and taken.size == 40
  expect in_parts.samples().is_empty() and in_parts.sweeps() == 90
}

test "a failed sweep changes nothing, and loses no samples" (seed: Int) {
  settings = Settings { ladder: Ladder.geometric(3, 4.0), warm_up: 0 }
  model = walk_over([1.0, 1.0, 1.0, 1.0, F64.nan()])
  var failed = Sampler<Int>.new(model, 0, random.new(seed), settings), stopped = copy failed
  expect failed.advance(10_000) fails :bad_log_weight(_)
  stopped.advance(failed.sweeps())
  expect failed.run.points == stopped.run.points
  expect failed.samples() == stopped.samples() and failed.samples().size >= 3

  // The generator is where it was too, so the same sweep fails again.
  expect failed.advance(1) fails :bad_log_weight(_)
}
