import random
import ./helpers { follows, giving_up, listed, step_aside, two_peaks, walk_over }

fn over_two_peaks(settings: Settings, seed: Int = 1) -> Sampler<Int> {
  Sampler<Int>.new(walk_over(two_peaks), 0, random.new(seed), settings)
}

test "one chain stays on the peak where it began" {
  var sampler = over_two_peaks(Settings { ladder: Ladder.of([1.0]) })
  sampler.run_until(20_000)
  expect follows(sampler.samples(), [2.0, 1.0], 0.02)
  expect sampler.samples().all(state => state < 3)
}

test "tempered chains find both peaks, in their true proportions" {
  var sampler = over_two_peaks(Settings { ladder: Ladder.geometric(5, 50.0) })
  sampler.run_until(60_000)
  expect follows(sampler.samples(), two_peaks, 0.03)

  // The hot chains are often at the bottom of the valley, but none of that reaches the samples.
  expect not sampler.samples().has(3)
}

test "a run can't start at zero weight, or at a weight that's no number" {
  settings = Settings { ladder: Ladder.of([1.0]) }
  model = walk_over([0.0, -1.0])
  expect Sampler<Int>.new(model, 0, random.new(1), settings) fails ZeroWeightStart {}
  expect Sampler<Int>.new(model, 1, random.new(1), settings) fails ModelError.bad_log_weight(_)
}

test "no chain steps on a state of zero weight, however hot it is" (seed: Int) {
  settings = Settings { ladder: Ladder.geometric(4, 1e300), warm_up: 50 }
  var sampler = Sampler<Int>.new(walk_over([1.0, 1e-300, 0.0, 1.0]), 0, random.new(seed), settings)
  for _ in 0..200 {
    sampler.advance(1)
    expect sampler.run.points.all(point => point.state is 0 | 1)
  }
}

test "each rejection repeats the state" {
  settings = Settings { ladder: Ladder.geometric(3, 4.0), warm_up: 0 }
  var sampler = Sampler<Int>.new(walk_over([0.0, 1.0]), 1, random.new(1), settings)
  sampler.advance(4)
  expect sampler.samples() == [1, 1, 1, 1]
}

test "samples begin after warm-up, and are the coldest chain's states" (seed: Int) {
  warm_up = each(0, 1, 7)
  keep_every = each(1, 3)
  settings = Settings { ladder: Ladder.geometric(3, 50.0), warm_up, keep_every }
  var sampler = over_two_peaks(settings, seed), expected = List<Int>()
  for sweep in 1..=30 {
    expect sampler.is_warming_up() == (sweep <= warm_up)
    sampler.advance(1)
    if sweep > warm_up and (sweep - warm_up) % keep_every == 0 {
      expected.push(sampler.run.points[0].state)
    }

    expect sampler.samples() == expected
    expect sampler.kept() == expected.size and sampler.sweeps() == sweep
  }
}

test "by default, every sweep after the first 2,000 gives a sample" {
  var sampler = over_two_peaks(Settings { ladder: Ladder.of([1.0]) })
  sampler.run_until(5)
  expect sampler.sweeps() == 2005
}

test "taking samples along the way doesn't change the run" (seed: Int) {
  settings = Settings { ladder: Ladder.geometric(3, 50.0), warm_up: 10, keep_every: 2 }
  var whole = over_two_peaks(settings, seed), in_parts = copy whole, taken = List<Int>()
  whole.run_until(40)
  for total in [0, 15, 15, 3, 40] {
    in_parts.run_until(total)
    expect not in_parts.is_warming_up()
    taken.append(in_parts.take_samples())
  }

  expect taken == whole.samples() and taken.size == 40
  expect in_parts.samples().is_empty() and in_parts.sweeps() == 90
}

test "running on keeps the samples that haven't been taken" (seed: Int) {
  settings = Settings { ladder: Ladder.geometric(3, 50.0), warm_up: 10, keep_every: 2 }
  var whole = over_two_peaks(settings, seed), in_parts = copy whole
  whole.advance(90)
  for (total, held) in [(15, 15), (15, 15), (3, 15), (40, 40)] {
    in_parts.run_until(total)
    expect in_parts.samples() == whole.samples()[..held]
  }
}

test "a failed sweep changes nothing, and loses no samples" (seed: Int) {
  settings = Settings { ladder: Ladder.geometric(3, 4.0), warm_up: 0 }
  model = walk_over([1.0, 1.0, 1.0, 1.0, F64.nan()])
  var failed = Sampler<Int>.new(model, 0, random.new(seed), settings), stopped = copy failed
  expect failed.advance(10_000) fails :bad_log_weight(_)
  stopped.advance(failed.sweeps())
  expect failed.run.points == stopped.run.points
  expect failed.samples() == stopped.samples() and failed.samples().size >= 3

  // The generator is where it was too, so the same sweep fails again.
  expect failed.advance(1) fails :bad_log_weight(_)
}

test "a failure in run_until leaves the run as it was after its last whole sweep" (seed: Int) {
  settings = Settings { ladder: Ladder.geometric(3, 4.0), warm_up: each(0, 10_000) }
  model = walk_over([1.0, 1.0, 1.0, 1.0, F64.nan()])
  var failed = Sampler<Int>.new(model, 0, random.new(seed), settings), stopped = copy failed
  failed.advance(2)
  expect failed.run_until(10_000) fails :bad_log_weight(_)
  stopped.advance(failed.sweeps())
  expect failed.checkpoint() == stopped.checkpoint()
  expect stopped.advance(1) fails :bad_log_weight(_)
}

// This is always accepted.
fn repeat_state(state: Int, edit _rng: random.Rng) -> Proposal<Int>? { Proposal { state } }

test "the report counts each chain's moves by name, and starts again after warm-up" {
  model = Model<Int>.new(listed(_, [1.0]), [
    Move { name: "repeat", propose: repeat_state },
    giving_up(),
    Move { name: "fall off", propose: step_aside },
  ])

  settings = Settings { ladder: Ladder.geometric(3, 4.0), warm_up: 50 }
  var sampler = Sampler<Int>.new(model, 0, random.new(1), settings)
  for (more, counted) in [(49, 49), (1, 0), (101, 101)] {
    sampler.advance(more)
    report = sampler.report()
    expect report.chains.map(chain => chain.temperature) == sampler.ladder().temperatures
    expect report.swaps.map(swaps => swaps.tried) == [(counted + 1) / 2, counted / 2]
    for chain in report.chains {
      expect chain.moves.values().sum(count => count.tried) == counted
      expect chain.moves["repeat"].accepted == chain.moves["repeat"].tried
      expect chain.moves["give up"].accepted == 0 and chain.moves["fall off"].accepted == 0
    }
  }
}

test "a lone chain's accepted moves are its changes of state, and it makes no trips" (seed: Int) {
  var sampler = over_two_peaks(Settings { ladder: Ladder.of([1.0]), warm_up: 0 }, seed)
  sampler.advance(100)
  var visited = [0] + sampler.take_samples()
  visited.dedup()
  report = sampler.report()
  expect report.chains[0].moves["step"].accepted == visited.size - 1
  expect report.swaps.is_empty() and report.round_trips == 0
}

// Every swap is accepted, so each of the 4 states goes round once in 8 sweeps. The hottest is back
// in sweep 7, and the others follow it at every second sweep.
test "on a flat target the states go round like clockwork" {
  settings = Settings { ladder: Ladder.geometric(4, 8.0), warm_up: each(0, 10) }
  var sampler = Sampler<Int>.new(walk_over([1.0, 1.0]), 0, random.new(1), settings)
  for (sweeps, round_trips) in [(6, 0), (7, 1), (8, 1), (9, 2), (105, 50)] {
    sampler.run_until(sweeps)
    expect sampler.report().round_trips == round_trips
  }
}

// Each of a state's 24 bits is a switch that's e^4 times as likely to be on as off.
fn favor_on(switches: u32) -> F64 { 4.0 * F64(switches.count_ones()) }

fn flip_one(switches: u32, edit rng: random.Rng) -> Proposal<u32>? {
  Proposal { state: switches ^ (u32(1) << rng.below(24)) }
}

fn report_on_switches(ladder: Ladder, warm_up: Size) -> Report {
  model = Model<u32>.new(favor_on, [Move { name: "flip", propose: flip_one }])
  var sampler = Sampler<u32>.new(model, 0, random.new(1), Settings { ladder, warm_up })
  sampler.run_until(20_000)
  sampler.report()
}

test "tuning evens out the swaps of a bad ladder, and multiplies its round trips" {
  ladder = Ladder.of([1.0, 1.01, 1.02, 1.03, 1.04, 1000.0])
  tuned = report_on_switches(ladder, 10_000)
  rates = tuned.swaps.filter_map(swaps => swaps.rate())
  expect rates.size == 5 and rates.all(rate => (rate - rates.sum() / 5.0).abs() < 0.08)
  expect tuned.round_trips > 10 * (report_on_switches(ladder, 0).round_trips + 1)
  expect tuned.chains[0].temperature == 1.0 and tuned.chains[5].temperature == 1000.0
}

test "the temperatures move during warm-up, and never after it" (seed: Int) {
  settings = Settings { ladder: Ladder.geometric(4, 50.0), warm_up: 100 }
  var sampler = over_two_peaks(settings, seed)
  sampler.run_until(0)
  tuned = sampler.ladder()
  expect tuned != settings.ladder and sampler.samples().is_empty()
  for _ in 0..300 {
    sampler.advance(1)
    expect sampler.ladder() == tuned
  }
}

// A schedule may have a move for each job, or a lattice for each site. Searching all of the moves,
// for each move's reverse or at each step, takes this test far past its time limit.
test "a model with very many moves is quick to build, run, report on and resume" {
  count = 200_000
  are_paired = each(false, true)
  moves = List.filled_by(count, i => {
    undone_by: Text? = if are_paired { "move {count - 1 - i}" } else { none }
    Move<Int> { name: "move {i}", propose: step_aside, undone_by }
  })

  model = Model<Int>.new(listed(_, two_peaks), moves)
  settings = Settings { ladder: Ladder.geometric(2, 50.0) }
  var sampler = Sampler<Int>.new(model, 0, random.new(1), settings)
  sampler.run_until(count)
  report = Sampler<Int>.resume(model, sampler.checkpoint()).report()
  expect report.chains[0].moves.values().sum(tries => tries.tried) == count
}
