// The evidence and its standard error, in whole runs.
import crc
import math { pi }
import random
import tempering { Ladder, Model, Move, Proposal, Sampler, Settings }
import ./fixtures/dice { die_likelihood, die_prior, die_sampler, rolled_die }
import ./fixtures/words { Word, drawn_words, word_sampler }

fn cauchy(x: F64) -> F64 { -(1.0 + x * x).ln() }

fn draw_cauchy(edit rng: random.Rng) -> F64 { (pi * (rng.float() - 0.5)).tan() }

fn narrow_peaks(x: F64) -> F64 { -200.0 * (x.abs() - 5.0).powi(2) }

fn nudge(x: F64, edit rng: random.Rng) -> Proposal<F64>? {
  Proposal { state: x + 0.1 * rng.normal() }
}

fn peaks() -> Model<F64> {
  move = Move<F64> { name: "nudge", propose: nudge }
  Model<F64>.with_prior(cauchy, narrow_peaks, [move], draw: draw_cauchy)
}

test "narrow peaks give their evidence for every seed, with errors that cover it" {
  set_time_limit(600s)
  settings = Settings { ladder: Ladder.geometric(8, 5000.0) }
  var covered = 0, errors = 0.0
  for seed in 1..=40 {
    var sampler = Sampler<F64>.new(peaks(), 5.0, random.new(seed), settings)
    sampler.run_until(200_000)
    expect (F64(sampler.samples().count(x => x < 0.0)) / 200_000.0 - 0.5).abs() < 0.06

    evidence = sampler.report().evidence else panic("there should be evidence")
    miss = (evidence.log_value + 5.786).abs()
    expect miss < 0.1
    if miss <= 2.0 * evidence.standard_error { covered += 1 }
    errors += evidence.standard_error
  }

  expect covered >= 31 and errors / 40.0 < 0.04
}

test "the evidence comes 100 sweeps after warm-up, and is exact for a huge flat likelihood" {
  log_likelihood = each(-1e6, 1e6)
  var sampler = die_sampler(rolled_die([1000.0; 6], [log_likelihood; 6]))
  for _ in 0..2099 {
    sampler.advance(1)
    expect sampler.report().evidence is none
  }

  sampler.advance(1)
  report = sampler.report()
  evidence = report.evidence else panic("there should be evidence")
  expect (evidence.log_value - log_likelihood).abs() < 1e-6
  expect 0.0 <= evidence.standard_error < 1e-6
  expect report.draws.tried == 100 and report.draws.accepted == 100
}

test "stopping and taking samples don't change the report" {
  var straight = word_sampler(drawn_words()), resumed = copy straight, taken = List<Word>()
  straight.advance(5000)
  expect straight.report().evidence is not none
  for stop in [1, 1999, 2000, 2050, 3333, 5000] {
    resumed.advance(stop - resumed.sweeps())
    taken.append(resumed.take_samples())
    resumed = Sampler<Word>.resume(drawn_words(), resumed.checkpoint())
  }

  expect taken == straight.samples() and resumed.report() == straight.report()
}

test "every keep_every above 1 gives the same report" {
  var more = word_sampler(drawn_words(), keep_every: 2)
  var fewer = word_sampler(drawn_words(), keep_every: each(3, 10))
  more.advance(5000)
  fewer.advance(5000)
  expect more.report().evidence is not none and fewer.report() == more.report()
}

test "a run with fresh draws is the same wherever the stops are" (
  seed: Int,
  warm_up: u8,
  stops: List<u8>,
) {
  settings = Settings { ladder: Ladder.geometric(3, 8.0), warm_up, keep_every: each(1, 2) }
  var straight = Sampler<Int>.new(rolled_die(), 1, random.new(seed), settings)
  var resumed = copy straight
  for sweeps in stops {
    straight.advance(sweeps)
    resumed.advance(sweeps)
    _ = resumed.take_samples()
    resumed = Sampler<Int>.resume(rolled_die(), resumed.checkpoint())
    expect resumed.report() == straight.report()
  }
}

test "a sweep that fails after warm-up adds nothing" (seed: Int) {
  var likelihood = die_likelihood
  likelihood[3] = F64.nan()
  settings = Settings { ladder: Ladder.geometric(3, 8.0), warm_up: 0 }
  var failed = Sampler<Int>.new(rolled_die(die_prior, likelihood), 1, random.new(seed), settings)
  var stopped = copy failed
  expect failed.advance(1000) fails :bad_log_likelihood(_)
  stopped.advance(failed.sweeps())
  expect failed.checkpoint() == stopped.checkpoint()
}

test "a forged checkpoint with evidence is refused, or runs without a panic" {
  set_time_limit(120s)
  settings = Settings { ladder: Ladder.geometric(2, 5000.0) }
  var original = Sampler<F64>.new(peaks(), 5.0, random.new(1), settings)
  original.run_until(125)
  saved = original.checkpoint()
  for at in 0..saved.size - 4 {
    for byte in [0, 1, 96, 255] {
      var forged = copy saved[..saved.size - 4]
      forged[at] = u8(byte)
      forged.put_le32(crc.crc32(0, forged))
      var sampler = Sampler<F64>.resume(peaks(), forged) catch _ { continue }

      // The batches are joined in the third of these.
      sampler.advance(4)
      expect sampler.report().chains.size == 2
    }
  }
}
