// The evidence and its standard error, in whole runs.
import random
import tempering { Ladder, Sampler, Settings }
import ./fixtures/dice { die_likelihood, die_prior, die_sampler, rolled_die }
import ./fixtures/spikes { spikes }
import ./fixtures/words { drawn_words, word_sampler }

test "two spikes give their evidence for every seed, with errors that cover it" {
  set_time_limit(600s)
  settings = Settings { ladder: Ladder.geometric(8, 5000.0) }
  var covered = 0, errors = 0.0
  for seed in 1..=40 {
    var sampler = Sampler<F64>.new(spikes(), 5.0, random.new(seed), settings)
    sampler.run_until(200_000)
    expect (F64(sampler.samples().count(x => x < 0.0)) / 200_000.0 - 0.5).abs() < 0.06

    evidence = sampler.report().evidence else panic("there should be evidence")
    miss = (evidence.log_value + 5.786).abs()
    expect miss < 0.1
    if miss <= 2.0 * evidence.standard_error { covered += 1 }
    errors += evidence.standard_error
  }

  expect covered >= 31 and errors / 40.0 < 0.04
}

test "the evidence comes 100 sweeps after warm-up, and is exact for a huge flat likelihood" {
  log_likelihood = each(-1e6, 1e6)
  var sampler = die_sampler(rolled_die([1000.0; 6], [log_likelihood; 6]))
  for _ in 0..2099 {
    sampler.advance(1)
    expect sampler.report().evidence is none
  }

  sampler.advance(1)
  report = sampler.report()
  evidence = report.evidence else panic("there should be evidence")
  expect (evidence.log_value - log_likelihood).abs() < 1e-6
  expect 0.0 <= evidence.standard_error < 1e-6
  expect report.draws.tried == 100 and report.draws.accepted == 100
}

test "every keep_every above 1 gives the same report" {
  var more = word_sampler(drawn_words(), keep_every: 2)
  var fewer = word_sampler(drawn_words(), keep_every: each(3, 10))
  more.advance(5000)
  fewer.advance(5000)
  expect more.report().evidence is not none and fewer.report() == more.report()
}

test "a sweep that fails after warm-up adds nothing" (seed: Int) {
  var likelihood = die_likelihood
  likelihood[3] = F64.nan()
  settings = Settings { ladder: Ladder.geometric(3, 8.0), warm_up: 0 }
  var failed = Sampler<Int>.new(rolled_die(die_prior, likelihood), 1, random.new(seed), settings)
  var stopped = copy failed
  expect failed.advance(1000) fails :bad_log_likelihood(_)
  stopped.advance(failed.sweeps())
  expect failed.checkpoint() == stopped.checkpoint()
}
