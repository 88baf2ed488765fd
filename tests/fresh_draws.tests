// Fresh draws from the prior, which are offered to the hottest chain.
import random
import tempering { Ladder, Sampler, Settings }
import ./fixtures/dice { die_likelihood, die_prior, die_sampler, rolled_die }
import ./fixtures/words { drawn_words, share_of_short, word_sampler }

test "fresh draws bring the share of short words closer, and give their evidence" {
  set_time_limit(120s)
  var sampler = word_sampler(drawn_words())
  sampler.run_until(200_000)
  expect (share_of_short(sampler.samples()) - 0.903).abs() < 0.01
  expect sampler.report().evidence is some(evidence) and (evidence.log_value + 1.917).abs() < 0.02
}

test "draws alone give each face its share, and one is tried in every sweep, even of rest" {
  set_time_limit(120s)
  keep_every = each(1, 2)
  var sampler = die_sampler(rolled_die(), each(1, 3), keep_every)
  sampler.run_until(200_000)
  for face in 1..=4 {
    share = F64(sampler.samples().count(sample => sample == face)) / 200_000.0
    expect (share - F64(face) / 10.0).abs() < 0.015
  }

  report = sampler.report()
  expect sampler.samples().all(face => 1 <= face <= 4)
  expect report.draws.tried == 200_000 * keep_every
  expect report.evidence is some(evidence) and (evidence.log_value - 2.0.ln()).abs() < 0.015
  expect report.chains.all(chain => chain.moves["give up"].accepted == 0)
}

test "a draw of zero weight is tried and rejected, and gives no evidence" {
  face = each(5, 6)
  var sampler = die_sampler(rolled_die(lowest: face, highest: face), each(1, 3))
  sampler.run_until(200_000)
  expect sampler.samples().all(sample => sample == 1)
  expect sampler.report().draws.tried == 200_000 and sampler.report().draws.accepted == 0
  expect sampler.report().evidence is none
}

test "the first draw of a bad face fails, says which part was bad, and changes nothing" {
  var prior = die_prior, likelihood = die_likelihood
  likelihood[3] = each(F64.nan(), F64.infinity())
  is_prior_bad = each(false, true)
  if is_prior_bad { prior[3] = likelihood[3] }

  var failed = die_sampler(rolled_die(prior, likelihood), each(1, 3)), stopped = copy failed
  for _ in 0..2 {
    if is_prior_bad {
      expect failed.advance(1000) fails :bad_log_prior(_)
    } else {
      expect failed.advance(1000) fails :bad_log_likelihood(_)
    }

    stopped.advance(failed.sweeps() - stopped.sweeps())
    expect failed.checkpoint() == stopped.checkpoint()
    expect stopped.advance(1) fails _
  }
}

// A lone chain always accepts a good 4, since no face is likelier.
test "no bad draw is passed over" (seed: Int) {
  var likelihood = die_likelihood
  likelihood[3] = F64.nan()
  settings = Settings { ladder: Ladder.of([1.0]), warm_up: 0 }
  var good = Sampler<Int>.new(rolled_die(), 1, random.new(seed), settings)
  var bad = Sampler<Int>.new(rolled_die(die_prior, likelihood), 1, random.new(seed), settings)
  good.advance(300)
  for _ in 0..2 {
    expect bad.advance(300) fails :bad_log_likelihood(_)
    expect good.samples().find(4) == bad.sweeps()
  }
}
