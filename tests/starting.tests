// The models, ladders and states that a run can start from.
import random
import tempering { Ladder, ModelError, Move, Sampler, Settings, ZeroWeightStart }
import ./fixtures/dice { die, die_likelihood, die_prior, die_sampler, rolled_die, zero }
import ./fixtures/peaks { peaks, peaks_model, peaks_move }

test "a tuned ladder starts another run" {
  var tuned = peaks()
  tuned.run_until(0)
  settings = Settings { ladder: tuned.ladder(), warm_up: 0 }
  var sampler = Sampler<F64>.new(peaks_model(), 1.0, random.new(8), settings)
  sampler.run_until(100_000)
  expect sampler.sweeps() == 100_000 and sampler.ladder() == tuned.ladder()
  for swaps in sampler.report().swaps { expect swaps.rate() is some(rate) and rate > 0.7 }
  expect 48_000 <= sampler.samples().count(x => x < 0.0) <= 52_000
}

test "a move may name itself as the one that undoes it" {
  var sampler = peaks(moves: [Move { ..peaks_move, undone_by: "nudge" }])
  sampler.run_until(100_000)
  expect sampler.samples().count(x => x < 0.0) == 49_894 and sampler.report().round_trips == 16_329
}

test "a start is refused if either part is zero" {
  model = die(die_prior, die_likelihood)
  settings = Settings { ladder: Ladder.of([1.0]) }
  expect Sampler<Int>.new(model, each(5, 6), random.new(1), settings) fails ZeroWeightStart {}
}

test "a start of zero weight is refused, though a draw could leave it" {
  settings = Settings { ladder: Ladder.of([1.0]) }
  expect Sampler<Int>.new(
    rolled_die(),
    each(5, 6),
    random.new(1),
    settings,
  ) fails ZeroWeightStart {}
}

test "a bad start names its part" {
  bad = each(F64.nan(), F64.infinity())
  expect die_sampler(die([bad; 6], [zero; 6])) fails ModelError.bad_log_prior(_)
  expect die_sampler(die([0.0; 6], [bad; 6])) fails ModelError.bad_log_likelihood(_)
  expect die_sampler(die([zero; 6], [bad; 6])) fails ZeroWeightStart {}
}

expect "{ZeroWeightStart {}}" == "the starting state has zero weight"
