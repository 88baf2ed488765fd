// A run that goes on from a checkpoint is the run that never stopped.
import random
import tempering { Ladder, Sampler, Settings }
import ./fixtures/dice { rolled_die }
import ./fixtures/peaks { peaks }
import ./fixtures/vines { Lcg, Vine, vine_sampler, vines }
import ./fixtures/wells { well_sampler, wells }
import ./fixtures/words { Word, drawn_words, word_sampler }

test "a run that's stopped and resumed after every sweep is the same run" (seed: Int) {
  var straight = well_sampler(seed), resumed = well_sampler(seed)
  for _ in 0..200 {
    straight.advance(1)
    resumed = Sampler<F64>.resume(wells(), resumed.checkpoint())
    resumed.advance(1)
    expect resumed.samples() == straight.samples() and resumed.report() == straight.report()
  }

  expect resumed.checkpoint() == straight.checkpoint()
}

test "no sample is lost or repeated, wherever the stops are" (seed: Int, stops: List<(u8, Bool)>) {
  var straight = well_sampler(seed), resumed = well_sampler(seed), taken = List<F64>()
  straight.advance(stops.sum(stop => Int(stop.0)))
  for (sweeps, takes_samples) in stops {
    resumed.advance(sweeps)
    if takes_samples { taken.append(resumed.take_samples()) }
    resumed = Sampler<F64>.resume(wells(), resumed.checkpoint())
  }

  expect taken + resumed.take_samples() == straight.take_samples()
  expect resumed.checkpoint() == straight.checkpoint()
}

test "advancing by no sweeps leaves the checkpoint as it was" {
  var sampler = peaks()
  sampler.advance(each(0, 1500, 2000, 2001))
  saved = sampler.checkpoint()
  sampler.advance(0)
  expect sampler.checkpoint() == saved
}

test "stopping and taking samples don't change the report" {
  var straight = word_sampler(drawn_words()), resumed = copy straight, taken = List<Word>()
  straight.advance(5000)
  expect straight.report().evidence is not none
  for stop in [1, 1999, 2000, 2050, 3333, 5000] {
    resumed.advance(stop - resumed.sweeps())
    taken.append(resumed.take_samples())
    resumed = Sampler<Word>.resume(drawn_words(), resumed.checkpoint())
  }

  expect taken == straight.samples() and resumed.report() == straight.report()
}

test "a run with fresh draws is the same wherever the stops are" (
  seed: Int,
  warm_up: u8,
  stops: List<u8>,
) {
  settings = Settings { ladder: Ladder.geometric(3, 8.0), warm_up, keep_every: each(1, 2) }
  var straight = Sampler<Int>.new(rolled_die(), 1, random.new(seed), settings)
  var resumed = copy straight
  for sweeps in stops {
    straight.advance(sweeps)
    resumed.advance(sweeps)
    _ = resumed.take_samples()
    resumed = Sampler<Int>.resume(rolled_die(), resumed.checkpoint())
    expect resumed.report() == straight.report()
  }
}

test "the user's own state and generator are saved too" {
  var straight = vine_sampler(3)
  straight.advance(25)
  var resumed = Sampler<Vine, Lcg>.resume(vines(), straight.checkpoint())
  straight.run_until(100)
  resumed.run_until(100)
  expect resumed.samples() == straight.samples() and resumed.report() == straight.report()
}
