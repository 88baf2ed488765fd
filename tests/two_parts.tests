// Models with a prior and a likelihood, and no fresh draws.
import random
import tempering { Model, ModelError, Move, Proposal }
import ./fixtures/dice { die, die_likelihood, die_prior, die_sampler }
import ./fixtures/words {
  Word, share_of_short, word_likelihood, word_moves, word_prior, word_sampler,
}

test "a prior that isn't flattened keeps the hot chains near the short words" {
  set_time_limit(120s)
  var sampler = word_sampler(Model<Word>.with_prior(word_prior, word_likelihood, word_moves))
  sampler.run_until(200_000)
  expect (share_of_short(sampler.samples()) - 0.903).abs() < 0.03
  expect sampler.report().evidence is none
}

fn offer(_face: Int, edit _rng: random.Rng, proposal: Proposal<Int>) -> Proposal<Int>? { proposal }

fn offering(face: Int, log_forward: F64 = 0.0) -> Move<Int> {
  Move { name: "offer", propose: offer(_, _, Proposal { state: face, log_forward }) }
}

test "a proposal is rejected if either part is zero, whatever its odds are" {
  move = offering(each(5, 6), each(0.0, F64.min_value(), F64.nan()))
  var sampler = die_sampler(die(die_prior, die_likelihood, move))
  sampler.run_until(100)
  expect sampler.samples() == List.filled(100, 1)
  expect sampler.report().chains.all(chain => chain.moves["offer"].rate() == 0.0)
}

test "a failure says which part was bad, unless the odds were bad too" {
  var prior = die_prior, likelihood = die_likelihood
  prior[3] = each(F64.nan(), F64.infinity())
  likelihood[3] = prior[3]

  var sampler = die_sampler(die(prior, likelihood, offering(4)))
  expect sampler.advance(1) fails :bad_log_prior(_)
  sampler = die_sampler(die(die_prior, likelihood, offering(4)))
  expect sampler.advance(1) fails :bad_log_likelihood(_)
  sampler = die_sampler(die(each(prior, die_prior), likelihood, offering(4, F64.nan())))
  expect sampler.advance(1) fails :bad_odds("offer")
}

expect "{ModelError.bad_log_prior(F64.nan())}".starts_with("a log prior was NaN")
expect "{ModelError.bad_log_likelihood(F64.nan())}".starts_with("a log likelihood was NaN")
