// A proposal of zero weight is a rejection, whatever its odds are.
import random
import tempering { Ladder, Model, Move, Proposal, Sampler, Settings }
import ./fixtures/decay { careful_step, decay_by, scaled_step }

test "a scaled step that crosses zero is rejected, as if the move had returned none" {
  set_time_limit(120s)
  rng = random.new(each(1..=3))
  settings = Settings { ladder: Ladder.geometric(4, 8.0) }
  var crossing = Sampler<F64>.new(decay_by(scaled_step), 1.0, rng, settings)
  var careful = Sampler<F64>.new(decay_by(careful_step), 1.0, rng, settings)
  crossing.run_until(1_000_000)
  careful.run_until(1_000_000)
  expect (crossing.samples().sum() / 1e6 - 1.0).abs() < 0.03
  expect crossing.samples() == careful.samples() and crossing.report() == careful.report()
}

// A state is its own log weight.
fn itself(state: F64) -> F64 { state }

fn offer(_state: F64, edit _rng: random.Rng, proposal: Proposal<F64>) -> Proposal<F64>? { proposal }

const bad_odds = [
  (F64.nan(), 0.0),
  (F64.infinity(), 0.0),
  (-F64.infinity(), 0.0),
  (0.0, F64.nan()),
  (0.0, F64.infinity()),
]

// Starts at 1, and always proposes the same state with the same odds.
fn offering(state: F64, odds: (F64, F64)) -> Sampler<F64> {
  proposal = Proposal { state, log_forward: odds.0, log_backward: odds.1 }
  model = Model<F64>.new(itself, [Move { name: "offer", propose: offer(_, _, proposal) }])
  Sampler<F64>.new(model, 1.0, random.new(1), Settings { ladder: Ladder.geometric(3, 8.0) })
}

test "bad odds on a state of zero weight count as a try that was rejected" {
  var sampler = offering(-F64.infinity(), each(bad_odds))
  sampler.run_until(100)
  expect sampler.samples() == List.filled(100, 1.0)
  for chain in sampler.report().chains {
    expect chain.moves["offer"].tried == 100 and chain.moves["offer"].accepted == 0
  }
}

test "bad odds on any other state name the move, even if its log weight is bad too" {
  var sampler = offering(each(0.0, F64.nan(), F64.infinity()), each(bad_odds))
  before = sampler.checkpoint()
  expect sampler.run_until(100) fails :bad_odds("offer")
  expect sampler.checkpoint() == before
}
