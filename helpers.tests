// The small things that tests share. Larger models are in tests/fixtures.
import random
import ./generators { Generator }
import ./ladders { Ladder }
import ./models { Model, Move, Proposal }

// A generator that gives the same bits every time, so that a test decides each draw.
pub data Constant { bits: u64 }

pub Constant is Generator {
  fn random_bits(edit self) -> u64 { @bits }
}

// Every draw is 0, which accepts whatever has any chance at all.
pub const luckiest = Constant { bits: 0 }

// Every draw is just under 1, which accepts only what's certain.
pub const unluckiest = Constant { bits: u64.max_value() }

pub const halfway = Constant { bits: 1 << 63 }

// The log of a weight, prior or likelihood that favors no state.
pub fn flat<State: Owned>(_state: State) -> F64 { 0.0 }

fn give_up<State: Owned, Rng: Generator>(_state: State, edit _rng: Rng) -> Proposal<State>? { none }

// A move that returns none, and so is always rejected.
pub fn giving_up<State: Owned, Rng: Generator>() -> Move<State, Rng> {
  Move { name: "give up", propose: give_up<State, Rng> }
}

// A ladder up to 8, or for a lone chain, just the temperature 1.
pub fn ladder_of(chains: Int) -> Ladder {
  Ladder.geometric(chains, if chains == 1 { 1.0 } else { 8.0 })
}

// A target over the positions of a list. Every other number has zero weight.
pub fn listed(state: Int, weights: [F64]) -> F64 { (weights.get(state) else 0.0).ln() }

// Whether each position's share of the samples is near its share of the weights.
pub fn follows(samples: [Int], weights: [F64], tolerance: F64) -> Bool {
  every state, weight in weights {
    share = F64(samples.count(sample => sample == state)) / F64(samples.size)
    (share - weight / weights.sum()).abs() <= tolerance
  }
}

// Two peaks, with a valley between them that an unflattened chain won't cross.
pub const two_peaks: List<F64> = [2.0, 1.0, 1e-6, 1e-12, 1e-6, 3.0, 4.0]

pub fn step_aside(state: Int, edit rng: random.Rng) -> Proposal<Int>? {
  Proposal { state: state + if rng.chance(0.5) { 1 } else { -1 } }
}

pub fn walk_over(weights: [F64]) -> Model<Int> {
  Model<Int>.new(listed(_, weights), [Move { name: "step", propose: step_aside }])
}
