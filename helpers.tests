// Generators and targets that several modules' tests use.
import ./generators { Generator }

// A generator that gives the same bits every time, so that a test decides each draw.
pub data Constant { bits: u64 }

pub Constant is Generator {
  fn random_bits(edit self) -> u64 { @bits }
}

// Every draw is 0, which accepts whatever has any chance at all.
pub const luckiest = Constant { bits: 0 }

// Every draw is just under 1, which accepts only what's certain.
pub const unluckiest = Constant { bits: u64.max_value() }

pub const halfway = Constant { bits: 1 << 63 }

// A target over the positions of a list. Every other number has zero weight.
pub fn listed(state: Int, weights: [F64]) -> F64 { (weights.get(state) else 0.0).ln() }

// Whether each position's share of the samples is near its share of the weights.
pub fn follows(samples: [Int], weights: [F64], tolerance: F64) -> Bool {
  every state, weight in weights {
    share = F64(samples.count(sample => sample == state)) / F64(samples.size)
    (share - weight / weights.sum()).abs() <= tolerance
  }
}
