// The user's source of random numbers, and the two kinds of draw that the sampler makes from it.
import random

// A source of random numbers. All of its state is in the value, so a copy goes on to give the same
// numbers, and a checkpoint can hold it.
pub trait Generator: Owned + Copy {
  // Returns 64 independent, fair bits. The sampler relies most on the high ones.
  random_bits(edit self) -> u64 uses nothing
}

pub random.Rng is Generator {
  fn random_bits(edit self) -> u64 { @next() }
}

// Returns true with this chance: never for 0, and always for 1.
internal fn happens<Rng: Generator>(chance: F64, edit rng: Rng) -> Bool {
  F64(rng.random_bits() >> 11) / F64(1 << 53) < chance
}

// Returns a number from 0 to count - 1. Each one's chance is within 2^-64 of fair. It never draws
// again, so no generator can make it loop.
internal fn below<Rng: Generator>(count: Int, edit rng: Rng) -> Int {
  require count >= 1
  claim 0 <= result < count

  Int((i128(rng.random_bits()) * count) >> 64)
}
