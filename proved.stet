// Rules about several calls. This file is only here for its proofs, and users can't import it.
//
// That a value reads back from bytes can only be proved of a particular type, so these use a state
// and a generator that stand in for the user's. The model is any model. `has_weight` is true of
// every sampler, by the claims in tempering.stet.
import bytes { Bytes }
import random
import ./tempering { Generator, Model, Sampler }

pub data State is Bytes { position: F64, order: List<Int> }
pub data Counter is Bytes { count: u64 }

pub Counter is Generator {
  fn random_bits(edit self) -> u64 {
    @count = @count +% 1
    @count
  }
}

// A checkpoint is accepted by its own model, and gives back the whole sampler, bit for bit.
pub proof fn resuming_restores_everything(sampler: Sampler<State, Counter>) {
  require sampler.has_weight()

  claim if sampler.checkpoint() returns saved {
    identical(Sampler<State, Counter>.resume(sampler.model, saved), sampler)
  }
}

// Any model that accepts a checkpoint has the same moves, and the same weight for each chain's
// state.
pub proof fn another_model_is_refused(
  sampler: Sampler<State, Counter>,
  other: Model<State, Counter>,
) {
  claim if sampler.checkpoint() returns saved
      and Sampler<State, Counter>.resume(other, saved) returns _ {
    other.has_moves_like(sampler.model)
      and every point in sampler.run.points { other.agrees_with(point) }
  }
}

// The usual generator can't take Counter's place, since its reader refuses a state of all zeros,
// which no seed leads to. All of its other states read back.
pub proof fn usual_generator_reads_back(rng: random.Rng) {
  require rng.stand_in() != (0, 0, 0, 0)

  claim identical(bytes.try_decode<random.Rng>(bytes.encode(rng)), rng)
}
