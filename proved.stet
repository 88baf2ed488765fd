// Rules about several calls. This file is only here for its proofs, and users can't import it.
//
// That a value reads back from bytes can only be proved of a particular type, so these use a state
// and a generator that stand in for the user's. The model is any model. `has_weight` is true of
// every sampler, by the claims in tempering.stet.
import bytes { Bytes }
import random
import ./tempering { Generator, Model, Sampler, Settings }

pub data State is Bytes { position: F64, order: List<Int> }
pub data Counter is Bytes { count: u64 }

pub Counter is Generator {
  fn random_bits(edit self) -> u64 {
    @count = @count +% 1
    @count
  }
}

// A checkpoint is accepted by its own model, and gives back the whole sampler, bit for bit.
pub proof fn resuming_restores_everything(sampler: Sampler<State, Counter>) {
  require sampler.has_weight()

  claim if sampler.checkpoint() returns saved {
    identical(Sampler<State, Counter>.resume(sampler.model, saved), sampler)
  }
}

// Stopping at any sweep, and going on from a checkpoint, gives the run that never stopped. If that
// run meets a sweep that fails, the resumed one ends in the same place.
pub fn resuming_gives_the_same_run(
  start: Sampler<State, Counter>,
  before: Size,
  after: Size,
) -> ProofOnly<Bool> {
  proved require start.has_weight()
  claim if succeeds { result } else { fails TooDeep }

  var straight = copy start, stopped = copy start
  straight.advance(before + after) catch _ {}
  stopped.advance(before) catch _ {}
  proof resuming_restores_everything(stopped)
  var resumed = Sampler<State, Counter>.resume(start.model, stopped.checkpoint())
  resumed.advance(after) catch _ {}

  // Both have followed the one sequence of sweeps from `start`, and neither can be ahead.
  proof sweeps_carry_on(start, stopped, resumed.sweeps())
  proof failure_is_final(stopped, resumed.sweeps())
  proof sweeps_carry_on(start, straight, resumed.sweeps())
  proof failure_is_final(straight, resumed.sweeps())
  proof sweeps_carry_on(start, resumed, straight.sweeps())
  proof failure_is_final(resumed, straight.sweeps())
  proof_only(identical(resumed, straight))
}

proof fn failure_is_final(sampler: Sampler<State, Counter>, sweeps: Int) {
  claim if sampler.run.next(sampler.model) is none and sweeps > sampler.sweeps() {
    sampler.run.at_sweep(sampler.model, sweeps) is none
  }

  if sweeps > sampler.sweeps() { failure_is_final(sampler, sweeps - 1) }
}

proof fn sweeps_carry_on(
  start: Sampler<State, Counter>,
  midway: Sampler<State, Counter>,
  sweeps: Int,
) {
  require midway.is_swept_from(start)
  claim if sweeps >= midway.sweeps() {
    identical(midway.run.at_sweep(start.model, sweeps), start.run.at_sweep(start.model, sweeps))
  }

  if sweeps > midway.sweeps() { sweeps_carry_on(start, midway, sweeps - 1) }
}

// Lengthening a warm-up before the first sweep gives the sampler that started with that length.
pub fn lengthening_at_once_is_starting_longer(
  model: Model<State, Counter>,
  start: State,
  rng: Counter,
  settings: Settings,
  warm_up: Size,
) -> ProofOnly<Bool> {
  proved require model.can_enter(start) and warm_up >= settings.warm_up > 0
  claim succeeds and result

  var lengthened = Sampler<State, Counter>.new(model, start, rng, settings)
  lengthened.lengthen_warm_up(warm_up)
  longer = Sampler<State, Counter>.new(model, start, rng, Settings { ..settings, warm_up })
  proof_only(identical(lengthened, longer))
}

// Any model that accepts a checkpoint has the same moves and parts, and the same prior and
// likelihood for each chain's state.
pub proof fn another_model_is_refused(
  sampler: Sampler<State, Counter>,
  other: Model<State, Counter>,
) {
  claim if sampler.checkpoint() returns saved
      and Sampler<State, Counter>.resume(other, saved) returns _ {
    other.has_moves_like(sampler.model)
      and other.has_prior() == sampler.model.has_prior()
      and other.has_draws() == sampler.model.has_draws()
      and every point in sampler.run.points { other.agrees_with(point) }
  }
}

// The usual generator can't take Counter's place, since its reader refuses a state of all zeros,
// which no seed leads to. All of its other states read back.
pub proof fn usual_generator_reads_back(rng: random.Rng) {
  require rng.stand_in() != (0, 0, 0, 0)

  claim identical(bytes.try_decode<random.Rng>(bytes.encode(rng)), rng)
}
