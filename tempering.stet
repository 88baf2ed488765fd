// Samples any type of state by parallel tempering: Metropolis-Hastings chains run on flatter and
// flatter versions of the target, and neighbors swap states, so that separate peaks can be reached.
//
//     model = Model<F64>.new(log_weight, [Move { name: "nudge", propose: nudge }])
//     settings = Settings { ladder: Ladder.geometric(6, 40.0) }
//     var sampler = Sampler<F64>.new(model, start, random.new(seed), settings)
//     sampler.run_until(100_000)
//     samples = sampler.take_samples()

pub module

import bytes { Anywhere, Bytes }
import random
import ./checkpoints
import ./evidence
import ./generators
import ./ladders
import ./models
import ./progress
import ./runs { Run }
import ./settings
import ./tallies

pub trait Generator = generators.Generator
pub type Proposal<State: Owned> = models.Proposal<State>
pub type Frequency = models.Frequency
pub type Move<State: Owned, Rng: Generator = random.Rng> = models.Move<State, Rng>
pub type Model<State: Owned, Rng: Generator = random.Rng> = models.Model<State, Rng>
pub type ModelError = models.ModelError
pub type Ladder = ladders.Ladder
pub type BadLadder = ladders.BadLadder
pub type Interval = settings.Interval
pub type Settings = settings.Settings
pub type WarmUpError = progress.WarmUpError
pub type Acceptance = tallies.Acceptance
pub type Evidence = evidence.Evidence
pub type CheckpointError = checkpoints.CheckpointError

// A mean of the evidence whose largest number is more than a twentieth of their sum. It's `:draws`,
// or `:chain(i)` for the one over chain i's states, where 0 is the coldest.
pub type ThinMean = evidence.Source

// A run in progress. A copy of it goes on to do exactly what the original does.
pub type Sampler<State: Owned + Copy, Rng: Generator = random.Rng> {
  internal readonly model: Model<State, Rng>,
  internal readonly run: Run<State, Rng>,
}
  claim every counts in @run.progress.tally.moves { counts.size == @model.moves.size }
  claim (@run.progress.estimator is not none) == @model.has_draws()

  // No chain is ever in a state of zero weight. This isn't a claim about every value of the type,
  // since it calls the user's log weight, which their program would then have to prove safe.
  claim every method {
    if (old self).has_weight() { @has_weight() }
  }

  // Once warm-up is over, it stays over, and the temperatures are final.
  claim every method {
    if not (old self).is_warming_up() {
      not @is_warming_up() and identical(@ladder(), (old self).ladder())
    }
  }

  // Tuning keeps the number of chains, and the hottest temperature.
  claim every method {
    before = (old self).ladder().temperatures
    @ladder().temperatures.size == before.size and @ladder().temperatures.last() == before.last()
  }

  // Even a call that fails only makes whole sweeps. It leaves the samples that were there, and adds
  // just those that fall due.
  claim every method except [take_samples, lengthen_warm_up] { @is_swept_from(old self) }
  claim every method except [take_samples] {
    identical(@samples(), (old @run).samples_due(@model, @sweeps()))
  }

  // No sample is lost before it's taken, and none is added without being counted.
  claim every method except [take_samples] {
    before = (old self).samples()
    @samples().size - before.size == @kept() - (old self).kept()
      and @samples().size >= before.size
      and identical(@samples()[..before.size], before)
  }

internal spec fn Sampler.has_weight(self) -> Bool { @model.gives_weight_to_all(@run.points) }

// Whether this is `earlier` after some sweeps that all succeeded, with no other change.
internal spec fn Sampler.is_swept_from(self, earlier: Sampler<State, Rng>) -> Bool {
  identical(@model, earlier.model) and identical(earlier.run.at_sweep(@model, @sweeps()), @run)
}

// What has happened since warm-up ended, or during warm-up, what has happened so far.
pub data Report {
  // Coldest first.
  chains: List<ChainReport>,
  // The swaps between each chain and the next hotter one.
  swaps: List<Acceptance>,
  // How many times a state has gone from the hottest chain to the coldest and back.
  round_trips: Int,
  // The fresh draws that were offered to the hottest chain.
  draws: Acceptance,
  // This is none without fresh draws, until 100 sweeps have followed warm-up, until one of their
  // draws has had weight, and while any of its means is thin.
  evidence: Evidence?,
  // If only thin means keep the evidence from being given, this has all of them: the chains',
  // coldest first, and then the draws'. Otherwise it's empty.
  thin_means: List<ThinMean>,
}

// The moves are listed by name, in the model's order.
pub data ChainReport { temperature: F64, moves: Map<Text, Acceptance> }

pub data ZeroWeightStart {}

ZeroWeightStart is Shown {
  fn text(self) -> Text { "the starting state has zero weight" }
}

// Puts every chain at `start`. No sweep is made yet.
pub fn Sampler.new(
  take model: Model<State, Rng>,
  take start: State,
  take rng: Rng,
  settings: Settings,
) -> Sampler<State, Rng> fails ZeroWeightStart | ModelError {
  claim succeeds == (old model).can_enter(old start)
  claim if succeeds { result.has_weight() }
  claim if succeeds {
    result.run.progress.is_start_of(settings) and result.samples().is_empty()
  }

  claim if succeeds {
    identical(result.model, old model) and identical(result.run.rng, old rng)
  }

  claim if succeeds {
    every chain in result.run.points { identical(chain.state, old start) }
  }

  point = model.weigh(start) else fail ZeroWeightStart {}
  Sampler { run: Run<State, Rng>.new(model, point, rng, settings), model }
}

// Makes this many more sweeps, whether or not they're part of warm-up. If one fails, the sampler is
// left as it was after the sweep before, with its samples.
pub fn Sampler.advance(edit self, sweeps: Size) fails ModelError {
  claim if succeeds { @sweeps() == (old self).sweeps() + sweeps }
  claim if fails {
    @sweeps() < (old self).sweeps() + sweeps and @run.next(@model) is none
  }

  for _ in 0..sweeps {
    invariant @is_swept_from(old self)

    @run.sweep(@model)
  }
}

// Finishes warm-up, and goes on until `total` samples have been kept since the run began. A failure
// leaves the sampler as it does in `advance`.
pub fn Sampler.run_until(edit self, total: Size) fails ModelError {
  claim if succeeds {
    not @is_warming_up() and @kept() == max(total, (old self).kept())
  }

  claim if fails {
    (@is_warming_up() or @kept() < total) and @run.next(@model) is none
  }

  while @is_warming_up() or @kept() < total {
    invariant @is_swept_from(old self)

    @run.sweep(@model)
  }
}

// Makes warm-up last `total` sweeps from the start of the run. It makes no sweep, and tuning goes
// on by the new length's schedule. A warm-up that has ended can't be lengthened, but asking for the
// present length always succeeds.
pub fn Sampler.lengthen_warm_up(edit self, total: Size) fails WarmUpError {
  claim if total < (old self).warm_up() {
    fails :shorter
  } else if total == (old self).warm_up() or (old self).is_warming_up() {
    succeeds and @warm_up() == total
  } else {
    fails :already_ended
  }

  claim identical(@model, old @model) and @run.differs_only_in_warm_up(old @run)
  claim if fails or total == (old self).warm_up() { identical(self, old self) }

  @run.lengthen_warm_up(total)
}

// The samples that haven't been taken, oldest first.
pub fn Sampler.samples(self) -> [State] { @run.samples }

// Removes the samples and returns them, so that a long run needn't hold them all.
pub fn Sampler.take_samples(edit self) -> List<State> {
  claim identical(result, (old self).samples()) and @samples().is_empty()
  claim identical(@model, old @model) and identical(@run.progress, old @run.progress)
  claim identical(@run.points, old @run.points) and identical(@run.rng, old @run.rng)

  @run.take_samples()
}

// How many samples have been kept since the run began, including those that were taken.
pub fn Sampler.kept(self) -> Int { @run.progress.kept() }

// How many sweeps have been made, including warm-up.
pub fn Sampler.sweeps(self) -> Int { @run.progress.sweeps }

// How many sweeps warm-up lasts, from the start of the run.
pub fn Sampler.warm_up(self) -> Int { @run.progress.warm_up }

pub fn Sampler.is_warming_up(self) -> Bool { @run.progress.is_warming_up() }

// The temperatures now. After warm-up they're final, and can start another run.
pub fn Sampler.ladder(self) -> Ladder { @run.progress.ladder }

pub fn Sampler.report(self) -> Report {
  claim if result.evidence is not none or not result.thin_means.is_empty() {
    @model.has_draws() and @run.progress.since_warm_up() >= 100
  }

  // No evidence rests on a thin mean.
  claim if result.evidence is not none and @run.progress.estimator is some(estimator) {
    every position in 0..@run.points.size { not estimator.is_thin(position) }
  }

  claim result.evidence is none or result.thin_means.is_empty()

  chains = List.filled_by(@run.points.size, chain => {
    var moves = Map<Text, Acceptance>()
    for position, move in @model.moves {
      moves[move.name] = @run.progress.tally.moves[chain][position]
    }

    ChainReport { temperature: @run.progress.ladder.temperatures[chain], moves }
  })

  tally = @run.progress.tally
  estimate = @run.progress.estimator?.estimate()
  Report {
    chains,
    swaps: tally.swaps,
    round_trips: tally.round_trips,
    draws: tally.draws,
    evidence: if estimate is some(:ready(found)) { found } else { none },
    thin_means: if estimate is some(:thin(means)) { means } else { [] },
  }
}

// Returns the whole run as bytes, with its generator and the samples that haven't been taken. It
// can be called at any time, even during warm-up. It fails if a state nests too deeply to be read
// back.
pub fn Sampler.checkpoint<State: Copy + Bytes<Anywhere>, Rng: Generator + Bytes<Anywhere>>(
  self,
) -> List<u8> fails TooDeep {
  checkpoints.encode(@model, @run)
}

// Picks up a run where its checkpoint was made. The model has to be the same one. It's refused if
// it differs in its list of moves or in having a prior or fresh draws, or if it gives another
// weight, prior or likelihood to a state that a chain is in.
pub fn Sampler.resume<State: Copy + Bytes<Anywhere>, Rng: Generator + Bytes<Anywhere>>(
  take model: Model<State, Rng>,
  checkpoint: [u8],
) -> Sampler<State, Rng> fails CheckpointError {
  claim if succeeds { result.has_weight() }

  Sampler { run: checkpoints.decode(model, checkpoint), model }
}
