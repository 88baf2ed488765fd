// A run: the chains, and everything else that changes from one sweep to the next.
import bytes { Bytes }
import ./evidence { Estimator }
import ./generators { Generator, happens }
import ./ladders { Ladder }
import ./models { Draw, Model, ModelError, Point, Step, acceptance_chance }
import ./rests { needs_rests, takes_rest }
import ./settings { Interval, Settings }
import ./swaps { first_to_swap, swap_chance }
import ./tallies { Tally }
import ./tuning { Round, ends_round, rebalance }

pub type WarmUpError = shorter | already_ended

WarmUpError is Shown {
  fn text(self) -> Text {
    match self {
      :shorter => "the new warm-up is shorter than the one that the run has"
      :already_ended => "warm-up has already ended, so the run's temperatures are final"
    }
  }
}

// The part of a run that holds none of the user's types.
internal type Progress {
  pub readonly warm_up: Size,
  keep_every: Interval,
  // This is saved, and not worked out from keep_every, since a run that an earlier version began
  // without rests has to go on without them.
  has_rests: Bool = false,
  // This is only false in a run that an earlier version began, which has to go on as it would have.
  extends_short_rounds: Bool = false,
  pub readonly ladder: Ladder,
  pub readonly sweeps: Size = 0,
  pub readonly tally: Tally,
  round: Round,
  // This is none for a model without fresh draws.
  pub readonly estimator: Estimator? = none,
}
  claim @tally.moves.size == @ladder.temperatures.size
  claim @round.rejections.size == @ladder.temperatures.size - 1

  // The evidence counts each sweep after warm-up once, and no other.
  claim if @estimator is some(estimator) {
    estimator.sweeps == max(@sweeps - @warm_up, 0)
      and estimator.mean_count() == @ladder.temperatures.size
  }

pub Progress is Bytes

internal fn Progress.is_warming_up(self) -> Bool { @sweeps < @warm_up }

// How many samples have been kept in all, including those that were taken.
internal fn Progress.kept(self) -> Int {
  if @is_warming_up() { 0 } else { (@sweeps - @warm_up) / @keep_every }
}

internal spec fn Progress.since_warm_up(self) -> Int { @sweeps - @warm_up }

// Whether this sweep, counting from 1, is one that gives a sample.
spec fn Progress.gives_sample(self, sweep: Int) -> Bool {
  sweep > @warm_up and (sweep - @warm_up) % @keep_every == 0
}

// New temperatures have a quarter of warm-up to settle, and inherit no rates from the old ones.
spec fn Progress.can_have_just_tuned(self) -> Bool {
  @warm_up - @sweeps >= @warm_up / 4 and @round.is_empty()
}

internal spec fn Progress.is_start_of(self, settings: Settings) -> Bool {
  @sweeps == 0
    and identical(@ladder, settings.ladder)
    and @warm_up == settings.warm_up
    and @keep_every == settings.keep_every
    and @has_rests == (settings.keep_every > 1)
    and @extends_short_rounds
}

internal type Run<State: Owned, Rng: Generator> {
  pub readonly progress: Progress,
  // Where each chain is, coldest first.
  pub readonly points: List<Point<State>>,
  pub readonly rng: Rng,
  // The samples that the user hasn't taken yet.
  pub readonly samples: List<State> = [],
}
  claim @points.size == @progress.ladder.temperatures.size
  claim @samples.size <= @progress.kept()

  // Tuning is over before any sample is kept.
  claim if @progress.sweeps <= @progress.warm_up { @samples.is_empty() }

internal fn Run.new<State: Owned + Copy, Rng: Generator>(
  model: Model<State, Rng>,
  start: Point<State>,
  take rng: Rng,
  settings: Settings,
) -> Run<State, Rng> {
  claim result.progress.is_start_of(settings)

  chains = settings.ladder.temperatures.size
  progress = Progress {
    warm_up: settings.warm_up,
    keep_every: settings.keep_every,
    has_rests: needs_rests(settings.keep_every),
    extends_short_rounds: true,
    ladder: settings.ladder,
    tally: Tally.new(chains, model.moves.size),
    round: Round.new(chains - 1),
    estimator: if model.has_draws() { Estimator.new(chains) } else { none },
  }

  Run { progress, points: List.filled(chains, start), rng }
}

// Puts a saved run back together. Returns none if the parts can't have come from one run.
internal fn Run.of_parts(
  take progress: Progress,
  take points: List<Point<State>>,
  take rng: Rng,
  take samples: List<State>,
) -> Run<State, Rng>? {
  if points.size != progress.ladder.temperatures.size { return none }
  if samples.size > progress.kept() { return none }
  Run { progress, points, rng, samples }
}

internal fn Run.take_samples(edit self) -> List<State> { replace(edit @samples, []) }

// Only the length has to change, since each sweep works out the schedule of tuning from it, and the
// round goes on measuring to the end of warm-up.
internal fn Run.lengthen_warm_up(edit self, total: Size) fails WarmUpError {
  if total < @progress.warm_up { fail :shorter }
  if total > @progress.warm_up and not @progress.is_warming_up() { fail :already_ended }
  @progress.warm_up = total
}

internal spec fn Run.differs_only_in_warm_up(self, before: Run<State, Rng>) -> Bool {
  progress = Progress { ..before.progress, warm_up: @progress.warm_up }
  identical(self, Run { ..before, progress })
}

internal fn Run.sweep<State: Owned + Copy, Rng: Generator>(edit self, model: Model<State, Rng>)
    fails ModelError {
  claim if fails { identical(self, old self) } else { @progress.sweeps == old @progress.sweeps + 1 }
  claim if model.gives_weight_to_all(old @points) { model.gives_weight_to_all(@points) }

  // Only the temperatures between the two ends can change, and only during warm-up.
  claim @progress.warm_up == old @progress.warm_up
  claim @progress.keep_every == old @progress.keep_every
  claim @progress.has_rests == old @progress.has_rests
  claim @progress.extends_short_rounds == old @progress.extends_short_rounds
  claim @progress.ladder.temperatures.last() == (old @progress.ladder).temperatures.last()
  claim if old @progress.sweeps >= @progress.warm_up {
    identical(@progress.ladder, old @progress.ladder)
  }

  claim if not identical(@progress.ladder, old @progress.ladder) { @progress.can_have_just_tuned() }

  // In a new run, an adjustment uses at least a third of all the sweeps so far.
  claim if @progress.extends_short_rounds
      and not identical(@progress.ladder, old @progress.ladder) {
    old @progress.round.sweeps + 1 >= @progress.sweeps.ceil_div(3)
  }

  // A chain stays where it was unless its move, a draw or a swap is counted as accepted. The last
  // sweep of warm-up is left out, since it clears the counts.
  claim if @progress.sweeps != @progress.warm_up { @only_moved_if_accepted(old self) }

  // A sample is kept whenever one is due, whatever was rejected, and it's the coldest chain's
  // state.
  claim if succeeds and @progress.gives_sample(@progress.sweeps) {
    identical(@samples, old @samples + [@points[0].state])
  } else {
    identical(@samples, old @samples)
  }

  drawn_log_likelihood = @move_chains(model)
  @swap_neighbors()

  kept_before = @progress.kept()
  @progress.end_sweep(@points, drawn_log_likelihood, model.moves.size)
  if @progress.kept() > kept_before { @samples.push(@points[0].state) }
}

spec fn Run.only_moved_if_accepted(self, before: Run<State, Rng>) -> Bool {
  @points.size == before.points.size and every chain in 0..@points.size {
    accepted = @progress.tally.accepted_by(chain) - before.progress.tally.accepted_by(chain)
    accepted > 0 or (accepted == 0 and identical(@points[chain], before.points[chain]))
  }
}

// The run one sweep later, or none if that sweep fails. It's for claims, which can't call `sweep`.
internal fn Run.next<State: Owned + Copy, Rng: Generator>(
  self,
  model: Model<State, Rng>,
) -> Run<State, Rng>? {
  var run = copy self
  run.sweep(model) catch _ { return none }
  run
}

// What this run will be when it has made `sweeps` sweeps in all, or none if one of them fails.
internal spec fn Run.at_sweep<State: Owned + Copy, Rng: Generator>(
  self,
  model: Model<State, Rng>,
  sweeps: Int,
) -> Run<State, Rng>? {
  claim if result is some(later) {
    later.progress.sweeps == max(sweeps, @progress.sweeps)
      and later.progress.warm_up == @progress.warm_up
      and later.progress.keep_every == @progress.keep_every
  }

  if sweeps <= @progress.sweeps { return self }
  before = try @at_sweep(model, sweeps - 1)
  before.next(model)
}

// The samples that this run should hold when it has made `sweeps` sweeps in all: those that it has
// now, and then the coldest chain's state after each sweep that gives one.
internal spec fn Run.samples_due<State: Owned + Copy, Rng: Generator>(
  self,
  model: Model<State, Rng>,
  sweeps: Int,
) -> [State] {
  claim if @at_sweep(model, sweeps) is some(later) { identical(later.samples, result) }

  if sweeps <= @progress.sweeps { return @samples }
  earlier = @samples_due(model, sweeps - 1)
  if @progress.gives_sample(sweeps) and @at_sweep(model, sweeps) is some(later) {
    earlier + [later.points[0].state]
  } else {
    earlier
  }
}

// Tries the moves and any fresh draw, and returns that draw's log likelihood if it has one. The
// user's functions all run before anything is changed, so a failure leaves no half-made sweep.
fn Run.move_chains(edit self, model: Model<State, Rng>) -> F64? fails ModelError {
  claim if model.gives_weight_to_all(old @points) { model.gives_weight_to_all(@points) }
  claim @only_moved_if_accepted(old self)
  claim if fails { identical(self, old self) }

  var rng = copy @rng, steps = List<Step<State>?>()
  steps.reserve(@points.size)
  for chain, point in @points {
    invariant every step in steps {
      if step?.accepted is some(next) { model.gives_weight_to(next) }
    }

    if @progress.has_rests and takes_rest(edit rng) {
      steps.push(none)
    } else {
      steps.push(model.step(point, @progress.ladder.temperatures[chain], edit rng))
    }
  }

  draw = model.draw(edit rng)
  drawn_log_likelihood = draw?.log_likelihood()

  @rng = rng
  @apply(steps)
  if take draw is some(fresh) { @offer(fresh) }
  drawn_log_likelihood
}

// A chain that rested has no step, and nothing is counted for it.
fn Run.apply(edit self, take steps: List<Step<State>?>) {
  require steps.size == @points.size

  // A chain that rested, or whose move was rejected, stays where it was.
  claim every chain, step in old steps {
    identical(@points[chain], step?.accepted else old @points[chain])
  }

  claim every chain, step in old steps {
    accepted = @progress.tally.accepted_by(chain) - (old @progress.tally).accepted_by(chain)
    accepted == if step?.accepted is none { 0 } else { 1 }
  }

  for chain, tried in take steps {
    invariant every other, its_step in old steps {
      accepted = @progress.tally.accepted_by(other) - (old @progress.tally).accepted_by(other)
      accepted == if other >= chain or its_step?.accepted is none { 0 } else { 1 }
    }

    step = take tried else continue
    @progress.tally.record_move(chain, step.move, step.accepted is not none)
    if take step.accepted is some(point) { @points[chain] = point }
  }
}

// Offers a fresh draw to the hottest chain. Its odds are the prior's, so the prior cancels out.
fn Run.offer(edit self, take draw: Draw<State>) {
  claim @only_moved_if_accepted(old self)

  :weighed(point) = take draw else {
    @progress.tally.record_draw(false)
    return
  }

  hottest = @points.size - 1
  temperature = @progress.ladder.temperatures[hottest]
  log_gain = (point.log_likelihood - @points[hottest].log_likelihood) / temperature
  is_accepted = happens(acceptance_chance(log_gain), edit @rng)
  @progress.tally.record_draw(is_accepted)
  if is_accepted { @points[hottest] = point }
}

fn Run.swap_neighbors(edit self) {
  // A swap neither loses a state nor makes one up.
  claim is_permutation(@points, old @points)
  claim @only_moved_if_accepted(old self)

  for colder in first_to_swap(@progress.sweeps)..@points.size - 1 by 2 {
    invariant @only_moved_if_accepted(old self)

    is_accepted = happens(swap_chance(@progress.ladder, @points, colder), edit @rng)
    @progress.tally.record_swap(colder, is_accepted)
    if is_accepted { @points.swap(colder, colder + 1) }
  }
}

// Counts a sweep that left the chains at these points. It goes toward tuning during warm-up, and
// toward any evidence after that.
fn Progress.end_sweep<State: Owned>(
  edit self,
  points: [Point<State>],
  drawn_log_likelihood: F64?,
  moves: Size,
) {
  proved require points.size == @ladder.temperatures.size
  claim if @sweeps != @warm_up { identical(@tally, old @tally) }
  claim @ladder.temperatures.last() == (old @ladder).temperatures.last()
  claim if not identical(@ladder, old @ladder) { @can_have_just_tuned() }

  // A sweep after warm-up adds one number to each of the evidence's means, but for a draw of zero
  // prior. A sweep of warm-up adds none.
  claim (@estimator is none) == (old @estimator is none)
  claim if @estimator is some(now) and old @estimator is some(before) {
    if @sweeps <= @warm_up {
      identical(now, before)
    } else {
      now.has_one_more_each(before, drawn_log_likelihood is not none)
    }
  }

  @sweeps += 1
  if @sweeps > @warm_up {
    if edit @estimator is some(estimator) {
      estimator.record_sweep(@ladder, points, drawn_log_likelihood)
    }

    return
  }

  // The last quarter is measured too, since a lengthened warm-up will tune on it.
  @round.record_sweep(colder => swap_chance(@ladder, points, colder))
  is_extended = @extends_short_rounds and @round.is_short(@sweeps)
  if ends_round(@sweeps, @warm_up) and not is_extended {
    @ladder = rebalance(@ladder, @round.rejection_rates())
    @round = Round.new(@round.rejections.size)
  }

  if @sweeps == @warm_up { @tally = Tally.new(@tally.moves.size, moves) }
}
