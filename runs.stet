// A run: the chains, and everything else that changes from one sweep to the next.
part run_specs

import ./generators { Generator, happens }
import ./models { Draw, Model, ModelError, Point, Step, acceptance_chance }
import ./progress { Progress, WarmUpError }
import ./rests { takes_rest }
import ./settings { Settings }
import ./swaps { first_to_swap, swap_chance }

internal type Run<State: Owned, Rng: Generator> {
  pub readonly progress: Progress,
  // Where each chain is, coldest first.
  pub readonly points: List<Point<State>>,
  pub readonly rng: Rng,
  // The samples that the user hasn't taken yet.
  pub readonly samples: List<State> = [],
}
  claim @points.size == @progress.ladder.temperatures.size
  claim @samples.size <= @progress.kept()

  // Tuning is over before any sample is kept.
  claim if @progress.sweeps <= @progress.warm_up { @samples.is_empty() }

internal fn Run.new<State: Owned + Copy, Rng: Generator>(
  model: Model<State, Rng>,
  start: Point<State>,
  take rng: Rng,
  settings: Settings,
) -> Run<State, Rng> {
  claim result.progress.is_start_of(settings)

  progress = Progress.new(settings, model.moves.size, model.has_draws())
  Run { progress, points: List.filled(settings.ladder.temperatures.size, start), rng }
}

// Puts a saved run back together. Returns none if the parts can't have come from one run.
internal fn Run.of_parts(
  take progress: Progress,
  take points: List<Point<State>>,
  take rng: Rng,
  take samples: List<State>,
) -> Run<State, Rng>? {
  if points.size != progress.ladder.temperatures.size { return none }
  if samples.size > progress.kept() { return none }
  Run { progress, points, rng, samples }
}

internal fn Run.take_samples(edit self) -> List<State> { replace(edit @samples, []) }

internal fn Run.lengthen_warm_up(edit self, total: Size) fails WarmUpError {
  @progress.lengthen_warm_up(total)
}

internal fn Run.sweep<State: Owned + Copy, Rng: Generator>(edit self, model: Model<State, Rng>)
    fails ModelError {
  claim if fails { identical(self, old self) } else { @progress.sweeps == old @progress.sweeps + 1 }
  claim if model.gives_weight_to_all(old @points) { model.gives_weight_to_all(@points) }

  // Each chain still has a count for each of the model's moves.
  claim if (old @progress.tally).has_counts_for(model.moves.size) {
    @progress.tally.has_counts_for(model.moves.size)
  }

  // Only the temperatures between the two ends can change, and only during warm-up.
  claim @progress.warm_up == old @progress.warm_up
  claim @progress.keep_every == old @progress.keep_every
  claim @progress.has_rests == old @progress.has_rests
  claim @progress.can_skip_adjustments == old @progress.can_skip_adjustments
  claim @progress.ladder.temperatures.last() == (old @progress.ladder).temperatures.last()
  claim if old @progress.sweeps >= @progress.warm_up {
    identical(@progress.ladder, old @progress.ladder)
  }

  claim if not identical(@progress.ladder, old @progress.ladder) { @progress.can_have_just_tuned() }

  // In a new run, an adjustment uses at least a third of all the sweeps so far.
  claim if @progress.can_skip_adjustments
      and not identical(@progress.ladder, old @progress.ladder) {
    old @progress.round.sweeps + 1 >= @progress.sweeps.ceil_div(3)
  }

  // A chain stays where it was unless its move, a draw or a swap is counted as accepted. The last
  // sweep of warm-up is left out, since it clears the counts.
  claim if @progress.sweeps != @progress.warm_up { @only_moved_if_accepted(old self) }

  // A sample is kept whenever one is due, whatever was rejected, and it's the coldest chain's
  // state.
  claim if succeeds and @progress.gives_sample(@progress.sweeps) {
    identical(@samples, old @samples + [@points[0].state])
  } else {
    identical(@samples, old @samples)
  }

  drawn_log_likelihood = @move_chains(model)
  @swap_neighbors()

  kept_before = @progress.kept()
  @progress.end_sweep(@points, drawn_log_likelihood, model.moves.size)
  if @progress.kept() > kept_before { @samples.push(@points[0].state) }
}

// Tries the moves and any fresh draw, and returns that draw's log likelihood if it has one. The
// user's functions all run before anything is changed, so a failure leaves no half-made sweep.
fn Run.move_chains(edit self, model: Model<State, Rng>) -> F64? fails ModelError {
  claim if model.gives_weight_to_all(old @points) { model.gives_weight_to_all(@points) }
  claim @only_moved_if_accepted(old self)
  claim if fails { identical(self, old self) }

  var rng = copy @rng, steps = List<Step<State>?>()
  steps.reserve(@points.size)
  for chain, point in @points {
    invariant every step in steps {
      if step?.accepted is some(next) { model.gives_weight_to(next) }
    }

    if @progress.has_rests and takes_rest(edit rng) {
      steps.push(none)
    } else {
      steps.push(model.step(point, @progress.ladder.temperatures[chain], edit rng))
    }
  }

  draw = model.draw(edit rng)
  drawn_log_likelihood = draw?.log_likelihood()

  @rng = rng
  @apply(steps)
  if take draw is some(fresh) { @offer(fresh) }
  drawn_log_likelihood
}

// A chain that rested has no step, and nothing is counted for it.
fn Run.apply(edit self, take steps: List<Step<State>?>) {
  require steps.size == @points.size

  // A chain that rested, or whose move was rejected, stays where it was.
  claim every chain, step in old steps {
    identical(@points[chain], step?.accepted else old @points[chain])
  }

  claim every chain, step in old steps {
    accepted = @progress.tally.accepted_by(chain) - (old @progress.tally).accepted_by(chain)
    accepted == if step?.accepted is none { 0 } else { 1 }
  }

  for chain, tried in take steps {
    invariant every other, its_step in old steps {
      accepted = @progress.tally.accepted_by(other) - (old @progress.tally).accepted_by(other)
      accepted == if other >= chain or its_step?.accepted is none { 0 } else { 1 }
    }

    step = take tried else continue
    @progress.record_move(chain, step.move, step.accepted is not none)
    if take step.accepted is some(point) { @points[chain] = point }
  }
}

// Offers a fresh draw to the hottest chain. Its odds are the prior's, so the prior cancels out.
//
// The model judges moves, but a draw is judged here, since it competes with the state that this
// sweep's move has left in the chain. It has already been weighed, so nothing here can fail.
fn Run.offer(edit self, take draw: Draw<State>) {
  claim @only_moved_if_accepted(old self)

  :weighed(point) = take draw else {
    @progress.record_draw(false)
    return
  }

  hottest = @points.size - 1
  temperature = @progress.ladder.temperatures[hottest]
  log_gain = (point.log_likelihood - @points[hottest].log_likelihood) / temperature
  is_accepted = happens(acceptance_chance(log_gain), edit @rng)
  @progress.record_draw(is_accepted)
  if is_accepted { @points[hottest] = point }
}

fn Run.swap_neighbors(edit self) {
  // A swap neither loses a state nor makes one up.
  claim is_permutation(@points, old @points)
  claim @only_moved_if_accepted(old self)

  for colder in first_to_swap(@progress.sweeps)..@points.size - 1 by 2 {
    is_accepted = happens(swap_chance(@progress.ladder, @points, colder), edit @rng)
    @progress.record_swap(colder, is_accepted)
    if is_accepted { @points.swap(colder, colder + 1) }
  }
}
