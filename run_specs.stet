// The terms in which claims compare a run with an earlier one. No user's call reaches them.
part of runs

spec fn Run.only_moved_if_accepted(self, before: Run<State, Rng>) -> Bool {
  @points.size == before.points.size and every chain in 0..@points.size {
    accepted = @progress.tally.accepted_by(chain) - before.progress.tally.accepted_by(chain)
    accepted > 0 or (accepted == 0 and identical(@points[chain], before.points[chain]))
  }
}

internal spec fn Run.differs_only_in_warm_up(self, before: Run<State, Rng>) -> Bool {
  @progress.differs_only_in_warm_up(before.progress)
    and identical(self, Run { ..before, progress: @progress })
}

// The run one sweep later, or none if that sweep fails. It's for claims, which can't call `sweep`.
internal fn Run.next<State: Owned + Copy, Rng: Generator>(
  self,
  model: Model<State, Rng>,
) -> Run<State, Rng>? {
  var run = copy self
  run.sweep(model) catch _ { return none }
  run
}

// What this run will be when it has made `sweeps` sweeps in all, or none if one of them fails.
internal spec fn Run.at_sweep<State: Owned + Copy, Rng: Generator>(
  self,
  model: Model<State, Rng>,
  sweeps: Int,
) -> Run<State, Rng>? {
  claim if result is some(later) {
    later.progress.sweeps == max(sweeps, @progress.sweeps)
      and later.progress.warm_up == @progress.warm_up
      and later.progress.keep_every == @progress.keep_every
  }

  if sweeps <= @progress.sweeps { return self }
  before = try @at_sweep(model, sweeps - 1)
  before.next(model)
}

// The samples that this run should hold when it has made `sweeps` sweeps in all: those that it has
// now, and then the coldest chain's state after each sweep that gives one.
internal spec fn Run.samples_due<State: Owned + Copy, Rng: Generator>(
  self,
  model: Model<State, Rng>,
  sweeps: Int,
) -> [State] {
  claim if @at_sweep(model, sweeps) is some(later) { identical(later.samples, result) }

  if sweeps <= @progress.sweeps { return @samples }
  earlier = @samples_due(model, sweeps - 1)
  if @progress.gives_sample(sweeps) and @at_sweep(model, sweeps) is some(later) {
    earlier + [later.points[0].state]
  } else {
    earlier
  }
}
