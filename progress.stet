// How far a run has got, and what it has measured on the way. This is the part of a run that holds
// none of the user's types.
import bytes { Bytes }
import ./evidence { Estimator }
import ./ladders { Ladder }
import ./models { Point }
import ./rests { needs_rests }
import ./settings { Interval, Settings }
import ./swaps { swap_chance }
import ./tallies { Tally }
import ./tuning { Round, is_adjustment_due, rebalance }

internal type Progress {
  pub readonly warm_up: Size,
  pub readonly keep_every: Interval,
  // This is saved, and not worked out from keep_every, since a run that an earlier version began
  // without rests has to go on without them.
  pub readonly has_rests: Bool = false,
  // This is only false in a run that an earlier version began, which has to go on as it would have.
  pub readonly can_skip_adjustments: Bool = false,
  pub readonly ladder: Ladder,
  pub readonly sweeps: Size = 0,
  pub readonly tally: Tally,
  pub readonly round: Round,
  // This is none for a model without fresh draws.
  pub readonly estimator: Estimator? = none,
}
  claim @tally.moves.size == @ladder.temperatures.size
  claim @round.rejections.size == @ladder.temperatures.size - 1

  // The evidence counts each sweep after warm-up once, and no other.
  claim if @estimator is some(estimator) {
    estimator.sweeps == max(@sweeps - @warm_up, 0)
      and estimator.mean_count() == @ladder.temperatures.size
  }

// A field is saved under its name, and checkpoints already have this one under an earlier name.
pub Progress is Bytes { can_skip_adjustments as "extends_short_rounds" }

internal fn Progress.new(settings: Settings, moves: Size, has_draws: Bool) -> Progress {
  chains = settings.ladder.temperatures.size
  Progress {
    warm_up: settings.warm_up,
    keep_every: settings.keep_every,
    has_rests: needs_rests(settings.keep_every),
    can_skip_adjustments: true,
    ladder: settings.ladder,
    tally: Tally.new(chains, moves),
    round: Round.new(chains - 1),
    estimator: if has_draws { Estimator.new(chains) } else { none },
  }
}

// Counts a sweep that left the chains at these points. It goes toward tuning during warm-up, and
// toward any evidence after that.
internal fn Progress.end_sweep<State: Owned>(
  edit self,
  points: [Point<State>],
  drawn_log_likelihood: F64?,
  moves: Size,
) {
  proved require points.size == @ladder.temperatures.size
  claim if @sweeps != @warm_up { identical(@tally, old @tally) }
  claim @ladder.temperatures.last() == (old @ladder).temperatures.last()
  claim if not identical(@ladder, old @ladder) { @can_have_just_tuned() }

  // A sweep after warm-up adds one number to each of the evidence's means, but for a draw of zero
  // prior. A sweep of warm-up adds none.
  claim (@estimator is none) == (old @estimator is none)
  claim if @estimator is some(now) and old @estimator is some(before) {
    if @sweeps <= @warm_up {
      identical(now, before)
    } else {
      now.has_one_more_each(before, drawn_log_likelihood is not none)
    }
  }

  @sweeps += 1
  if @sweeps <= @warm_up {
    @tune(points)
    if @sweeps == @warm_up { @clear_counts(moves) }
  } else if edit @estimator is some(estimator) {
    estimator.record_sweep(@ladder, points, drawn_log_likelihood)
  }
}

// Measures a sweep of warm-up, and makes any adjustment of the temperatures that follows it. The
// last quarter is measured too, since a lengthened warm-up will tune on it.
fn Progress.tune<State: Owned>(edit self, points: [Point<State>]) {
  @round.record_sweep(colder => swap_chance(@ladder, points, colder))
  if is_adjustment_due(@sweeps, @warm_up) and not @skips_adjustment() {
    @ladder = rebalance(@ladder, @round.rejection_rates())
    @round = Round.new(@round.rejections.size)
  }
}

// If an adjustment is skipped, its round goes on until the next one.
fn Progress.skips_adjustment(self) -> Bool { @can_skip_adjustments and @round.is_short(@sweeps) }

fn Progress.clear_counts(edit self, moves: Size) { @tally = Tally.new(@tally.moves.size, moves) }

internal fn Progress.record_move(edit self, chain: Size, move: Size, is_accepted: Bool) {
  @tally.record_move(chain, move, is_accepted)
}

internal fn Progress.record_draw(edit self, is_accepted: Bool) { @tally.record_draw(is_accepted) }

internal fn Progress.record_swap(edit self, colder: Size, is_accepted: Bool) {
  @tally.record_swap(colder, is_accepted)
}

internal fn Progress.is_warming_up(self) -> Bool { @sweeps < @warm_up }

// How many samples have been kept in all, including those that were taken.
internal fn Progress.kept(self) -> Int {
  if @is_warming_up() { 0 } else { (@sweeps - @warm_up) / @keep_every }
}

pub type WarmUpError = shorter | already_ended

WarmUpError is Shown {
  fn text(self) -> Text {
    match self {
      :shorter => "the new warm-up is shorter than the one that the run has"
      :already_ended => "warm-up has already ended, so the run's temperatures are final"
    }
  }
}

// Only the length has to change, since each sweep works out the schedule of tuning from it, and the
// round goes on measuring to the end of warm-up.
internal fn Progress.lengthen_warm_up(edit self, total: Size) fails WarmUpError {
  if total < @warm_up { fail :shorter }
  if total > @warm_up and not @is_warming_up() { fail :already_ended }
  @warm_up = total
}

internal spec fn Progress.differs_only_in_warm_up(self, before: Progress) -> Bool {
  identical(self, Progress { ..before, warm_up: @warm_up })
}

internal spec fn Progress.since_warm_up(self) -> Int { @sweeps - @warm_up }

// Whether this sweep, counting from 1, is one that gives a sample.
internal spec fn Progress.gives_sample(self, sweep: Int) -> Bool {
  sweep > @warm_up and (sweep - @warm_up) % @keep_every == 0
}

// New temperatures have a quarter of warm-up to settle, and inherit no rates from the old ones.
internal spec fn Progress.can_have_just_tuned(self) -> Bool {
  @warm_up - @sweeps >= @warm_up / 4 and @round.is_empty()
}

internal spec fn Progress.is_start_of(self, settings: Settings) -> Bool {
  @sweeps == 0
    and identical(@ladder, settings.ladder)
    and @warm_up == settings.warm_up
    and @keep_every == settings.keep_every
    and @has_rests == (settings.keep_every > 1)
    and @can_skip_adjustments
}
