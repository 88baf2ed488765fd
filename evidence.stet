// Estimates the evidence by stepping stones. It's the product of one mean that leads from the prior
// to the hottest chain's target, and one that leads from each chain's to the next colder one's. The
// method is from Xie, Lewis, Fan, Kuo and Chen, "Improving marginal likelihood estimation" (2011).
import bytes { Bytes }
import ./ladders { Ladder }
import ./models { Point }

// There's no estimate from fewer sweeps than this.
const fewest_sweeps = 100

// The sweeps are held in consecutive batches, from half this many up to this many. More would give
// a steadier standard error, but they'd be shorter, and it relies on each being long enough to be
// independent of the others.
const most_batches = 32

// A mean is thin if its numbers add up to less than this multiple of the largest. It then rests on
// a few of them. There may be far larger ones that the run has yet to meet, and the standard error
// can't show that.
const least_multiple = 20.0

// The natural log of the likelihood's mean under the prior, and the standard error of that log.
pub data Evidence { log_value: F64, standard_error: F64 }

// It's too early until there are enough sweeps, and every mean has had a number above zero.
internal type Estimate = too_early | thin(List<Source>) | ready(Evidence)

// What one of the evidence's means is over: the fresh draws, or the states of the chain at this
// position, where 0 is the coldest.
pub type Source = draws | chain(Size)

// The means are held in this order: each chain's but the coldest's, and then the draws'.
// Checkpoints hold them so too, and would be misread in any other order.
fn source_at(position: Size, mean_count: Size) -> Source {
  if position == mean_count - 1 { :draws } else { :chain(position + 1) }
}

// The log of the number that a sweep adds to this mean. For a chain, that's how much more its
// colder neighbor weighs its state than it does. For a draw, it's how much more the hottest chain
// weighs it than the prior does, or none if its prior is zero.
fn Source.log_number<State: Owned>(
  self,
  ladder: Ladder,
  points: [Point<State>],
  drawn_log_likelihood: F64?,
) -> F64? {
  match self {
    :chain(chain) => ladder.gap_above(chain - 1) * points[chain].log_likelihood
    :draws => (try drawn_log_likelihood) / ladder.temperatures[points.size - 1]
  }
}

// The mean of numbers that are given by their logs. Their sum is held as a multiple of the largest,
// since the numbers themselves may be far outside the range of a float.
data Mean { count: Size = 0, log_largest: F64 = -F64.infinity(), multiple: F64 = 0.0 }

// The mean of one number, or of no numbers.
fn Mean.of(log_value: F64?) -> Mean {
  log_largest = log_value else return Mean {}
  Mean { count: 1, log_largest, multiple: 1.0 }
}

fn Mean.plus(self, other: Mean) -> Mean {
  log_largest = max(@log_largest, other.log_largest)
  multiple = @sum_in(log_largest) + other.sum_in(log_largest)
  Mean { count: @count + other.count, log_largest, multiple }
}

// The sum, as a multiple of the number whose log is given.
fn Mean.sum_in(self, log_unit: F64) -> F64 {
  // If both are minus infinity, their difference is NaN.
  if @log_largest == log_unit { @multiple } else { @multiple * (@log_largest - log_unit).exp() }
}

fn Mean.log_value(self) -> F64 { @log_largest + (@multiple / F64(@count)).ln() }

fn Mean.is_thin(self) -> Bool { @multiple < least_multiple }

// How much this part of the numbers raises the log of the mean of them all, to first order.
fn Mean.effect_on(self, whole: Mean) -> F64 {
  @sum_in(whole.log_largest) / whole.multiple - F64(@count) / F64(whole.count)
}

// Some consecutive sweeps, and each of the means over just those.
data Batch { sweeps: Size = 0, means: List<Mean> }

fn Batch.new(mean_count: Size) -> Batch { Batch { means: List.filled(mean_count, Mean {}) } }

spec fn Batch.count_of(self, position: Int) -> Int { @means.get(position)?.count else 0 }

fn Batch.plus(self, other: Batch) -> Batch {
  claim result.sweeps == @sweeps + other.sweeps and result.means.size == @means.size
  claim every position in 0..@means.size {
    result.count_of(position) == @count_of(position) + other.count_of(position)
  }

  means = List.filled_by(@means.size, position => @means[position].plus(other.means[position]))
  Batch { sweeps: @sweeps + other.sweeps, means }
}

internal type Estimator {
  pub readonly sweeps: Size = 0,
  // These all have the same number of sweeps.
  full: List<Batch> = [],
  filling: Batch,
}
  // Each sweep is in just one batch.
  claim @sweeps == @filling.sweeps + @full.sum(batch => batch.sweeps)

  // Its memory doesn't grow with the run.
  claim @full.size < most_batches
  claim every batch in @full { batch.means.size == @filling.means.size }

pub Estimator is Bytes

internal fn Estimator.new(mean_count: Size) -> Estimator {
  Estimator { filling: Batch.new(mean_count) }
}

internal fn Estimator.mean_count(self) -> Size { @filling.means.size }

// How many numbers are in the mean at this position.
internal spec fn Estimator.count_of(self, position: Int) -> Int {
  @filling.count_of(position) + @full.sum(batch => batch.count_of(position))
}

// Whether every mean has one more number than it had before, but for the draws' if there was no
// draw to count.
internal spec fn Estimator.has_one_more_each(self, before: Estimator, counts_draw: Bool) -> Bool {
  every position in 0..@mean_count() {
    is_left_out = position == @mean_count() - 1 and not counts_draw
    @count_of(position) == before.count_of(position) + if is_left_out { 0 } else { 1 }
  }
}

// Records a sweep that left the chains at these points. A draw of zero prior has no likelihood.
internal fn Estimator.record_sweep<State: Owned>(
  edit self,
  ladder: Ladder,
  points: [Point<State>],
  drawn_log_likelihood: F64?,
) {
  @record_numbers(position => {
    source_at(position, points.size).log_number(ladder, points, drawn_log_likelihood)
  })
}

// `log_number` gives the log of one sweep's number for the mean at each position, or none to leave
// it out of that mean.
fn Estimator.record_numbers(edit self, log_number: pure fn(Size) -> F64?) {
  claim @sweeps == old @sweeps + 1 and @mean_count() == (old self).mean_count()
  claim every position in 0..@mean_count() {
    @count_of(position)
      == (old self).count_of(position) + if log_number(position) is none { 0 } else { 1 }
  }

  @sweeps += 1
  @filling.sweeps += 1
  for position, edit mean in @filling.means { mean = mean.plus(Mean.of(log_number(position))) }
  if @full.first() is some(first) and @filling.sweeps < first.sweeps { return }

  @full.push(replace(edit @filling, Batch.new(@filling.means.size)))
  if @full.size == most_batches { @full = join_pairs(@full, @filling.means.size) }
}

fn join_pairs(batches: [Batch], mean_count: Size) -> List<Batch> {
  proved require batches.size % 2 == 0 and every batch in batches { batch.means.size == mean_count }
  claim result.size == batches.size / 2 and every batch in result { batch.means.size == mean_count }
  claim hold_as_much(result, batches, mean_count)

  var joined = List<Batch>()
  for pair in 0..batches.size / 2 { joined.push(batches[2 * pair].plus(batches[2 * pair + 1])) }

  joined
}

spec fn hold_as_much(some_batches: [Batch], others: [Batch], mean_count: Int) -> Bool {
  some_batches.sum(batch => batch.sweeps) == others.sum(batch => batch.sweeps)
    and every position in 0..mean_count {
      some_batches.sum(batch => batch.count_of(position))
        == others.sum(batch => batch.count_of(position))
    }
}

// All of the sweeps, as one batch.
fn Estimator.whole(self) -> Batch {
  var whole = copy @filling
  for batch in @full { whole = whole.plus(batch) }
  whole
}

// Whether the numbers of the mean at this position add up to less than twenty times the largest.
internal spec fn Estimator.is_thin(self, position: Int) -> Bool {
  @whole().means.get(position) is some(mean) and mean.multiple < 20.0
}

internal fn Estimator.estimate(self) -> Estimate {
  if @sweeps < fewest_sweeps { return :too_early }
  whole = @whole()
  if whole.means.any(mean => mean.log_largest == -F64.infinity()) { return :too_early }

  var thin_means = List<Source>()
  for position, mean in whole.means {
    if mean.is_thin() { thin_means.push(source_at(position, @mean_count())) }
  }

  if not thin_means.is_empty() { return :thin(thin_means) }
  :ready(evidence_from(@full + [@filling], whole))
}

fn evidence_from(batches: [Batch], whole: Batch) -> Evidence {
  Evidence {
    log_value: whole.means.sum(mean => mean.log_value()),
    standard_error: standard_error(batches, whole),
  }
}

// The method of batch means. Long batches allow for successive sweeps being alike. Adding up a
// batch's effects on all the means, before squaring, allows for the chains being alike.
fn standard_error(batches: [Batch], whole: Batch) -> F64 {
  var squares = 0.0
  for batch in batches {
    var effect = 0.0
    for position, mean in batch.means { effect += mean.effect_on(whole.means[position]) }
    squares += effect * effect
  }

  // For n equal batches, this is the usual (n - 1) / n.
  correction = 1.0 - batches.sum(batch => (F64(batch.sweeps) / F64(whole.sweeps)).powi(2))
  (squares / correction).sqrt()
}
