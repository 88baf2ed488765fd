// Estimates the evidence by stepping stones: it's the product of one mean for each step, from the
// prior to the hottest chain's target, and from there to each colder one. The method is from Xie,
// Lewis, Fan, Kuo and Chen, "Improving marginal likelihood estimation" (2011).
import bytes { Bytes }

// There's no estimate from fewer sweeps than this.
const fewest_sweeps = 100

// The sweeps are held in consecutive batches, from half this many up to this many. More would give
// a steadier standard error, but they'd be shorter, and it relies on each being long enough to be
// independent of the others.
const most_batches = 32

// The natural log of the likelihood's mean under the prior, and the standard error of that log.
pub data Evidence { log_value: F64, standard_error: F64 }

// A mean of the evidence whose largest number is more than a twentieth of their sum. It's either
// over the fresh draws, or over the states of the chain at this position, where 0 is the coldest.
pub type ThinMean = draws | chain(Size)

// There's an evidence, or the thin means that keep it from being given, or so far neither.
internal data Estimate { evidence: Evidence? = none, thin_means: List<ThinMean> = [] }

// The mean of numbers that are given by their logs. Their sum is held as a multiple of the largest,
// since the numbers themselves may be far outside the range of a float.
data Mean { count: Size = 0, log_largest: F64 = -F64.infinity(), multiple: F64 = 0.0 }

// The mean of one number, or of no numbers.
fn Mean.of(log_value: F64?) -> Mean {
  log_largest = log_value else return Mean {}
  Mean { count: 1, log_largest, multiple: 1.0 }
}

fn Mean.plus(self, other: Mean) -> Mean {
  log_largest = max(@log_largest, other.log_largest)
  multiple = @sum_in(log_largest) + other.sum_in(log_largest)
  Mean { count: @count + other.count, log_largest, multiple }
}

// The sum, as a multiple of the number whose log is given.
fn Mean.sum_in(self, log_unit: F64) -> F64 {
  // If both are minus infinity, their difference is NaN.
  if @log_largest == log_unit { @multiple } else { @multiple * (@log_largest - log_unit).exp() }
}

fn Mean.log_value(self) -> F64 { @log_largest + (@multiple / F64(@count)).ln() }

// Such a mean rests on a few numbers. There may be far larger ones that the run has yet to meet,
// and the standard error can't show that.
fn Mean.is_thin(self) -> Bool { @multiple < 20.0 }

// How much this part of the numbers raises the log of the mean of them all, to first order.
fn Mean.effect_on(self, whole: Mean) -> F64 {
  @sum_in(whole.log_largest) / whole.multiple - F64(@count) / F64(whole.count)
}

// Some consecutive sweeps, and each step's mean over them.
data Batch { sweeps: Size = 0, means: List<Mean> }

fn Batch.new(steps: Size) -> Batch { Batch { means: List.filled(steps, Mean {}) } }

spec fn Batch.count_of(self, step: Int) -> Int { @means.get(step)?.count else 0 }

fn Batch.plus(self, other: Batch) -> Batch {
  claim result.sweeps == @sweeps + other.sweeps and result.means.size == @means.size
  claim every step in 0..@means.size {
    result.count_of(step) == @count_of(step) + other.count_of(step)
  }

  means = List.filled_by(@means.size, step => @means[step].plus(other.means[step]))
  Batch { sweeps: @sweeps + other.sweeps, means }
}

internal type Estimator {
  pub readonly sweeps: Size = 0,
  // These all have the same number of sweeps.
  full: List<Batch> = [],
  filling: Batch,
}
  // Each sweep is in just one batch.
  claim @sweeps == @filling.sweeps + @full.sum(batch => batch.sweeps)

  // Its memory doesn't grow with the run.
  claim @full.size < most_batches
  claim every batch in @full { batch.means.size == @filling.means.size }

pub Estimator is Bytes

internal fn Estimator.new(steps: Size) -> Estimator { Estimator { filling: Batch.new(steps) } }

internal fn Estimator.steps(self) -> Size { @filling.means.size }

// How many numbers are in this step's mean.
internal spec fn Estimator.count_of(self, step: Int) -> Int {
  @filling.count_of(step) + @full.sum(batch => batch.count_of(step))
}

// `log_value` gives the log of the sweep's number for each step, or none to leave it out of that
// step's mean.
internal fn Estimator.record_sweep(edit self, log_value: pure fn(Size) -> F64?) {
  claim @sweeps == old @sweeps + 1 and @steps() == (old self).steps()
  claim every step in 0..@steps() {
    @count_of(step) == (old self).count_of(step) + if log_value(step) is none { 0 } else { 1 }
  }

  @sweeps += 1
  @filling.sweeps += 1
  for step, edit mean in @filling.means { mean = mean.plus(Mean.of(log_value(step))) }
  if @full.first() is some(first) and @filling.sweeps < first.sweeps { return }

  @full.push(replace(edit @filling, Batch.new(@filling.means.size)))
  if @full.size == most_batches { @full = join_pairs(@full, @filling.means.size) }
}

fn join_pairs(batches: [Batch], steps: Size) -> List<Batch> {
  proved require batches.size % 2 == 0 and every batch in batches { batch.means.size == steps }
  claim result.size == batches.size / 2 and every batch in result { batch.means.size == steps }
  claim hold_as_much(result, batches, steps)

  var joined = List<Batch>()
  for pair in 0..batches.size / 2 { joined.push(batches[2 * pair].plus(batches[2 * pair + 1])) }

  joined
}

spec fn hold_as_much(some_batches: [Batch], others: [Batch], steps: Int) -> Bool {
  some_batches.sum(batch => batch.sweeps) == others.sum(batch => batch.sweeps)
    and every step in 0..steps {
      some_batches.sum(batch => batch.count_of(step)) == others.sum(batch => batch.count_of(step))
    }
}

// All of the sweeps, as one batch.
fn Estimator.whole(self) -> Batch {
  var whole = copy @filling
  for batch in @full { whole = whole.plus(batch) }
  whole
}

// Whether the numbers of this step's mean add up to less than twenty times the largest of them.
internal spec fn Estimator.is_thin(self, step: Int) -> Bool {
  @whole().means.get(step) is some(mean) and mean.multiple < 20.0
}

// It's empty until there are enough sweeps, and every step has had a number above zero.
internal fn Estimator.estimate(self) -> Estimate {
  if @sweeps < fewest_sweeps { return Estimate {} }
  whole = @whole()
  if whole.means.any(mean => mean.log_largest == -F64.infinity()) { return Estimate {} }

  // The step to a chain is measured on its hotter neighbor's states, or for the hottest, on draws.
  var thin_means = List<ThinMean>()
  for step, mean in whole.means {
    if not mean.is_thin() { continue }
    thin_means.push(if step == @steps() - 1 { :draws } else { :chain(step + 1) })
  }

  if not thin_means.is_empty() { return Estimate { thin_means } }
  Estimate { evidence: evidence_from(@full + [@filling], whole) }
}

fn evidence_from(batches: [Batch], whole: Batch) -> Evidence {
  Evidence {
    log_value: whole.means.sum(mean => mean.log_value()),
    standard_error: standard_error(batches, whole),
  }
}

// The method of batch means. Long batches allow for successive sweeps being alike. Adding up a
// batch's effects on all the steps, before squaring, allows for the chains being alike.
fn standard_error(batches: [Batch], whole: Batch) -> F64 {
  var squares = 0.0
  for batch in batches {
    var effect = 0.0
    for step, mean in batch.means { effect += mean.effect_on(whole.means[step]) }
    squares += effect * effect
  }

  // For n equal batches, this is the usual (n - 1) / n.
  correction = 1.0 - batches.sum(batch => (F64(batch.sweeps) / F64(whole.sweeps)).powi(2))
  (squares / correction).sqrt()
}
