import random

const zero = -F64.infinity()

// `log_number` is given the sweep and the mean's position.
fn after(sweeps: Int, mean_count: Size, log_number: pure fn(Int, Int) -> F64?) -> Estimator {
  var estimator = Estimator.new(mean_count)
  for sweep in 0..sweeps {
    estimator.record_numbers(position => log_number(sweep, position))
  }

  estimator
}

// The value and its error, even if a mean is thin.
fn Estimator.evidence(self) -> Evidence {
  evidence = evidence_from(@full + [@filling], @whole())
  estimate = @estimate()
  if estimate is not :thin(_) { expect estimate == :ready(evidence) }
  evidence
}

test "the estimate is the sum of the logs of the means, at any scale" (seed: Int, more: u8) {
  var rng = random.new(seed)
  sweeps = 100 + 3 * Int(more)
  columns = List.filled_by(3, _ => List.filled_by(sweeps, _ => F64(rng.below(5).pow(9))))
  plain = columns.sum(column => (column.sum() / F64(sweeps)).ln())
  unscaled = after(sweeps, 3, (sweep, position) => columns[position][sweep].ln()).evidence()
  expect unscaled.log_value.is_near(plain, 1e-12)

  offset = each(-1e6, 1e6)
  scaled = after(sweeps, 3, (sweep, position) => columns[position][sweep].ln() + offset).evidence()
  expect (scaled.log_value - plain - 3.0 * offset).abs() < 1e-8
  expect (scaled.standard_error - unscaled.standard_error).abs() < 1e-8
}

test "one number that dwarfs the rest is all of the sum, and leaves a large error" {
  at = each(0, 500, 999)
  evidence = after(1000, 1, (sweep, _) => if sweep == at { 1e6 } else { -1e6 }).evidence()
  expect (evidence.log_value - 1e6 + 1000.0.ln()).abs() < 1e-8
  expect 0.9 < evidence.standard_error < 1.1
}

test "a zero lowers a mean, and a number that's left out doesn't" {
  with_zeros = after(100, 1, (sweep, _) => if sweep < 75 { zero } else { 8.0.ln() }).evidence()
  expect (with_zeros.log_value - 2.0.ln()).abs() < 1e-12

  with_gaps = after(100, 1, (sweep, _) => if sweep < 75 { none } else { 8.0.ln() }).evidence()
  expect (with_gaps.log_value - 8.0.ln()).abs() < 1e-12 and with_gaps.standard_error == 0.0
}

test "an estimate takes 100 sweeps, and a number above zero for every mean" {
  expect after(each(0, 1, 99), 2, (_, _) => 0.0).estimate() == :too_early
  expect after(100, 2, (_, _) => 0.0).estimate()
    == :ready(Evidence { log_value: 0.0, standard_error: 0.0 })

  nothing = each<F64?>(none, zero)
  var estimator = after(500, 2, (_, position) => if position == 0 { 0.0 } else { nothing })
  expect estimator.estimate() == :too_early
  for _ in 0..19 {
    estimator.record_numbers(_ => -1e6)
    expect estimator.estimate() == :thin([:draws])
  }

  estimator.record_numbers(_ => -1e6)
  expect estimator.estimate() is :ready(_)
}

test "a thin chain isn't named until a draw has had weight" {
  var estimator = after(500, 2, (sweep, position) => if position == 0 { F64(sweep) } else { zero })
  expect estimator.estimate() == :too_early
  estimator.record_numbers(_ => 0.0)
  expect estimator.estimate() == :thin([:chain(1), :draws])
}

// Beside 190 ones, 10 is a twentieth of the sum.
test "every thin mean is named, and no other, wherever its largest number comes" {
  are_thin = [each(false, true), each(false, true), each(false, true)]
  at = each(0, 100, 190)
  offset = each(-1e6, 0.0, 1e6)
  estimator = after(191, 3, (sweep, position) => {
    largest = if are_thin[position] { 10.001 } else { 9.999 }
    offset + if sweep == at { largest.ln() } else { 0.0 }
  })

  names: List<Source> = [:chain(1), :chain(2), :draws]
  thin_means = [0, 1, 2].filter(position => are_thin[position]).map(position => names[position])
  if thin_means.is_empty() {
    expect estimator.estimate() is :ready(_)
  } else {
    expect estimator.estimate() == :thin(thin_means)
  }
}

// Numbers that are uniform from 0 to 1 have a variance of a third of their mean squared.
test "the error allows for sweeps that repeat, and for means that move together" {
  set_time_limit(120s)
  (repeats, mean_count) = each((1, 1), (10, 1), (1, 4), (10, 4))
  sweeps = each(4096, 7000)
  var rng = random.new(1), squares = 0.0
  for _ in 0..100 {
    logs = List.filled_by(sweeps.ceil_div(repeats), _ => rng.float().ln())
    evidence = after(sweeps, mean_count, (sweep, _) => logs[sweep / repeats]).evidence()
    squares += evidence.standard_error.powi(2)
  }

  true_error = F64(mean_count) * (F64(repeats) / F64(3 * sweeps)).sqrt()
  expect 0.94 < (squares / 100.0).sqrt() / true_error < 1.06
}

test "the batches stay few and even, and hold every sweep" {
  var estimator = Estimator.new(2)
  for sweeps in 1..=5000 {
    estimator.record_numbers(_ => 0.0)
    full = estimator.full
    expect min(sweeps, 16) <= full.size < 32 and full.all(batch => batch == full[0])
    expect (full + [estimator.filling]).sum(batch => batch.means[1].multiple) == F64(sweeps)
  }
}
