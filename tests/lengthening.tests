// Lengthening the warm-up of a run that has begun.
import tempering { Sampler, WarmUpError }
import ./fixtures/coins { coin }
import ./fixtures/peaks { later_adjustments, peaks, resumed_peaks }

fn advance_to(edit sampler: Sampler<F64>, sweeps: Int) {
  sampler.advance(sweeps - sampler.sweeps())
}

fn expect_same_at(total: Size, take one: Sampler<F64>, take other: Sampler<F64>) {
  one.run_until(total)
  other.run_until(total)
  expect one.samples() == other.samples()
  expect one.ladder() == other.ladder() and one.report() == other.report()
}

test "a run that's lengthened before any tuning is the one that started with that length" {
  (warm_up, sweeps) = each((500, 0), (20, 10))
  var sampler = peaks(warm_up)
  sampler.advance(sweeps)
  expect sampler.warm_up() == warm_up
  sampler.lengthen_warm_up(2000)
  expect sampler.warm_up() == 2000 and sampler.sweeps() == sweeps

  sampler.run_until(100_000)
  expect sampler.samples().count(x => x < 0.0) == 49_894 and sampler.report().round_trips == 16_329
  expect_same_at(100_000, sampler, peaks(2000))
}

test "a warm-up can be lengthened twice, and neither call changes the report" {
  var sampler = peaks(2000)
  for (sweeps, warm_up) in [(1000, 4000), (3900, 8000)] {
    advance_to(edit sampler, sweeps)
    before = sampler.report()
    sampler.lengthen_warm_up(warm_up)
    expect sampler.report() == before
  }

  expect_same_at(10_000, sampler, peaks(8000))
}

// The call comes after the first length's last round of tuning.
fn lengthened_late() -> Sampler<F64> {
  var sampler = peaks(2000, keep_every: 3)
  sampler.advance(1600)
  sampler.lengthen_warm_up(5000)
  sampler
}

test "tuning, the counts and the samples follow the new length" {
  var sampler = lengthened_late(), tuned_in = List<Int>()
  for sweep in 1601..=8000 {
    before = sampler.ladder()
    sampler.advance(1)
    if sampler.ladder() != before { tuned_in.push(sweep) }
    expect sampler.is_warming_up() == (sweep < 5000)
    expect sampler.samples().is_empty() == (sweep < 5003)
    if sweep == 5000 {
      report = sampler.report()
      counts = report.chains.map(chain => chain.moves["nudge"]) + report.swaps + [report.draws]
      expect counts.all(count => count.tried == 0) and report.round_trips == 0
    }
  }

  expect tuned_in == [3750]
}

test "the evidence is reckoned from the end of a lengthened warm-up" {
  var sampler = coin(0.5)
  sampler.advance(1000)
  sampler.lengthen_warm_up(3000)
  sampler.advance(2099)
  expect sampler.report().evidence is none
  sampler.advance(1)
  report = sampler.report()
  expect report.evidence is not none and sampler.kept() == 100 and report.draws.tried == 100
}

test "a slightly longer warm-up doesn't spoil a good ladder" {
  set_time_limit(120s)
  var sampler = peaks(2000, seed: each(1..=40))
  sampler.advance(1500)
  sampler.lengthen_warm_up(2001)
  sampler.run_until(100_000)
  report = sampler.report()
  for swaps in report.swaps { expect swaps.rate() is some(rate) and rate > 0.7 }
  expect report.round_trips > 16_000
}

test "an adjustment is skipped just if it would use fewer than a third of the run's sweeps" {
  (sweeps, warm_up, expected) = each<(Int, Int, List<Int>)>(
    (1500, 2001, []),
    (1500, 2998, []),
    (1500, 2999, [2250]),
    (1500, 3000, [2250]),
    (1499, 2001, [1501]),
  )

  var sampler = peaks(2000)
  sampler.advance(sweeps)
  sampler.lengthen_warm_up(warm_up)
  expect later_adjustments(edit sampler) == expected
}

test "however a warm-up is lengthened, each ladder lasts a third of the run so far" (
  first: u8,
  requests: List<(u8, u8)>,
) {
  var sampler = peaks(first), changed_in = 0
  for (wait, more) in requests {
    // This stops short of the end of warm-up, so that it can still be lengthened.
    for _ in 0..min(Int(wait), sampler.warm_up() - 1 - sampler.sweeps()) {
      before = sampler.ladder()
      sampler.advance(1)
      if sampler.ladder() == before { continue }
      expect 2 * sampler.sweeps() >= 3 * changed_in
      changed_in = sampler.sweeps()
    }

    if sampler.is_warming_up() { sampler.lengthen_warm_up(sampler.warm_up() + more) }
  }
}

test "a run that's never lengthened skips no adjustment" {
  warm_up = each(0..=300)
  var sampler = peaks(warm_up)
  schedule = List.filled_by(8, halvings => (3 * warm_up).ceil_div(4) >> halvings)
  expect later_adjustments(edit sampler) == schedule.filter(sweep => sweep >= 16).reversed()
}

test "a shorter warm-up is refused, the same one succeeds, and neither changes anything" {
  var sampler = peaks(2000)
  sampler.advance(each(500, 2000, 2500))
  saved = sampler.checkpoint()
  for shorter in [1999, 500, 0] {
    expect sampler.lengthen_warm_up(shorter) fails :shorter
    expect sampler.checkpoint() == saved
  }

  sampler.lengthen_warm_up(2000)
  expect sampler.checkpoint() == saved
}

test "a warm-up that has ended can't be lengthened, whether or not the run holds samples" {
  (warm_up, sweeps) = each((0, 0), (100, 100), (100, 102), (100, 103), (100, 500))
  var sampler = peaks(warm_up, keep_every: 3)
  sampler.advance(sweeps)
  if each(false, true) { _ = sampler.take_samples() }
  saved = sampler.checkpoint()
  expect sampler.lengthen_warm_up(each(warm_up + 1, 2000)) fails :already_ended
  expect sampler.checkpoint() == saved
}

test "a warm-up with one sweep left can be lengthened by any amount" {
  var sampler = peaks(100)
  sampler.advance(99)
  sampler.lengthen_warm_up(each(101, 1 << 56))
  sampler.advance(1)
  expect sampler.is_warming_up() and sampler.report().chains[0].moves["nudge"].tried == 100
}

test "a refusal says why" {
  expect "{WarmUpError.shorter}".contains("shorter")
  expect "{WarmUpError.already_ended}".contains("already ended")
}

test "it's the same run if it's resumed just before the call" {
  var stopped = peaks(2000, keep_every: 3)
  stopped.advance(1600)
  var sampler = resumed_peaks(stopped)
  sampler.lengthen_warm_up(5000)
  expect_same_at(1000, sampler, lengthened_late())
}

test "it's the same run if it's resumed after the call" {
  var stopped = lengthened_late()
  advance_to(edit stopped, each(1600, 1875, 3000))
  sampler = resumed_peaks(stopped)
  expect sampler.warm_up() == 5000
  expect_same_at(1000, sampler, lengthened_late())
}
