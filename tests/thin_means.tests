// Runs whose evidence may rest on just a few of its numbers.
import random
import tempering { Evidence, Ladder, Model, Report, Sampler, Settings }
import /helpers { flat, giving_up }
import ./fixtures/dice { zero }
import ./fixtures/readings { Means, readings }

fn report_on(means: Size, ladder: Ladder, seed: Int) -> Report {
  start = List.filled(means, 0.0)
  var sampler = Sampler<Means>.new(readings(means), start, random.new(seed), Settings { ladder })
  sampler.run_until(100_000)
  sampler.report()
}

test "ten means have no evidence if hardly any draw comes near the hottest chain" {
  set_time_limit(120s)
  report = report_on(10, Ladder.geometric(8, 20.0), each(1..=10))
  expect report.evidence is none and report.thin_means == [:draws]
}

test "ten means have no evidence if two chains are too far apart" {
  set_time_limit(120s)
  report = report_on(10, Ladder.geometric(2, 10_000.0), each(1..=10))
  expect report.evidence is none and report.thin_means == [:chain(1)]
}

// The true values are normal integrals. Seed 1's were recorded before any mean was called thin.
test "ten means have their evidence, given enough chains that are hot enough" {
  set_time_limit(300s)
  seed = each(1..=10)
  report = report_on(10, Ladder.geometric(20, 10_000.0), seed)
  evidence = report.evidence else panic("there should be evidence")
  expect (evidence.log_value + 46.06).abs() < 1.0 and report.thin_means.is_empty()
  if seed == 1 {
    expect evidence
      == Evidence { log_value: -46.30345317125059, standard_error: 0.33772938564455457 }
  }
}

test "one mean has its evidence with fewer" {
  set_time_limit(120s)
  seed = each(1..=10)
  report = report_on(1, Ladder.geometric(8, 20.0), seed)
  evidence = report.evidence else panic("there should be evidence")
  expect (evidence.log_value + 85.76).abs() < 0.1 and report.thin_means.is_empty()
  if seed == 1 {
    expect evidence
      == Evidence { log_value: -85.7476260737641, standard_error: 0.02729214716460245 }
  }
}

fn only_one(face: Int, log_value: F64) -> F64 {
  if face == 1 { log_value } else { zero }
}

fn roll(edit rng: random.Rng) -> Int { rng.between(1, 100) }

test "a number that's exactly a twentieth of the sum doesn't make a mean thin" {
  log_value = each(0.0, -1e6, 1e6)
  model = Model<Int>.with_prior(flat<Int>, only_one(_, log_value), [giving_up()], draw: roll)
  settings = Settings { ladder: Ladder.of([1.0]) }
  var sampler = Sampler<Int>.new(model, 1, random.new(each(1..=10)), settings)
  while sampler.kept() < 5000 {
    sampler.advance(1)
    report = sampler.report()
    if sampler.kept() < 100 or report.draws.accepted == 0 {
      expect report.evidence is none and report.thin_means.is_empty()
    } else if report.draws.accepted < 20 {
      expect report.evidence is none and report.thin_means == [:draws]
    } else {
      expected = log_value + (F64(report.draws.accepted) / F64(report.draws.tried)).ln()
      expect report.evidence is some(evidence) and (evidence.log_value - expected).abs() < 1e-6
      expect report.thin_means.is_empty()
    }
  }

  expect sampler.report().draws.accepted > 20
}
