// README.md's example of comparing two models.
import random
import tempering { Evidence, Ladder, Model, Move, Proposal, Sampler, Settings }

// A coin showed 70 heads in 100 tosses. The state is its chance of heads.
fn log_likelihood(heads: F64) -> F64 { 70.0 * heads.ln() + 30.0 * (1.0 - heads).ln() }

// Each model says that the chance is anywhere within `spread` of a half.
fn log_prior(heads: F64, spread: F64) -> F64 {
  if (heads - 0.5).abs() <= spread { 0.0 } else { -F64.infinity() }
}

fn draw(edit rng: random.Rng, spread: F64) -> F64 { 0.5 + spread * (2.0 * rng.float() - 1.0) }

fn nudge(heads: F64, edit rng: random.Rng) -> Proposal<F64>? {
  Proposal { state: heads + 0.05 * rng.normal() }
}

fn coin(spread: F64) -> Sampler<F64> {
  move = Move<F64> { name: "nudge", propose: nudge }
  model = Model<F64>.with_prior(log_prior(_, spread), log_likelihood, [move], draw: draw(_, spread))
  settings = Settings { ladder: Ladder.geometric(4, 20.0) }
  Sampler<F64>.new(model, 0.5, random.new(7), settings)
}

fn evidence_for(spread: F64) -> Evidence {
  var sampler = coin(spread)
  sampler.run_until(100_000)
  report = sampler.report()
  report.evidence else panic("there's no evidence, and the thin means are {report.thin_means}")
}

// The true values come from integrating the likelihood.
test "both models' evidence is what README.md shows, and is within its error of the truth" {
  set_time_limit(120s)
  (spread, shown, truth) =
    each((0.05, "-67.691 ± 0.005", -67.69137), (0.5, "-63.255 ± 0.007", -63.25722))
  evidence = evidence_for(spread)
  expect "{evidence.log_value.to_fixed(3)} ± {evidence.standard_error.to_fixed(3)}" == shown
  expect (evidence.log_value - truth).abs() < evidence.standard_error
}

test "the evidence is reckoned from the end of a lengthened warm-up" {
  var sampler = coin(0.5)
  sampler.advance(1000)
  sampler.lengthen_warm_up(3000)
  sampler.advance(2099)
  expect sampler.report().evidence is none
  sampler.advance(1)
  report = sampler.report()
  expect report.evidence is not none and sampler.kept() == 100 and report.draws.tried == 100
}
