// What the report counts: moves, swaps, fresh draws and round trips.
import random
import tempering { Ladder, Model, Move, Sampler, Settings }
import ./fixtures/peaks { peaks, peaks_move }

test "a move that's never picked is still listed, with no tries and no rate" {
  var sampler = peaks(moves: [
    Move { ..peaks_move, name: "a", frequency: 4_294_967_295 },
    Move { ..peaks_move, name: "b", frequency: 4_294_967_295 },
    Move { ..peaks_move, name: "c" },
  ])

  sampler.run_until(100_000)
  for chain in sampler.report().chains {
    for name in ["a", "b"] { expect 49_000 <= chain.moves[name].tried <= 51_000 }
    expect chain.moves["c"].tried == 0 and chain.moves["c"].rate() is none
  }
}

fn uniform(x: F64) -> F64 {
  if 0.0 <= x <= 1.0 { 0.0 } else { -F64.infinity() }
}

fn draw_uniform(edit rng: random.Rng) -> F64 { rng.float() }

fn minus_three(_x: F64) -> F64 { -3.0 }

test "draws and rests don't interrupt round trips" {
  (keep_every, samples) = each((1, 105), (5, 21))
  model = Model<F64>.with_prior(uniform, minus_three, [peaks_move], draw: draw_uniform)
  settings = Settings { ladder: Ladder.geometric(4, 8.0), warm_up: 0, keep_every }
  var sampler = Sampler<F64>.new(model, 0.5, random.new(1), settings)
  sampler.advance(105)
  report = sampler.report()
  expect sampler.samples().size == samples and report.round_trips == 50
  expect report.draws.tried == 105 and report.draws.accepted == 105
  expect report.swaps.map(swaps => swaps.tried) == [53, 52, 53]
  expect report.swaps.map(swaps => swaps.accepted) == [53, 52, 53]

  evidence = report.evidence else panic("there should be evidence")
  expect (evidence.log_value + 3.0).abs() < 1e-6 and evidence.standard_error.abs() < 1e-6
}
