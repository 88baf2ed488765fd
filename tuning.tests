fn round_ends(warm_up: Size) -> List<Int> {
  List.filled_by(warm_up + 50, i => i).filter(sweeps => is_adjustment_due(sweeps, warm_up))
}

test "rounds double, and end three quarters of the way through warm-up" {
  expect round_ends(2000) == [23, 46, 93, 187, 375, 750, 1500]
  expect round_ends(21) == [16]
  expect round_ends(each(0, 1, 16, 20)).is_empty()
}

test "a ladder with equal rates stays as it is" {
  ladder = Ladder.of([1.0, 1.5, 7.0, 8.0, 100.0])
  tuned = rebalance(ladder, [each(0.0, 0.3, 1.0); 4])
  expect every i, before in ladder.temperatures { (tuned.temperatures[i] - before).abs() < 1e-9 }
}

test "temperatures move toward the pair that rejects most" {
  ladder = Ladder.geometric(3, 100.0)
  expect rebalance(ladder, [0.9, 0.1]).temperatures[1] < 5.0
  expect rebalance(ladder, [0.1, 0.9]).temperatures[1] > 20.0
}

test "with one chain or two, there's nothing to move" {
  expect rebalance(Ladder.of([1.0]), []).temperatures == [1.0]
  expect rebalance(Ladder.of([1.0, 9.0]), [0.5]).temperatures == [1.0, 9.0]
}

// A pair rejects by how far apart it is on this scale.
fn rates_on(ladder: Ladder, scale: fn(F64) -> F64) -> List<F64> {
  List.filled_by(ladder.temperatures.size - 1, i => {
    (scale(ladder.temperatures[i + 1]) - scale(ladder.temperatures[i])).abs().erf()
  })
}

fn spread_after_seven_rounds(start: Ladder, scale: fn(F64) -> F64) -> F64 {
  var ladder = copy start
  for _ in 0..7 { ladder = rebalance(ladder, rates_on(ladder, scale)) }
  rates = rates_on(ladder, scale).sorted_by(rate => rate)
  rates[rates.size - 1] - rates[0]
}

test "the rates even out when the hottest temperature is far more than was needed" {
  ladder = Ladder.geometric(each(4, 8, 16), each(100.0, 1e6))
  expect spread_after_seven_rounds(ladder, temperature => 3.0 / temperature) < 0.03
}

test "the rates even out around a sharp change of phase" {
  ladder = Ladder.geometric(each(8, 16), 100.0)
  expect spread_after_seven_rounds(ladder, temperature => (4.0 * (temperature - 3.0)).atan()) < 0.03
}

test "a pair that always rejects can't draw two temperatures into one" {
  var ladder = Ladder.geometric(8, 100.0)
  for _ in 0..100 {
    ladder = rebalance(ladder, [1.0, 0.0, 0.0, 0.0, 0.0, 0.0, 0.0])
  }

  expect ladder.temperatures[0] == 1.0 and ladder.temperatures[7] == 100.0
  expect 1.0 < ladder.temperatures[1] < 1.0 + 1e-12
}
