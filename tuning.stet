// Moves the temperatures until every pair of neighbors rejects the same share of its swaps, which
// gives the most round trips. The method is from Syed, Bouchard-Côté, Deligiannidis and Doucet,
// "Non-reversible parallel tempering" (2022).
import bytes { Bytes }
import ./ladders { BadLadder, Ladder }

// Fewer sweeps than this say too little about the rejection rates.
const shortest_round = 16

// The sweeps since the temperatures were last adjusted, and for each pair of neighbors, the sum of
// its chances of rejecting a swap. That's less noisy than a count of the rejections.
internal type Round { pub readonly sweeps: Size = 0, pub readonly rejections: List<F64> }

pub Round is Bytes

internal fn Round.new(pairs: Size) -> Round { Round { rejections: List.filled(pairs, 0.0) } }

internal spec fn Round.is_empty(self) -> Bool {
  @sweeps == 0 and every sum in @rejections { sum == 0.0 }
}

internal fn Round.record_sweep(edit self, swap_chance: fn(Size) -> F64) {
  @sweeps += 1
  for colder in 0..@rejections.size { @rejections[colder] += 1.0 - swap_chance(colder) }
}

internal fn Round.rejection_rates(self) -> List<F64> { @rejections.map(sum => sum / F64(@sweeps)) }

// Whether the round has fewer than a third of the run's sweeps, and so could spoil a ladder that
// was tuned on more. Only a lengthened warm-up can have such a round come due.
internal fn Round.is_short(self, run_sweeps: Size) -> Bool { 3 * @sweeps < run_sweeps }

// Whether an adjustment is due after this sweep. Rounds double in length, so early ones correct a
// bad ladder quickly and later ones measure well. The last quarter of warm-up is left for the
// chains to settle at their final temperatures.
internal fn is_adjustment_due(sweeps: Size, warm_up: Size) -> Bool {
  claim if result { warm_up - sweeps >= warm_up / 4 and warm_up > 20 }

  var end = warm_up - warm_up / 4
  while end > sweeps { end /= 2 }
  end == sweeps and sweeps >= shortest_round
}

// Returns a ladder with the same ends, whose pairs should have equal rejection rates. Each pair is
// given a width by its rate, and the temperatures are put at equal steps of the total width.
internal fn rebalance(ladder: Ladder, rejection_rates: [F64]) -> Ladder {
  require rejection_rates.size == ladder.temperatures.size - 1
  claim result.temperatures.size == ladder.temperatures.size
  claim result.temperatures.last() == ladder.temperatures.last()

  pairs = rejection_rates.size
  widths = rejection_rates.map(width_of)
  heights = ladder.temperatures.map(temperature => temperature.ln())
  step = widths.sum() / F64(pairs)
  var temperatures = copy ladder.temperatures
  for chain in 1..pairs {
    temperatures[chain] = height_at(F64(chain) * step, heights, widths).exp()
  }

  // Temperatures that have been drawn together as far as floats allow stay where they are.
  Ladder.of(temperatures) catch BadLadder(_) { ladder }
}

// A small rate grows in step with a pair's distance, but a large one levels off at 1, which would
// make tuning crawl. For bell-shaped log weights the rate is erf(distance), so this roughly inverts
// erf. The constants keep the width finite for a rate of 1, and above zero for a rate of 0.
fn width_of(rejection_rate: F64) -> F64 {
  (-(1.0 - 0.9999 * rejection_rate * rejection_rate).ln()).sqrt() + 0.001
}

// Interpolates by a rising cubic, where `widths` are the distances between the `heights`. With
// straight lines, a temperature that stepped into a tall gap would go much too far, and the ladder
// would swing from round to round. So at each point the curve has the gentler of its two slopes.
fn height_at(distance: F64, heights: [F64], widths: [F64]) -> F64 {
  require widths.size >= 1, heights.size == widths.size + 1

  last = widths.size - 1
  var gap = 0, rest = distance
  while gap < last and rest > widths[gap] {
    rest -= widths[gap]
    gap += 1
  }

  middle = slope(gap, heights, widths)
  start = if gap == 0 { middle } else { min(middle, slope(gap - 1, heights, widths)) }
  end = if gap == last { middle } else { min(middle, slope(gap + 1, heights, widths)) }
  along = rest / widths[gap]
  bend = (1.0 - along) * ((start - middle) * (1.0 - along) - (end - middle) * along)
  heights[gap] + rest * (middle + bend)
}

fn slope(gap: Size, heights: [F64], widths: [F64]) -> F64 {
  (heights[gap + 1] - heights[gap]) / widths[gap]
}
