// The temperatures of the chains.
import bytes { Bytes }

// One temperature for each chain, coldest first. A chain at temperature T raises the weights, or
// with a prior just the likelihood, to the power 1 / T. So the first samples the target itself.
pub type Ladder { pub readonly temperatures: List<F64> }
  claim @temperatures.size >= 1 and @temperatures[0] == 1.0
  claim every temperature in @temperatures { temperature.is_finite() }
  claim every i in 1..@temperatures.size { @temperatures[i - 1] < @temperatures[i] }

pub Ladder is Bytes

pub data BadLadder {}

BadLadder is Shown {
  fn text(self) -> Text {
    "temperatures must start at 1, rise from each to the next, and be finite"
  }
}

pub fn Ladder.of(take temperatures: List<F64>) -> Ladder fails BadLadder {
  claim if succeeds { identical(result.temperatures, old temperatures) }
  claim if rises_from_one(old temperatures) { succeeds }

  is_valid = temperatures.first() == 1.0
    and temperatures.all(temperature => temperature.is_finite())
    and every i in 1..temperatures.size { temperatures[i - 1] < temperatures[i] }

  if not is_valid { fail BadLadder {} }
  Ladder { temperatures }
}

spec fn rises_from_one(temperatures: [F64]) -> Bool {
  temperatures.size >= 1 and temperatures[0] == 1.0 and every i in 1..temperatures.size {
    temperatures[i - 1] < temperatures[i] and temperatures[i].is_finite()
  }
}

// Returns temperatures from 1 to `hottest`, each the same multiple of the one before. With one
// chain, `hottest` has to be 1.
pub fn Ladder.geometric(chains: Int, hottest: F64) -> Ladder fails BadLadder {
  if chains < 1 { fail BadLadder {} }
  gaps = chains - 1
  Ladder.of(List.filled_by(gaps, i => hottest.pow(F64(i) / F64(gaps))) + [hottest])
}

// How much larger this chain's power 1 / T is than the next hotter one's.
internal fn Ladder.gap_above(self, colder: Size) -> F64 {
  1.0 / @temperatures[colder] - 1.0 / @temperatures[colder + 1]
}
