// Of 100 switches, at least ten must be on. A few early moves are rejected, which leaves some
// chains out of step with the others. After that, no move or swap is ever rejected.
import random
import tempering { Interval, Ladder, Model, Move, Proposal, Sampler, Settings }

// Each bit is a switch.
type Switches = [u64; 2]

fn lit(switches: Switches) -> Int { switches[0].count_ones() + switches[1].count_ones() }

fn log_weight(switches: Switches) -> F64 {
  if lit(switches) >= 10 { 0.0 } else { -F64.infinity() }
}

fn flip(switches: Switches, edit rng: random.Rng) -> Proposal<Switches>? {
  var next = switches
  position = rng.below(100)
  next[position / 64] ^= u64(1) << (position % 64)
  Proposal { state: next }
}

// How many switches are on in each sample.
fn lit_in(samples: Size, chains: Int, keep_every: Interval, seed: Int) -> List<Int> {
  model = Model<Switches>.new(log_weight, [Move { name: "flip", propose: flip }])
  settings = Settings { ladder: Ladder.geometric(chains, 8.0), keep_every }
  var sampler = Sampler<Switches>.new(model, [(1 << 10) - 1, 0], random.new(seed), settings)
  sampler.run_until(samples)
  sampler.samples().map(lit)
}

test "with an odd keep_every, half of the samples have an even number of switches on" {
  set_time_limit(120s)
  (chains, keep_every, seed) = each((5, 5, 8), (5, 25, 8), (5, 5, 11), (6, 3, 1))
  counts = lit_in(100_000, chains, keep_every, seed)
  expect 48_000 <= counts.count(on => on % 2 == 0) <= 52_000
  expect 7000 <= counts.count(on => on == 51) <= 8600
}

test "that's so for any seed" {
  set_time_limit(120s)
  (chains, keep_every) = each((3, 3), (6, 3), (5, 5), (10, 5))
  missed = List.filled_by(100, i => i + 1).filter(seed => {
    even = lit_in(4000, chains, keep_every, seed).count(on => on % 2 == 0)
    even < 1600 or even > 2400
  })

  expect missed == []
}
