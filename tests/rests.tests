// Samples follow the weights for every keep_every, since chains rest. Without rests, moves that are
// never rejected can take a chain back and forth between two halves of the states, in step with the
// samples.
import random
import tempering { Interval, Ladder, Model, Move, Proposal, Sampler, Settings }
import /helpers { flat, ladder_of }
import ./fixtures/orders { Order, counts_of, order_sampler, orders }

type FewChains = Int where 1 <= it <= 4
type ShortInterval = Int where 1 <= it <= 12

test "moves that are never rejected give every order its share" {
  set_time_limit(120s)
  var sampler = order_sampler(each(1, 2, 3), each(1, 2, 3, 9, 10, 100))
  sampler.run_until(24_000)
  counts = counts_of(sampler.samples())
  expect counts.size == 24 and counts.all(count => 850 < count < 1150)
}

test "each chain still tries a move in nine sweeps of ten, wherever the run is stopped" {
  keep_every = each(3, 10)
  var straight = order_sampler(3, keep_every), resumed = copy straight
  straight.run_until(24_000)
  expect straight.sweeps() == 2000 + 24_000 * keep_every
  for chain in straight.report().chains {
    trades = chain.moves["trade"]
    expect trades.tried >= 21_600 * keep_every and trades.accepted == trades.tried
  }

  for stop in [1, 2000, 2005] {
    resumed.advance(stop - resumed.sweeps())
    resumed = Sampler<Order>.resume(orders(), resumed.checkpoint())
  }

  resumed.run_until(24_000)
  expect resumed.samples() == straight.samples() and resumed.report() == straight.report()
}

// This can't be undone, but it makes a lone chain's state the number of times that it was called.
fn count_up(count: Int, edit _rng: random.Rng) -> Proposal<Int>? { Proposal { state: count + 1 } }

test "the report counts just the moves that were really tried" (
  keep_every: ShortInterval,
  seed: Int,
) {
  model = Model<Int>.new(flat<Int>, [Move { name: "count up", propose: count_up }])
  settings = Settings { ladder: ladder_of(1), keep_every, warm_up: 0 }
  var sampler = Sampler<Int>.new(model, 0, random.new(seed), settings)
  sampler.run_until(100)
  expect sampler.samples().last() == sampler.report().chains[0].moves["count up"].tried
}

fn turn_over(is_heads: Bool, edit _rng: random.Rng) -> Proposal<Bool>? {
  Proposal { state: not is_heads }
}

test "a coin that's turned over at every move shows heads half of the time" {
  set_time_limit(120s)
  model = Model<Bool>.new(flat<Bool>, [Move { name: "turn over", propose: turn_over }])
  settings = Settings { ladder: ladder_of(each(1, 2, 3)), keep_every: each(2, 10, 100) }
  var sampler = Sampler<Bool>.new(model, true, random.new(1), settings)
  sampler.run_until(24_000)
  expect 11_000 <= sampler.samples().count(is_heads => is_heads) <= 13_000
}

// Of 100 switches, at least ten must be on. A few early moves are rejected, which leaves some
// chains out of step with the others. After that, no move or swap is ever rejected.
// Each bit is a switch.
type Switches = [u64; 2]

fn lit(switches: Switches) -> Int { switches[0].count_ones() + switches[1].count_ones() }

fn at_least_ten(switches: Switches) -> F64 {
  if lit(switches) >= 10 { 0.0 } else { -F64.infinity() }
}

fn flip(switches: Switches, edit rng: random.Rng) -> Proposal<Switches>? {
  var next = switches
  position = rng.below(100)
  next[position / 64] ^= u64(1) << (position % 64)
  Proposal { state: next }
}

// How many switches are on in each sample.
fn lit_in(samples: Size, chains: Int, keep_every: Interval, seed: Int) -> List<Int> {
  model = Model<Switches>.new(at_least_ten, [Move { name: "flip", propose: flip }])
  settings = Settings { ladder: Ladder.geometric(chains, 8.0), keep_every }
  var sampler = Sampler<Switches>.new(model, [(1 << 10) - 1, 0], random.new(seed), settings)
  sampler.run_until(samples)
  sampler.samples().map(lit)
}

test "half of the samples have an even number of switches on" {
  set_time_limit(120s)
  (chains, keep_every, seed) = each((5, 5, 8), (5, 25, 8), (5, 5, 11), (6, 3, 1), (5, 10, 8))
  counts = lit_in(100_000, chains, keep_every, seed)
  expect 48_000 <= counts.count(on => on % 2 == 0) <= 52_000
  expect 7000 <= counts.count(on => on == 51) <= 8600
}

test "that's so for any seed" {
  set_time_limit(120s)
  (chains, keep_every) = each((3, 3), (6, 3), (5, 5), (10, 5), (5, 2))
  missed = List.filled_by(100, i => i + 1).filter(seed => {
    even = lit_in(4000, chains, keep_every, seed).count(on => on % 2 == 0)
    even < 1600 or even > 2400
  })

  expect missed == []
}

// States in a ring, where link i joins state i to the next. A state weighs as much as its two
// links, and a move picks one of them by its strength, so the coldest chain accepts every move.
type Strength = Int where 1 <= it <= 3
type Ring = List<Strength> where 2 <= it.size <= 6

fn weight_in(ring: Ring, state: Int) -> F64 {
  F64(ring[state] + ring[(state - 1).floor_mod(ring.size)])
}

fn ring_log_weight(state: Int, ring: Ring) -> F64 { weight_in(ring, state).ln() }

fn follow_link(from: Int, edit rng: random.Rng, ring: Ring) -> Proposal<Int>? {
  goes_on = rng.chance(F64(ring[from]) / weight_in(ring, from))
  to = (from + if goes_on { 1 } else { -1 }).floor_mod(ring.size)

  // The link's strength is in both chances, so it's left out.
  Proposal {
    state: to,
    log_forward: -ring_log_weight(from, ring),
    log_backward: -ring_log_weight(to, ring),
  }
}

test "samples follow the weights for any keep_every, even if no move is rejected" (
  drawn: Ring,
  chains: FewChains,
  keep_every: ShortInterval,
  warm_up: u8,
  seed: Int,
) {
  set_time_limit(120s)

  // With equal links, the hot chains accept every move too.
  ring = each<Ring>(drawn, List.filled(drawn.size, 1))
  move = Move<Int> { name: "follow a link", propose: follow_link(_, _, ring) }
  model = Model<Int>.new(ring_log_weight(_, ring), [move])
  settings = Settings { ladder: ladder_of(chains), keep_every, warm_up }
  var sampler = Sampler<Int>.new(model, 0, random.new(seed), settings)
  sampler.run_until(20_000)
  for state in 0..ring.size {
    share = F64(sampler.samples().count(sample => sample == state)) / 20_000.0
    expect (share - weight_in(ring, state) / F64(2 * ring.sum())).abs() < 0.05
  }
}

// A state beside the ring, with a link to state 0 that's too weak ever to be followed back. A chain
// that starts there waits a random time to leave, and so falls out of step with the others.
const porch = -1
const porch_strength = 1e-30

fn porch_log_weight(state: Int, ring: Ring) -> F64 {
  if state == porch { (2.0 * porch_strength).ln() } else { ring_log_weight(state, ring) }
}

fn leave_porch(from: Int, edit rng: random.Rng, ring: Ring) -> Proposal<Int>? {
  if from != porch { return follow_link(from, edit rng, ring) }
  if rng.chance(0.5) { return none }
  log_backward = (porch_strength / weight_in(ring, 0)).ln()
  Proposal { state: 0, log_forward: 0.5.ln(), log_backward }
}

type SeveralChains = Int where 1 <= it <= 9

test "samples follow the weights for any keep_every and chains, even if they fall out of step" (
  ring: Ring,
  chains: SeveralChains,
  drawn: ShortInterval,
  more_warm_up: u8,
  seed: Int,
) {
  set_time_limit(120s)

  // The weights are all in the prior, so every swap is accepted, as is every move on the ring. The
  // states then go round the ladder in a fixed time, which the second keep_every keeps pace with.
  move = Move<Int> { name: "follow a link", propose: leave_porch(_, _, ring) }
  model = Model<Int>.with_prior(porch_log_weight(_, ring), flat<Int>, [move])
  keep_every = each<Interval>(drawn, chains)
  settings = Settings { ladder: ladder_of(chains), keep_every, warm_up: 50 + Int(more_warm_up) }
  var sampler = Sampler<Int>.new(model, porch, random.new(seed), settings)
  sampler.run_until(4000)
  for state in 0..ring.size {
    share = F64(sampler.samples().count(sample => sample == state)) / 4000.0
    expect (share - weight_in(ring, state) / F64(2 * ring.sum())).abs() < 0.1
  }
}
