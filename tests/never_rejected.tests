// Moves that are never rejected. They can take a chain back and forth between two halves of the
// states, in step with the sweeps.
import random
import tempering { Interval, Model, Move, Proposal, Sampler, Settings }
import /helpers { flat, ladder_of }
import ./fixtures/orders { Order, counts_of, order_sampler, orders, orders_checksum }

type FewChains = Int where 1 <= it <= 4
type ShortInterval = Int where 1 <= it <= 12

test "with an odd keep_every, moves that are never rejected still give every order its share" {
  var sampler = order_sampler(each(2, 3), each(1, 3, 9))
  sampler.run_until(24_000)
  counts = counts_of(sampler.samples())
  expect counts.size == 24 and counts.all(count => 850 < count < 1150)
}

test "with a keep_every of 1, a seed gives the run that it gave in the first version" {
  (chains, samples_checksum, round_trips) =
    each((1, 3481951607, 0), (2, 2919193932, 11_999), (3, 36279443, 11_998))

  var sampler = order_sampler(chains, 1)
  sampler.run_until(24_000)
  report = sampler.report()
  expect orders_checksum(sampler.samples()) == samples_checksum
    and report.round_trips == round_trips
  expect report.chains.all(chain => chain.moves["trade"].tried == 24_000)
}

test "with an even keep_every, every order gets its share too" {
  set_time_limit(120s)
  var sampler = order_sampler(each(1, 2, 3), each(2, 10, 100))
  sampler.run_until(24_000)
  counts = counts_of(sampler.samples())
  expect counts.size == 24 and counts.all(count => 800 <= count <= 1200)
}

test "each chain still tries a move in nine sweeps of ten, wherever the run is stopped" {
  keep_every = each(3, 10)
  var straight = order_sampler(3, keep_every), resumed = copy straight
  straight.run_until(24_000)
  expect straight.sweeps() == 2000 + 24_000 * keep_every
  for chain in straight.report().chains {
    trades = chain.moves["trade"]
    expect trades.tried >= 21_600 * keep_every and trades.accepted == trades.tried
  }

  for stop in [1, 2000, 2005] {
    resumed.advance(stop - resumed.sweeps())
    resumed = Sampler<Order>.resume(orders(), resumed.checkpoint())
  }

  resumed.run_until(24_000)
  expect resumed.samples() == straight.samples() and resumed.report() == straight.report()
}

// This can't be undone, but it makes a lone chain's state the number of times that it was called.
fn count_up(count: Int, edit _rng: random.Rng) -> Proposal<Int>? { Proposal { state: count + 1 } }

test "the report counts just the moves that were really tried" (
  keep_every: ShortInterval,
  seed: Int,
) {
  model = Model<Int>.new(flat<Int>, [Move { name: "count up", propose: count_up }])
  settings = Settings { ladder: ladder_of(1), keep_every, warm_up: 0 }
  var sampler = Sampler<Int>.new(model, 0, random.new(seed), settings)
  sampler.run_until(100)
  expect sampler.samples().last() == sampler.report().chains[0].moves["count up"].tried
}

fn turn_over(is_heads: Bool, edit _rng: random.Rng) -> Proposal<Bool>? {
  Proposal { state: not is_heads }
}

test "a coin that's turned over at every move shows heads half of the time" {
  set_time_limit(120s)
  model = Model<Bool>.new(flat<Bool>, [Move { name: "turn over", propose: turn_over }])
  settings = Settings { ladder: ladder_of(each(1, 2, 3)), keep_every: each(2, 10, 100) }
  var sampler = Sampler<Bool>.new(model, true, random.new(1), settings)
  sampler.run_until(24_000)
  expect 11_000 <= sampler.samples().count(is_heads => is_heads) <= 13_000
}

// States in a ring, where link i joins state i to the next. A state weighs as much as its two
// links, and a move picks one of them by its strength, so the coldest chain accepts every move.
type Strength = Int where 1 <= it <= 3
type Ring = List<Strength> where 2 <= it.size <= 6

fn weight_in(ring: Ring, state: Int) -> F64 {
  F64(ring[state] + ring[(state - 1).floor_mod(ring.size)])
}

fn ring_log_weight(state: Int, ring: Ring) -> F64 { weight_in(ring, state).ln() }

fn follow_link(from: Int, edit rng: random.Rng, ring: Ring) -> Proposal<Int>? {
  goes_on = rng.chance(F64(ring[from]) / weight_in(ring, from))
  to = (from + if goes_on { 1 } else { -1 }).floor_mod(ring.size)

  // The link's strength is in both chances, so it's left out.
  Proposal {
    state: to,
    log_forward: -ring_log_weight(from, ring),
    log_backward: -ring_log_weight(to, ring),
  }
}

test "samples follow the weights for any keep_every, even if no move is rejected" (
  drawn: Ring,
  chains: FewChains,
  keep_every: ShortInterval,
  warm_up: u8,
  seed: Int,
) {
  set_time_limit(120s)

  // With equal links, the hot chains accept every move too.
  ring = each<Ring>(drawn, List.filled(drawn.size, 1))
  move = Move<Int> { name: "follow a link", propose: follow_link(_, _, ring) }
  model = Model<Int>.new(ring_log_weight(_, ring), [move])
  settings = Settings { ladder: ladder_of(chains), keep_every, warm_up }
  var sampler = Sampler<Int>.new(model, 0, random.new(seed), settings)
  sampler.run_until(20_000)
  for state in 0..ring.size {
    share = F64(sampler.samples().count(sample => sample == state)) / 20_000.0
    expect (share - weight_in(ring, state) / F64(2 * ring.sum())).abs() < 0.05
  }
}

// A state beside the ring, with a link to state 0 that's too weak ever to be followed back. A chain
// that starts there waits a random time to leave, and so falls out of step with the others.
const porch = -1
const porch_strength = 1e-30

fn porch_log_weight(state: Int, ring: Ring) -> F64 {
  if state == porch { (2.0 * porch_strength).ln() } else { ring_log_weight(state, ring) }
}

fn leave_porch(from: Int, edit rng: random.Rng, ring: Ring) -> Proposal<Int>? {
  if from != porch { return follow_link(from, edit rng, ring) }
  if rng.chance(0.5) { return none }
  log_backward = (porch_strength / weight_in(ring, 0)).ln()
  Proposal { state: 0, log_forward: 0.5.ln(), log_backward }
}

type SeveralChains = Int where 1 <= it <= 9

test "samples follow the weights for any keep_every and chains, even if they fall out of step" (
  ring: Ring,
  chains: SeveralChains,
  drawn: ShortInterval,
  more_warm_up: u8,
  seed: Int,
) {
  set_time_limit(120s)

  // The weights are all in the prior, so every swap is accepted, as is every move on the ring. The
  // states then go round the ladder in a fixed time, which the second keep_every keeps pace with.
  move = Move<Int> { name: "follow a link", propose: leave_porch(_, _, ring) }
  model = Model<Int>.with_prior(porch_log_weight(_, ring), flat<Int>, [move])
  keep_every = each<Interval>(drawn, chains)
  settings = Settings { ladder: ladder_of(chains), keep_every, warm_up: 50 + Int(more_warm_up) }
  var sampler = Sampler<Int>.new(model, porch, random.new(seed), settings)
  sampler.run_until(4000)
  for state in 0..ring.size {
    share = F64(sampler.samples().count(sample => sample == state)) / 4000.0
    expect (share - weight_in(ring, state) / F64(2 * ring.sum())).abs() < 0.1
  }
}
