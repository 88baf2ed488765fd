// Compares the package with a plain version of the textbook algorithm, which works with the weights
// themselves and not their logs. It draws the same random numbers, so the runs must match exactly.
import random
import tempering { Ladder, Model, Move, Proposal, Sampler, Settings }

// Five states. A move from state i picks state j by the shares in row i of its table.
type Weights = [u8; 5]
type Table = [Weights; 5]
data PlainMove { table: Table, frequency: u8 }

fn chance_in(table: Table, from: Int, to: Int) -> F64 {
  if table[from][to] == 0 { 0.0 } else { F64(table[from][to]) / table[from].sum(F64) }
}

fn destination(table: Table, from: Int, edit rng: random.Rng) -> Int? {
  rng.weighted(table[from].map(F64))
}

// For each chain, the state in it and the ends of the ladder that this state has been at.
data Traveler { state: Int, ends: Text }

data PlainRun {
  rng: random.Rng,
  travelers: List<Traveler>,
  samples: List<Int> = [],
  // Each try, as its chain, what it was, and whether it was accepted.
  tries: List<(Int, Text, Bool)> = [],
}

fn PlainRun.try_move(edit self, chain: Int, flattened: [F64], moves: [PlainMove]) {
  tickets = List.filled_by(moves.size, i => List.filled(moves[i].frequency, i)).flat_map(all => all)
  pick = tickets[Int((i128(@rng.next()) * tickets.size) >> 64)]
  table = moves[pick].table
  from = @travelers[chain].state
  var is_accepted = false
  if destination(table, from, edit @rng) is some(to) and flattened[to] > 0.0 {
    there = flattened[from] * chance_in(table, from, to)
    back = flattened[to] * chance_in(table, to, from)
    is_accepted = @rng.float() < back / there
    if is_accepted { @travelers[chain].state = to }
  }

  @tries.push((chain, "move {pick}", is_accepted))
}

fn PlainRun.try_swap(edit self, chain: Int, cold: [F64], hot: [F64]) {
  (a, b) = (@travelers[chain].state, @travelers[chain + 1].state)
  is_accepted = @rng.float() < cold[b] * hot[a] / (cold[a] * hot[b])
  if is_accepted { @travelers.swap(chain, chain + 1) }
  @tries.push((chain, "swap", is_accepted))
}

fn PlainRun.note_ends(edit self) {
  for (chain, end) in [(0, "C"), (@travelers.size - 1, "H")] {
    if not @travelers[chain].ends.ends_with(end) { @travelers[chain].ends.add(end) }
  }
}

fn plain_run(
  weights: Weights,
  moves: [PlainMove],
  temperatures: [F64],
  seed: Int,
  sweeps: Int,
) -> PlainRun {
  targets = temperatures.map(temperature => weights.map(w => F64(w).pow(1.0 / temperature)))
  var run = PlainRun {
    rng: random.new(seed),
    travelers: List.filled(targets.size, Traveler { state: 0, ends: "" }),
  }

  run.note_ends()
  for sweep in 0..sweeps {
    for chain, target in targets { run.try_move(chain, target, moves) }
    for chain in 0..targets.size - 1 {
      if chain % 2 == sweep % 2 { run.try_swap(chain, targets[chain], targets[chain + 1]) }
    }

    run.note_ends()
    run.samples.push(run.travelers[0].state)
  }

  run
}

fn PlainRun.counts(self, chain: Int, what: Str) -> (Int, Int) {
  tries = @tries.filter(entry => entry.0 == chain and entry.1 == what)
  (tries.size, tries.count(entry => entry.2))
}

fn log_weight(state: Int, weights: Weights) -> F64 { F64(weights[state]).ln() }

fn propose(from: Int, edit rng: random.Rng, table: Table) -> Proposal<Int>? {
  to = try destination(table, from, edit rng)
  Proposal {
    state: to,
    log_forward: chance_in(table, from, to).ln(),
    log_backward: chance_in(table, to, from).ln(),
  }
}

test "a run matches the plain algorithm, draw for draw" (seed: Int) {
  // About one weight in four is zero, but never the starting state's.
  var rng = random.stream(seed, 1)
  var weights: Weights = [0; 5]
  var moves = List.filled(2, PlainMove { table: [weights; 5], frequency: 1 })
  for edit weight in weights { weight = u8(rng.below(4).pow(5)) }
  weights[0] += 1
  for edit move in moves {
    move.frequency = u8(rng.between(1, 3))
    for edit row in move.table {
      for edit share in row { share = u8(rng.below(4)) }
    }
  }

  temperatures = [1.0, 1.7, 4.0, 9.0, 60.0].first_items(each(2, 3, 5))
  model = Model<Int>.new(
    log_weight(_, weights),
    List.filled_by(moves.size, i => {
      Move<Int> {
        name: "move {i}",
        propose: propose(_, _, moves[i].table),
        frequency: moves[i].frequency,
      }
    }),
  )

  settings = Settings { ladder: Ladder.of(temperatures), warm_up: 0 }
  var sampler = Sampler<Int>.new(model, 0, random.new(seed), settings)
  sampler.advance(150)
  report = sampler.report()

  plain = plain_run(weights, moves, temperatures, seed, 150)
  expect sampler.samples() == plain.samples
  expect report.round_trips == plain.travelers.sum(traveler => max(traveler.ends.count("H") - 1, 0))
  for chain, swaps in report.swaps {
    expect (swaps.tried, swaps.accepted) == plain.counts(chain, "swap")
  }

  for chain, row in report.chains {
    for name, count in row.moves {
      expect (count.tried, count.accepted) == plain.counts(chain, name)
    }
  }
}
