// Compares the package with a plain version of the textbook algorithm, which works with the weights
// themselves and not their logs. It draws the same random numbers, so the runs must match exactly.
import random
import tempering { Ladder, Model, Move, Proposal, Sampler, Settings, ThinMean }

// Five states. A move from state i picks state j by the shares in row i of its table.
type Weights = [u8; 5]
type Table = [Weights; 5]

// `undone_by` is the position of the move that undoes this one, which may be its own.
data PlainMove { table: Table, frequency: u8, undone_by: Int }

// With a prior, `weights` is the likelihood.
data PlainModel {
  weights: Weights,
  moves: List<PlainMove>,
  prior: Weights? = none,
  has_draws: Bool = false,
}

type Kind = one_weight | two_parts | fresh_draws

fn PlainModel.prior_of(self, state: Int) -> F64 {
  if @prior is some(prior) { F64(prior[state]) } else { 1.0 }
}

fn chance_in(table: Table, from: Int, to: Int) -> F64 {
  if table[from][to] == 0 { 0.0 } else { F64(table[from][to]) / table[from].sum(F64) }
}

fn destination(table: Table, from: Int, edit rng: random.Rng) -> Int? {
  rng.weighted(table[from].map(F64))
}

// This favors no state, unlike the prior, so that some draws have zero prior. The runs must still
// match.
fn any_state(edit rng: random.Rng) -> Int { rng.below(5) }

// For each chain, the state in it and the ends of the ladder that this state has been at.
data Traveler { state: Int, ends: Text }

data PlainRun {
  model: PlainModel,
  settings: Settings,
  temperatures: List<F64>,
  rng: random.Rng,
  travelers: List<Traveler>,
  sweeps: Int = 0,
  samples: List<Int> = [],
  // Each try, as its chain, what it was, and whether it was accepted.
  tries: List<(Int, Text, Bool)> = [],
  // For each sweep at the present temperatures, each pair's chance of rejecting a swap.
  rejections: List<List<F64>> = [],
  // Since warm-up ended, each fresh draw, and the chains' states at the end of each sweep.
  drawn: List<Int> = [],
  history: List<List<Int>> = [],
}

fn PlainRun.new(model: PlainModel, seed: Int, settings: Settings) -> PlainRun {
  temperatures = settings.ladder.temperatures
  travelers = List.filled(temperatures.size, Traveler { state: 0, ends: "" })
  var run = PlainRun { model, settings, temperatures, rng: random.new(seed), travelers }
  run.start_counting()
  run
}

fn PlainRun.start_counting(edit self) {
  @tries.clear()
  for edit traveler in @travelers { traveler.ends.clear() }
  @note_ends()
}

fn PlainRun.note_ends(edit self) {
  if @travelers.size == 1 { return }
  for (chain, end) in [(0, "C"), (@travelers.size - 1, "H")] {
    if not @travelers[chain].ends.ends_with(end) { @travelers[chain].ends.add(end) }
  }
}

// A state's weight in this chain's flattened target.
fn PlainRun.weight(self, chain: Int, state: Int) -> F64 {
  @model.prior_of(state) * F64(@model.weights[state]).pow(1.0 / @temperatures[chain])
}

fn PlainRun.try_move(edit self, chain: Int) {
  moves = @model.moves
  tickets = List.filled_by(moves.size, i => List.filled(moves[i].frequency, i)).flat_map(all => all)
  pick = tickets[Int((i128(@rng.next()) * tickets.size) >> 64)]
  move = moves[pick]
  undo = moves[move.undone_by]
  from = @travelers[chain].state
  var is_accepted = false
  if destination(move.table, from, edit @rng) is some(to) and @weight(chain, to) > 0.0 {
    there = @weight(chain, from) * F64(move.frequency) * chance_in(move.table, from, to)
    back = @weight(chain, to) * F64(undo.frequency) * chance_in(undo.table, to, from)
    is_accepted = @rng.float() < back / there
    if is_accepted { @travelers[chain].state = to }
  }

  @tries.push((chain, "move {pick}", is_accepted))
}

fn PlainRun.likelihood(self, state: Int) -> F64 { F64(@model.weights[state]) }

fn PlainRun.try_draw(edit self) {
  hottest = @travelers.size - 1
  drawn = any_state(edit @rng)
  ratio = @likelihood(drawn) / @likelihood(@travelers[hottest].state)
  is_accepted = @weight(0, drawn) > 0.0 and @rng.float() < ratio.pow(1.0 / @temperatures[hottest])
  if is_accepted { @travelers[hottest].state = drawn }
  @tries.push((hottest, "draw", is_accepted))
  if @sweeps >= @settings.warm_up { @drawn.push(drawn) }
}

fn PlainRun.swap_chance(self, cold: Int) -> F64 {
  hot = cold + 1
  (a, b) = (@travelers[cold].state, @travelers[hot].state)
  min(1.0, @weight(cold, b) * @weight(hot, a) / (@weight(cold, a) * @weight(hot, b)))
}

fn PlainRun.try_swap(edit self, chain: Int) {
  is_accepted = @rng.float() < @swap_chance(chain)
  if is_accepted { @travelers.swap(chain, chain + 1) }
  @tries.push((chain, "swap", is_accepted))
}

// Tuning comes three quarters of the way through warm-up, at half of that, and so on down to 16.
fn is_tuning_due(sweeps: Int, warm_up: Int) -> Bool {
  last = (3 * warm_up).ceil_div(4)
  sweeps >= 16 and any halvings in 0..60 { (last >> halvings) == sweeps }
}

// Reads y at x, on the cubic Hermite spline through the points. Its slope at each point is the
// gentler of the slopes to that point's neighbors.
fn spline(xs: [F64], ys: [F64], x: F64) -> F64 {
  chords = List.filled_by(xs.size - 1, i => (ys[i + 1] - ys[i]) / (xs[i + 1] - xs[i]))
  slopes = List.filled_by(xs.size, i => min(chords[max(i - 1, 0)], chords[min(i, xs.size - 2)]))
  left = xs.count(other => other < x) - 1
  width = xs[left + 1] - xs[left]
  t = (x - xs[left]) / width
  from_left = (1.0 + 2.0 * t) * ys[left] + t * width * slopes[left]
  from_right = (3.0 - 2.0 * t) * ys[left + 1] + (t - 1.0) * width * slopes[left + 1]
  (1.0 - t).powi(2) * from_left + t.powi(2) * from_right
}

// Lays the chains out on a line, each pair as far apart as its rejection rate suggests, and then
// spaces them evenly.
fn PlainRun.tune(edit self) {
  pairs = @temperatures.size - 1
  var positions: List<F64> = [0.0]
  for pair in 0..pairs {
    rate = @rejections.sum(row => row[pair]) / F64(@rejections.size)
    positions.push(positions[pair] + (-(1.0 - 0.9999 * rate.powi(2)).ln()).sqrt() + 0.001)
  }

  logs = @temperatures.map(temperature => temperature.ln())
  for chain in 1..pairs {
    @temperatures[chain] = spline(positions, logs, positions[pairs] * F64(chain) / F64(pairs)).exp()
  }

  @rejections.clear()
}

fn PlainRun.sweep(edit self) {
  for chain in 0..@travelers.size {
    rests = @settings.keep_every != 1 and @rng.float() < 0.09
    if not rests { @try_move(chain) }
  }

  if @model.has_draws { @try_draw() }
  for chain in 0..@travelers.size - 1 {
    if chain % 2 == @sweeps % 2 { @try_swap(chain) }
  }

  @note_ends()
  @sweeps += 1
  @rejections.push(List.filled_by(@travelers.size - 1, pair => 1.0 - @swap_chance(pair)))
  is_skipped = F64(@rejections.size) < F64(@sweeps) / 3.0
  if is_tuning_due(@sweeps, @settings.warm_up) and not is_skipped { @tune() }

  since_warm_up = @sweeps - @settings.warm_up
  if since_warm_up == 0 { @start_counting() }
  if since_warm_up > 0 { @history.push(@travelers.map(traveler => traveler.state)) }
  if since_warm_up > 0 and since_warm_up % @settings.keep_every == 0 {
    @samples.push(@travelers[0].state)
  }
}

// Returns false for a request that can't be met.
fn PlainRun.lengthen_warm_up(edit self, total: Size) -> Bool {
  if @sweeps < @settings.warm_up < total { @settings.warm_up = total }
  @settings.warm_up == total
}

// The numbers of each of the evidence's means: every chain's but the coldest's, and then the
// draws'. Returns none if it's too early for an evidence.
fn PlainRun.means(self) -> List<List<F64>>? {
  if @history.size < 100 or @drawn.all(state => @weight(0, state) == 0.0) { return none }
  powers = @temperatures.map(temperature => 1.0 / temperature)
  var means = List<List<F64>>()
  for chain in 1..powers.size {
    means.push(@history.map(row => @likelihood(row[chain]).pow(powers[chain - 1] - powers[chain])))
  }

  allowed = @drawn.filter(state => @model.prior_of(state) > 0.0)
  means.push(allowed.map(state => @likelihood(state).pow(powers[powers.size - 1])))
  means
}

// Dividing first keeps twenty equal numbers from rounding to less than twenty times one of them.
fn is_thin(numbers: [F64]) -> Bool {
  largest = numbers.max_by(number => number) else panic("every mean has a number by now")
  numbers.sum(number => number / largest) < 20.0
}

fn PlainRun.thin_means(self) -> List<ThinMean> {
  means = @means() else return []
  var thin = List<ThinMean>()
  for chain in 1..@travelers.size {
    if is_thin(means[chain - 1]) { thin.push(:chain(chain)) }
  }

  if is_thin(means[means.size - 1]) { thin.push(:draws) }
  thin
}

fn PlainRun.evidence(self) -> F64? {
  var product = 1.0
  for numbers in try @means() {
    if is_thin(numbers) { return none }
    product *= numbers.sum() / F64(numbers.size)
  }

  product
}

fn PlainRun.counts(self, chain: Int, what: Str) -> (Int, Int) {
  tries = @tries.filter(entry => entry.0 == chain and entry.1 == what)
  (tries.size, tries.count(entry => entry.2))
}

// About one weight in four is zero, but never the starting state's.
fn random_weights(edit rng: random.Rng) -> Weights {
  var weights: Weights = [0; 5]
  for edit weight in weights { weight = u8(rng.below(4).pow(5)) }
  weights[0] += 1
  weights
}

// Of the four moves, none, two or all are in pairs.
fn random_model(seed: Int, kind: Kind) -> PlainModel {
  var rng = random.stream(seed, 1)
  weights = random_weights(edit rng)
  pairings = [[0, 1, 2, 3], [2, 1, 0, 3], [3, 2, 1, 0]]
  moves = pairings[rng.below(3)].map(undone_by => {
    var table: Table = [[0; 5]; 5]
    for edit row in table {
      for edit share in row { share = u8(rng.below(4)) }
    }

    PlainMove { table, frequency: u8(rng.between(1, 3)), undone_by }
  })

  match kind {
    :one_weight => PlainModel { weights, moves }
    :two_parts => PlainModel { weights, moves, prior: random_weights(edit rng) }
    :fresh_draws => PlainModel { weights, moves, prior: random_weights(edit rng), has_draws: true }
  }
}

fn log_weight(state: Int, weights: Weights) -> F64 { F64(weights[state]).ln() }

// The odds of a state of zero weight mustn't matter, so those are drawn from every kind of float.
fn propose(from: Int, edit rng: random.Rng, model: PlainModel, position: Int) -> Proposal<Int>? {
  move = model.moves[position]
  to = try destination(move.table, from, edit rng)
  if model.weights[to] == 0 or model.prior_of(to) == 0.0 {
    var spare = copy rng
    floats = [F64.nan(), F64.infinity(), -F64.infinity(), F64.max_value(), F64.min_value(), 0.0]
    log_forward = floats[spare.below(floats.size)]
    return Proposal { state: to, log_forward, log_backward: floats[spare.below(floats.size)] }
  }

  Proposal {
    state: to,
    log_forward: chance_in(move.table, from, to).ln(),
    log_backward: chance_in(model.moves[move.undone_by].table, to, from).ln(),
  }
}

fn real_model(plain: PlainModel) -> Model<Int> {
  moves = List.filled_by(plain.moves.size, position => {
    move = plain.moves[position]
    Move<Int> {
      name: "move {position}",
      propose: propose(_, _, plain, position),
      frequency: move.frequency,
      undone_by: if move.undone_by == position { none } else { "move {move.undone_by}" },
    }
  })

  prior = plain.prior else return Model<Int>.new(log_weight(_, plain.weights), moves)
  draw: (fn(edit random.Rng) -> Int)? = if plain.has_draws { any_state } else { none }
  Model<Int>.with_prior(log_weight(_, prior), log_weight(_, plain.weights), moves, draw)
}

fn expect_same(sampler: Sampler<Int>, plain: PlainRun) {
  report = sampler.report()
  expect sampler.samples() == plain.samples and sampler.kept() == plain.samples.size
  expect report.round_trips == plain.travelers.sum(traveler => max(traveler.ends.count("H") - 1, 0))
  expect (report.draws.tried, report.draws.accepted)
    == plain.counts(plain.travelers.size - 1, "draw")
  expect report.swaps.size == plain.travelers.size - 1
  for chain, swaps in report.swaps {
    expect (swaps.tried, swaps.accepted) == plain.counts(chain, "swap")
  }

  expect report.thin_means == plain.thin_means()
  if plain.evidence() is some(expected) {
    expect report.evidence is some(evidence) and (evidence.log_value - expected.ln()).abs() < 1e-9
  } else {
    expect report.evidence is none
  }

  expect report.chains.size == plain.travelers.size
  for chain, row in report.chains {
    // The two versions round differently as they tune.
    expect (row.temperature / plain.temperatures[chain] - 1.0).abs() < 1e-9
    expect row.moves.keys() == ["move 0", "move 1", "move 2", "move 3"]
    for name, count in row.moves {
      expect (count.tried, count.accepted) == plain.counts(chain, name)
    }
  }
}

fn compare_runs(seed: Int, kind: Kind, settings: Settings) {
  model = random_model(seed, kind)
  var sampler = Sampler<Int>.new(real_model(model), 0, random.new(seed), settings)
  var plain = PlainRun.new(model, seed, settings)
  for sweeps in [5, 45, 100] {
    sampler.advance(sweeps)
    for _ in 0..sweeps { plain.sweep() }
    expect_same(sampler, plain)
  }
}

test "a run matches the plain algorithm, draw for draw" (seed: Int) {
  ladder = Ladder.of([1.0, 1.7, 4.0, 9.0, 60.0].first_items(each(1, 2, 3, 5)))
  (warm_up, keep_every) = each((0, 1), (7, 3), (20, 1), (21, 2), (99, 4))
  compare_runs(seed, each(Kind.all), Settings { ladder, warm_up, keep_every })
}

test "a run with many chains matches it too" {
  settings = Settings { ladder: Ladder.geometric(40, 60.0), warm_up: 44 }
  compare_runs(each(1..=3), each(Kind.all), settings)
}

// One state is far likelier than the rest, and its prior keeps the hotter chains from it. So any of
// the means can be thin, and may stop being so and start again as the run goes on.
test "a run whose means are often thin matches it too" (seed: Int) {
  temperatures = each<List<F64>>([1.0], [1.0, 1.3], [1.0, 60.0], [1.0, 1.1, 9.0, 60.0])
  settings = Settings { ladder: Ladder.of(temperatures), warm_up: 0 }
  model = PlainModel {
    ..random_model(seed, :fresh_draws),
    weights: [1, 2, 0, 3, 255],
    prior: [200, 100, 9, 0, 1],
  }

  var sampler = Sampler<Int>.new(real_model(model), 0, random.new(seed), settings)
  var plain = PlainRun.new(model, seed, settings)
  for sweeps in [99, 1, 5, 20, 75] {
    sampler.advance(sweeps)
    for _ in 0..sweeps { plain.sweep() }
    expect_same(sampler, plain)
  }
}

// Some requests are for a shorter warm-up, and some come after it has ended.
test "a run whose warm-up is lengthened along the way matches it too" (seed: Int) {
  (warm_up, keep_every) = each((20, 1), (30, 2), (70, 3))
  settings = Settings { ladder: Ladder.of([1.0, 1.7, 4.0, 60.0]), warm_up, keep_every }
  model = random_model(seed, each(Kind.all))
  var sampler = Sampler<Int>.new(real_model(model), 0, random.new(seed), settings)
  var plain = PlainRun.new(model, seed, settings), requests = random.stream(seed, 2)
  while plain.history.size < 100 {
    sweeps = requests.below(30)
    sampler.advance(sweeps)
    for _ in 0..sweeps { plain.sweep() }

    total = plain.settings.warm_up + requests.between(-3, 15)
    if plain.lengthen_warm_up(total) {
      sampler.lengthen_warm_up(total)
    } else {
      expect sampler.lengthen_warm_up(total) fails _
    }

    expect sampler.warm_up() == plain.settings.warm_up
    expect_same(sampler, plain)
  }
}
