// Whole runs, with tuning, on targets whose true answers are known.
import random
import tempering { Ladder, Model, Move, Proposal, Sampler, Settings }

// A binary tree is the list of its forks, numbered as in a heap: the root is 1, and the children of
// n are 2n and 2n + 1.
type Tree = List<Int>

// Trees of 1 fork and of 6 are likely, and those in between are almost impossible.
const weight_by_size: List<F64> = [0.0, 44.0, 1e-4, 1e-9, 1e-9, 1e-5, 1.0]

fn tree_log_weight(tree: Tree) -> F64 { (weight_by_size.get(tree.size) else 0.0).ln() }

fn leaves(tree: Tree) -> List<Int> {
  tree.flat_map(fork => [2 * fork, 2 * fork + 1].filter(child => not tree.has(child)))
}

fn last_forks(tree: Tree) -> List<Int> {
  tree.filter(fork => not tree.has(2 * fork) and not tree.has(2 * fork + 1))
}

fn one_in(count: Int) -> F64 { -F64(count).ln() }

fn grow(tree: Tree, edit rng: random.Rng) -> Proposal<Tree>? {
  grown = tree + [try rng.choice(leaves(tree))]
  log_backward = one_in(last_forks(grown).size)
  Proposal { state: grown, log_forward: one_in(tree.size + 1), log_backward }
}

fn prune(tree: Tree, edit rng: random.Rng) -> Proposal<Tree>? {
  choices = last_forks(tree)
  cut = try rng.choice(choices)
  pruned = tree.filter(fork => fork != cut)
  Proposal { state: pruned, log_forward: one_in(choices.size), log_backward: one_in(tree.size) }
}

// There are 132 trees with 6 forks, so together they weigh three times as much as the one with 1.
// In 32 of them, no fork has two forks below it.
test "growing and pruning reach both sizes of tree, and favor no shape" {
  set_time_limit(120s)
  model = Model<Tree>.new(tree_log_weight, [
    Move { name: "grow", propose: grow, undone_by: "prune" },
    Move { name: "prune", propose: prune, undone_by: "grow", frequency: 2 },
  ])

  settings = Settings { ladder: Ladder.geometric(5, 40.0), keep_every: 10 }
  var sampler = Sampler<Tree>.new(model, [1], random.new(1), settings)
  sampler.run_until(15_000)
  large = sampler.samples().filter(tree => tree.size == 6)
  unbranched = large.count(tree => last_forks(tree).size == 1)
  expect (F64(large.size) / 15_000.0 - 0.75).abs() < 0.03
  expect (F64(unbranched) / F64(large.size) - 32.0 / 132.0).abs() < 0.03
}

// Two bell curves, 20 standard deviations apart, with 30% and 70% of the weight.
fn two_bells(x: F64, offset: F64) -> F64 {
  (share, center) = if x < 0.0 { (0.3, -10.0) } else { (0.7, 10.0) }
  offset + share.ln() - (x - center).powi(2) / 2.0
}

fn nudge(x: F64, edit rng: random.Rng) -> Proposal<F64>? {
  Proposal { state: x + 2.0 * rng.normal() }
}

test "two bell curves get their shares and their widths, at any scale of weight" {
  set_time_limit(120s)
  offset = each(0.0, -1e6, 1e6)
  model = Model<F64>.new(two_bells(_, offset), [Move { name: "nudge", propose: nudge }])
  settings = Settings { ladder: Ladder.geometric(6, 100.0) }
  var sampler = Sampler<F64>.new(model, -10.0, random.new(1), settings)
  sampler.run_until(200_000)
  samples = sampler.samples()
  expect (F64(samples.count(x => x > 0.0)) / 200_000.0 - 0.7).abs() < 0.03
  expect (samples.sum(x => (x.abs() - 10.0).powi(2)) / 200_000.0 - 1.0).abs() < 0.03
}

fn extreme(is_heavy: Bool) -> F64 {
  if is_heavy { F64.max_value() } else { F64.min_value() }
}

fn flip(state: Bool, edit _rng: random.Rng) -> Proposal<Bool>? { Proposal { state: not state } }

test "the largest log weights and temperatures don't upset a run" {
  model = Model<Bool>.new(extreme, [Move { name: "flip", propose: flip }])
  settings = Settings { ladder: Ladder.geometric(5, each(1.0 + 1e-15, F64.max_value())) }
  var sampler = Sampler<Bool>.new(model, false, random.new(1), settings)
  sampler.run_until(100)
  expect sampler.samples() == List.filled(100, true)
}
