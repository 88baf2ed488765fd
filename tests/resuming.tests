// Checkpoints, as a user of the package sees them.
import bytes { Bytes }
import crc
import random
import tempering { Generator, Ladder, Model, Move, Proposal, Sampler, Settings }
import /helpers { flat, giving_up }
import ./fixtures/peaks { peaks }

fn two_wells(x: F64, depth: F64) -> F64 { -depth * (x * x - 1.0).powi(2) }

fn nudge(x: F64, edit rng: random.Rng) -> Proposal<F64>? { Proposal { state: x + rng.normal() } }

const nudging = Move<F64> { name: "nudge", propose: nudge }

fn wells() -> Model<F64> { Model<F64>.new(two_wells(_, 9.0), [nudging]) }

fn started(seed: Int) -> Sampler<F64> {
  settings = Settings { ladder: Ladder.geometric(4, 30.0), warm_up: 90, keep_every: 3 }
  Sampler<F64>.new(wells(), 0.5, random.new(seed), settings)
}

test "a run that's stopped and resumed after every sweep is the same run" (seed: Int) {
  var straight = started(seed), resumed = started(seed)
  for _ in 0..200 {
    straight.advance(1)
    resumed = Sampler<F64>.resume(wells(), resumed.checkpoint())
    resumed.advance(1)
    expect resumed.samples() == straight.samples() and resumed.report() == straight.report()
  }

  expect resumed.checkpoint() == straight.checkpoint()
}

test "no sample is lost or repeated, wherever the stops are" (seed: Int, stops: List<(u8, Bool)>) {
  var straight = started(seed), resumed = started(seed), taken = List<F64>()
  straight.advance(stops.sum(stop => Int(stop.0)))
  for (sweeps, takes_samples) in stops {
    resumed.advance(sweeps)
    if takes_samples { taken.append(resumed.take_samples()) }
    resumed = Sampler<F64>.resume(wells(), resumed.checkpoint())
  }

  expect taken + resumed.take_samples() == straight.take_samples()
  expect resumed.checkpoint() == straight.checkpoint()
}

test "advancing by no sweeps leaves the checkpoint as it was" {
  var sampler = peaks()
  sampler.advance(each(0, 1500, 2000, 2001))
  saved = sampler.checkpoint()
  sampler.advance(0)
  expect sampler.checkpoint() == saved
}

fn saved_midway() -> List<u8> {
  var sampler = started(1)
  sampler.advance(100)
  sampler.checkpoint()
}

test "a checkpoint that's cut short or has a flipped bit is refused" {
  saved = saved_midway()
  for at in 0..saved.size {
    expect Sampler<F64>.resume(wells(), saved[..at]) fails :unreadable
    var damaged = copy saved
    damaged[at] ^= u8(1) << (at % 8)
    expect Sampler<F64>.resume(wells(), damaged) fails :unreadable
  }
}

test "a forged checkpoint with a good checksum is refused, or runs without a panic" {
  saved = saved_midway()
  for at in 0..saved.size - 4 {
    for byte in [0, 1, 96, 255] {
      var forged = copy saved[..saved.size - 4]
      forged[at] = u8(byte)
      forged.put_le32(crc.crc32(0, forged))
      var sampler = Sampler<F64>.resume(wells(), forged) catch _ { continue }
      sampler.advance(4)
      expect sampler.report().chains[0].temperature == 1.0
    }
  }
}

test "a checkpoint with bytes left over is refused, even if its checksum covers them" {
  saved = saved_midway()
  var padded = copy saved[..saved.size - 4]
  padded.push(0)
  padded.put_le32(crc.crc32(0, padded))
  expect Sampler<F64>.resume(wells(), padded) fails :unreadable
}

test "a checkpoint is refused by a model that has changed" {
  saved = saved_midway()
  reweighed = Model<F64>.new(two_wells(_, each(9.5, F64.infinity(), -F64.infinity())), [nudging])
  expect Sampler<F64>.resume(reweighed, saved) fails :different_weights

  renamed = Move { ..nudging, name: "push" }
  moves = each<List<Move<F64>>>([renamed], [nudging, renamed], [Move { ..nudging, frequency: 2 }])
  expect Sampler<F64>.resume(Model<F64>.new(two_wells(_, 9.0), moves), saved) fails :different_moves
}

// Each move is its name, and the name of the one that undoes it.
fn with_moves(moves: [(Text, Text?)]) -> Model<F64> {
  named = moves.map(((name, undone_by)) => Move { ..nudging, name, undone_by })
  Model<F64>.new(two_wells(_, 9.0), named)
}

test "the same moves are refused if they're paired or ordered differently" {
  models = [
    with_moves([("a", none), ("b", none), ("c", none), ("d", none)]),
    with_moves([("a", none), ("b", none), ("d", none), ("c", none)]),
    with_moves([("a", none), ("b", none), ("c", "d"), ("d", "c")]),
    with_moves([("a", "b"), ("b", "a"), ("c", "d"), ("d", "c")]),
    with_moves([("a", "c"), ("b", "d"), ("c", "a"), ("d", "b")]),
  ]

  made_with = each(0..models.size)
  settings = Settings { ladder: Ladder.geometric(2, 4.0) }
  saved = Sampler<F64>.new(models[made_with], 0.5, random.new(1), settings).checkpoint()
  for position, model in models {
    if position == made_with {
      expect Sampler<F64>.resume(model, saved) succeeds
    } else {
      expect Sampler<F64>.resume(model, saved) fails :different_moves
    }
  }
}

// A state that nests and a generator, both of the user's own.
type Vine is Bytes = tip | stem(Vine)

data Lcg is Bytes { state: u64 }

Lcg is Generator {
  fn random_bits(edit self) -> u64 {
    @state = @state *% 6364136223846793005 +% 1442695040888963407
    @state
  }
}

fn Vine.length(self) -> Int {
  if self is :stem(rest) { 1 + rest.length() } else { 0 }
}

fn favor_short(vine: Vine) -> F64 { -F64(vine.length()) }

fn grow_or_trim(vine: Vine, edit rng: Lcg) -> Proposal<Vine>? {
  if rng.random_bits() >> 63 == 0 { return Proposal { state: Vine.stem(vine) } }
  :stem(rest) = vine else return none
  Proposal { state: rest }
}

fn vines() -> Model<Vine, Lcg> {
  Model<Vine, Lcg>.new(favor_short, [Move { name: "grow or trim", propose: grow_or_trim }])
}

fn vine_sampler(length: Int) -> Sampler<Vine, Lcg> {
  var vine = Vine.tip
  for _ in 0..length { vine = :stem(vine) }
  settings = Settings { ladder: Ladder.geometric(3, 4.0), warm_up: 40 }
  Sampler<Vine, Lcg>.new(vines(), vine, Lcg { state: 1 }, settings)
}

test "the user's own state and generator are saved too" {
  var straight = vine_sampler(3)
  straight.advance(25)
  var resumed = Sampler<Vine, Lcg>.resume(vines(), straight.checkpoint())
  straight.run_until(100)
  resumed.run_until(100)
  expect resumed.samples() == straight.samples() and resumed.report() == straight.report()
  expect Sampler<Vine, Lcg>.resume(vines(), saved_midway()) fails :unreadable
}

test "a state that's too deep to read back fails when it's saved, and not later" {
  expect vine_sampler(200).checkpoint() succeeds
  expect vine_sampler(300).checkpoint() fails TooDeep {}
  for length in 200..300 {
    saved = vine_sampler(length).checkpoint() catch _ { continue }
    expect Sampler<Vine, Lcg>.resume(vines(), saved) succeeds
  }
}

data Node is Bytes { children: List<Node> }

test "a tree of records can be saved if it's at most 128 deep" {
  depth = each(128, 129)
  var tree = Node { children: [] }
  for _ in 1..depth { tree = Node { children: [tree] } }
  model = Model<Node>.new(flat<Node>, [giving_up()])
  settings = Settings { ladder: Ladder.geometric(2, 4.0), warm_up: 0 }
  var sampler = Sampler<Node>.new(model, tree, random.new(1), settings)
  sampler.run_until(1)
  if depth == 128 {
    expect Sampler<Node>.resume(model, sampler.checkpoint()).samples() == [tree]
  } else {
    expect sampler.checkpoint() fails TooDeep {}
  }
}
