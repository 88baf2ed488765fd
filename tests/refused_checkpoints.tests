// Checkpoints that are damaged or forged, or are given to another model than the one that made
// them.
import crc
import random
import tempering { Ladder, Model, Move, Sampler, Settings }
import /helpers { giving_up }
import ./fixtures/dice {
  die, die_likelihood, die_prior, die_sampler, on_face, rolled_die, shifted, zero,
}
import ./fixtures/spikes { spikes }
import ./fixtures/vines { Lcg, Vine, vines }
import ./fixtures/wells { nudging, two_wells, well_sampler, wells }

fn saved_midway() -> List<u8> {
  var sampler = well_sampler(1)
  sampler.advance(100)
  sampler.checkpoint()
}

test "a checkpoint that's cut short or has a flipped bit is refused" {
  saved = saved_midway()
  for at in 0..saved.size {
    expect Sampler<F64>.resume(wells(), saved[..at]) fails :unreadable
    var damaged = copy saved
    damaged[at] ^= u8(1) << (at % 8)
    expect Sampler<F64>.resume(wells(), damaged) fails :unreadable
  }
}

const checksum_size = 4

// Changes a checkpoint's contents, and gives them a good checksum.
fn forged(saved: [u8], change: fn(edit List<u8>)) -> List<u8> {
  var contents = copy saved[..saved.size - checksum_size]
  change(edit contents)
  contents.put_le32(crc.crc32(0, contents))
  contents
}

fn expect_no_forgery_to_panic(model: Model<F64>, saved: [u8], chains: Int) {
  for at in 0..saved.size - checksum_size {
    for byte in [0, 1, 96, 255] {
      forgery = forged(saved, contents => { contents[at] = u8(byte) })
      var sampler = Sampler<F64>.resume(model, forgery) catch _ { continue }
      sampler.advance(4)
      report = sampler.report()
      expect report.chains.size == chains and report.chains[0].temperature == 1.0
    }
  }
}

test "a forged checkpoint with a good checksum is refused, or runs without a panic" {
  expect_no_forgery_to_panic(wells(), saved_midway(), 4)
}

test "a forged checkpoint with evidence is refused, or runs without a panic" {
  set_time_limit(120s)
  settings = Settings { ladder: Ladder.geometric(2, 5000.0) }
  var sampler = Sampler<F64>.new(spikes(), 5.0, random.new(1), settings)

  // The evidence's batches are joined three sweeps after this.
  sampler.run_until(125)
  expect_no_forgery_to_panic(spikes(), sampler.checkpoint(), 2)
}

test "a checkpoint with bytes left over is refused, even if its checksum covers them" {
  padded = forged(saved_midway(), contents => contents.push(0))
  expect Sampler<F64>.resume(wells(), padded) fails :unreadable
}

test "a checkpoint of another type of state and generator is refused" {
  expect Sampler<Vine, Lcg>.resume(vines(), saved_midway()) fails :unreadable
}

test "a checkpoint is refused by a model that has changed" {
  saved = saved_midway()
  reweighed = Model<F64>.new(two_wells(_, each(9.5, F64.infinity(), -F64.infinity())), [nudging])
  expect Sampler<F64>.resume(reweighed, saved) fails :different_weights

  renamed = Move { ..nudging, name: "push" }
  moves = each<List<Move<F64>>>([renamed], [nudging, renamed], [Move { ..nudging, frequency: 2 }])
  expect Sampler<F64>.resume(Model<F64>.new(two_wells(_, 9.0), moves), saved) fails :different_moves
}

// Each move is its name, and the name of the one that undoes it.
fn with_moves(moves: [(Text, Text?)]) -> Model<F64> {
  named = moves.map(((name, undone_by)) => Move { ..nudging, name, undone_by })
  Model<F64>.new(two_wells(_, 9.0), named)
}

test "the same moves are refused if they're paired or ordered differently" {
  models = [
    with_moves([("a", none), ("b", none), ("c", none), ("d", none)]),
    with_moves([("a", none), ("b", none), ("d", none), ("c", none)]),
    with_moves([("a", none), ("b", none), ("c", "d"), ("d", "c")]),
    with_moves([("a", "b"), ("b", "a"), ("c", "d"), ("d", "c")]),
    with_moves([("a", "c"), ("b", "d"), ("c", "a"), ("d", "b")]),
  ]

  made_with = each(0..models.size)
  settings = Settings { ladder: Ladder.geometric(2, 4.0) }
  saved = Sampler<F64>.new(models[made_with], 0.5, random.new(1), settings).checkpoint()
  for position, model in models {
    if position == made_with {
      expect Sampler<F64>.resume(model, saved) succeeds
    } else {
      expect Sampler<F64>.resume(model, saved) fails :different_moves
    }
  }
}

test "a checkpoint is refused if either part has changed, even if their product hasn't" {
  saved = die_sampler(die(die_prior, die_likelihood)).checkpoint()
  expect Sampler<Int>.resume(die(die_prior, die_likelihood), saved) succeeds

  (more, less) = each((1.0, 0.0), (0.0, 1.0), (1.0, 1.0))
  other = die(shifted(die_prior, more), shifted(die_likelihood, -less))
  expect Sampler<Int>.resume(other, saved) fails :different_weights
}

// The die's weights as a single log weight.
fn whole_die() -> Model<Int> {
  Model<Int>.new(on_face(_, [0.0, 2.0.ln(), 3.0.ln(), 4.0.ln(), zero, zero]), [giving_up()])
}

test "one log weight can't take the place of two parts, nor they its place" {
  parts = die(die_prior, die_likelihood)
  whole = whole_die()
  expect Sampler<Int>.resume(whole, die_sampler(parts).checkpoint()) fails :different_parts
  expect Sampler<Int>.resume(parts, die_sampler(whole).checkpoint()) fails :different_parts
}

test "a checkpoint with fresh draws is refused by any other form of the same weights" {
  saved = die_sampler(rolled_die()).checkpoint()
  expect Sampler<Int>.resume(rolled_die(), saved) succeeds

  undrawn = Model<Int>.with_prior(on_face(_, die_prior), on_face(_, die_likelihood), [giving_up()])
  expect Sampler<Int>.resume(undrawn, saved) fails :different_draws
  expect Sampler<Int>.resume(rolled_die(), die_sampler(undrawn).checkpoint()) fails :different_draws

  whole = whole_die()
  expect Sampler<Int>.resume(whole, saved) fails :different_parts

  other = rolled_die(shifted(die_prior, 1.0), shifted(die_likelihood, -1.0))
  expect Sampler<Int>.resume(other, saved) fails :different_weights
}
