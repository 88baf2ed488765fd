import random
import ./helpers { Constant, follows, halfway, listed, luckiest, unluckiest }

fn offer(_state: Int, edit _rng: Constant, proposal: Proposal<Int>?) -> Proposal<Int>? { proposal }

// Takes one step from state 0, and returns the state that was accepted, if any.
fn step_from_zero(
  weights: [F64],
  proposal: Proposal<Int>?,
  rng: Constant,
  temperature: F64 = 1.0,
) -> Int? {
  model = Model<Int, Constant>.new(listed(_, weights), [
    Move { name: "offer", propose: offer(_, _, proposal) },
  ])

  start = model.weigh(0) else panic("state 0 has some weight")
  var draws = copy rng
  model.step(start, temperature, edit draws).accepted?.state
}

const to_one = Proposal { state: 1 }

test "a move uphill or on the level is always accepted" {
  expect step_from_zero([1.0, each(1.0, 2.0, 1e300)], to_one, unluckiest) == 1
}

test "a move downhill is accepted with the ratio of the weights" {
  expect step_from_zero([1.0, 0.51], to_one, halfway) == 1
  expect step_from_zero([1.0, 0.49], to_one, halfway) is none
}

test "even a chance of one in a trillion is taken at its value" {
  // Every draw is 2^-40, or 9.09e-13.
  rare = Constant { bits: 1 << 24 }
  expect step_from_zero([1.0, 9.2e-13], to_one, rare) == 1
  expect step_from_zero([1.0, 9.0e-13], to_one, rare) is none
}

test "odds that are left out are even" {
  expect to_one == Proposal { state: 1, log_forward: 0.0, log_backward: 0.0 }
}

test "a temperature of 2 takes the square root of the weights" {
  expect step_from_zero([1.0, 0.26], to_one, halfway, 2.0) == 1
  expect step_from_zero([1.0, 0.24], to_one, halfway, 2.0) is none
}

test "the odds count in full at every temperature" {
  temperature = each(1.0, 50.0)
  likely_back = Proposal { state: 1, log_forward: 0.8.ln(), log_backward: 0.41.ln() }
  unlikely_back = Proposal { ..likely_back, log_backward: 0.39.ln() }
  expect step_from_zero([1.0, 1.0], likely_back, halfway, temperature) == 1
  expect step_from_zero([1.0, 1.0], unlikely_back, halfway, temperature) is none
}

test "a state of zero weight is refused, whatever the heat, the odds and the luck" {
  tempting = Proposal { state: 1, log_forward: F64.min_value(), log_backward: F64.max_value() }
  expect step_from_zero([1.0, 0.0], each(to_one, tempting), luckiest, each(1.0, 1e300)) is none
}

test "a move that can't be made, or can't be undone, is rejected" {
  one_way = Proposal { state: 1, log_backward: -F64.infinity() }
  expect step_from_zero([1.0, 9.0], one_way, luckiest) is none
  expect step_from_zero([1.0, 9.0], none, luckiest) is none
}

test "a weight that's infinite or isn't a number is a failure" {
  expect step_from_zero([1.0, each(F64.infinity(), -1.0)], to_one, halfway) fails :bad_log_weight(_)
}

test "impossible odds are a failure that names the move" {
  proposal = each(
    Proposal { state: 1, log_forward: F64.nan() },
    Proposal { state: 1, log_forward: F64.infinity() },
    Proposal { state: 1, log_forward: -F64.infinity() },
    Proposal { state: 1, log_backward: F64.nan() },
    Proposal { state: 1, log_backward: F64.infinity() },
  )

  expect step_from_zero([1.0, 1.0], proposal, halfway) fails :bad_odds("offer")
}

test "a failure says which of several moves was at fault" {
  broken = Proposal { state: 1, log_forward: F64.nan() }
  model = Model<Int, Constant>.new(listed(_, [1.0, 1.0]), [
    Move { name: "first", propose: offer(_, _, to_one) },
    Move { name: "broken", propose: offer(_, _, broken) },
    Move { name: "last", propose: offer(_, _, to_one) },
  ])

  start = model.weigh(0) else panic("state 0 has some weight")
  var rng = halfway
  expect model.step(start, 1.0, edit rng) fails :bad_odds("broken")
}

// Goes up four times as often as it goes down.
fn lopsided(state: Int, edit rng: random.Rng) -> Proposal<Int>? {
  if rng.chance(0.8) {
    Proposal { state: state + 1, log_forward: 0.8.ln(), log_backward: 0.2.ln() }
  } else {
    Proposal { state: state - 1, log_forward: 0.2.ln(), log_backward: 0.8.ln() }
  }
}

test "a model needs moves, each with its own name" {
  move = Move<Int> { name: "walk", propose: lopsided }
  expect Model<Int>.new(listed(_, [1.0]), []) fails :no_moves
  expect Model<Int>.new(listed(_, [1.0]), [move, move]) fails :repeated_name("walk")

  other = Move { ..move, name: "stroll" }
  expect Model<Int>.new(listed(_, [1.0]), [move, other, move]) fails :repeated_name("walk")
}

test "moves are picked by their frequencies" {
  model = Model<Int>.new(listed(_, [1.0]), [
    Move { name: "rare", propose: lopsided },
    Move { name: "common", propose: lopsided, frequency: 6 },
    Move { name: "middling", propose: lopsided, frequency: 3 },
  ])

  var rng = random.new(1)
  expect follows(List.filled_by(20_000, _ => model.pick_move(edit rng)), [1.0, 6.0, 3.0], 0.01)
}

test "each move is picked by as many draws as its frequency" (
  first: Frequency,
  rest: List<Frequency>,
) {
  frequencies = [first] + rest
  moves = List.filled_by(frequencies.size, i => {
    Move<Int, Constant> { name: "{i}", propose: offer(_, _, to_one), frequency: frequencies[i] }
  })

  model = Model<Int, Constant>.new(listed(_, [1.0]), moves)
  total = frequencies.sum(frequency => Int(frequency))
  var start = 0
  for position, frequency in frequencies {
    // The lowest and the highest bits in this move's share of them.
    for bits in [bits_from(start, total), bits_from(start + frequency, total) - 1] {
      var rng = Constant { bits: u64(bits) }
      expect model.pick_move(edit rng) == position
    }

    start += frequency
  }
}

// The lowest 64 bits that are at least part / total of the way through their range.
fn bits_from(part: Int, total: Int) -> i128 { ((i128(part) << 64) + total - 1) / total }

// Returns the states that one chain passes through, starting from 0.
fn walk(model: Model<Int>, temperature: F64) -> List<Int> {
  var rng = random.new(1), states = List<Int>()
  var point = model.weigh(0) else panic("state 0 has some weight")
  for _ in 0..500_000 {
    if model.step(point, temperature, edit rng).accepted is some(next) { point = next }
    states.push(point.state)
  }

  states
}

test "a chain with a lopsided move follows its flattened target" {
  model =
    Model<Int>.new(listed(_, [16.0, 1.0, 9.0, 4.0]), [Move { name: "walk", propose: lopsided }])

  expect follows(walk(model, 1.0), [16.0, 1.0, 9.0, 4.0], 0.02)
  expect follows(walk(model, 2.0), [4.0, 1.0, 3.0, 2.0], 0.01)
}

fn shift(state: Int, edit _rng: random.Rng, distance: Int) -> Proposal<Int>? {
  Proposal { state: state + distance }
}

fn up_and_down(up_undone_by: Text?, down_undone_by: Text?) -> Model<Int> {
  Model<Int>.new(listed(_, [16.0, 1.0, 9.0, 4.0]), [
    Move { name: "up", propose: shift(_, _, 1), frequency: 3, undone_by: up_undone_by },
    Move { name: "down", propose: shift(_, _, -1), undone_by: down_undone_by },
  ])
}

test "two moves that undo each other needn't be picked equally often" {
  model = up_and_down("down", "up")
  expect follows(walk(model, 1.0), [16.0, 1.0, 9.0, 4.0], 0.02)
  expect follows(walk(model, 2.0), [4.0, 1.0, 3.0, 2.0], 0.01)
}

test "both moves of a pair have to name the other" {
  expect up_and_down("down", none) fails :unpaired("up")
  expect up_and_down(none, "up") fails :unpaired("down")
  expect up_and_down("sideways", "up") fails :unpaired("up")
}
