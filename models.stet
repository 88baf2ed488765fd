// What the user wants to sample and how to move around in it, and one Metropolis-Hastings step.
import random
import ./generators { Generator, below, happens }

// A state that a move suggests, with the natural logs of two chances: that the move suggests it
// from the current state (forward), and that it would suggest the current state from there
// (backward). Only their difference matters, so leave both out if they're equal.
pub data Proposal<State: Owned> { state: State, log_forward: F64 = 0.0, log_backward: F64 = 0.0 }

pub type Frequency = u32 where it >= 1

pub data Move<State: Owned, Rng: Generator = random.Rng> {
  name: Text,
  // Returns none if the move can't be made from this state, which counts as a rejection.
  propose: fn(State, edit Rng) -> Proposal<State>?,
  // How often the move is picked, compared with the others.
  frequency: Frequency = 1,
  // For a move that can't undo itself, such as "grow", the name of the one that does, such as
  // "prune". That has to name this one in turn. A proposal's log_backward is then the chance that
  // the other move suggests the way back, and the sampler allows for their frequencies.
  undone_by: Text? = none,
}

pub type ModelError =
  | no_moves
  | repeated_name(Text)
  | unpaired(Text)
  | bad_log_weight(F64)
  | bad_log_prior(F64)
  | bad_log_likelihood(F64)
  | bad_odds(Text)

ModelError is Shown {
  fn text(self) -> Text {
    match self {
      :no_moves => "a model needs at least one move"
      :repeated_name(name) => "two moves are named {name}"
      :unpaired(name) => "the move {name} must be undone by a move that it undoes in turn"
      :bad_log_weight(value) => "a log weight was {value}, and must be finite or minus infinity"
      :bad_log_prior(value) => "a log prior was {value}, and must be finite or minus infinity"
      :bad_log_likelihood(value) =>
        "a log likelihood was {value}, and must be finite or minus infinity"
      :bad_odds(name) =>
        "the move {name} gave bad odds: both must be finite, or log_backward minus infinity"
    }
  }
}

data Prior<State: Owned, Rng: Generator> {
  log_prior: fn(State) -> F64,
  draw: (fn(edit Rng) -> State)?,
}

pub type Model<State: Owned, Rng: Generator = random.Rng> {
  // A single log weight is flattened whole, so it's held as a likelihood with no prior.
  prior: Prior<State, Rng>? = none,
  log_likelihood: fn(State) -> F64,
  pub readonly moves: List<Move<State, Rng>>,
  // For each move, the sum of its frequency and those of the moves before it.
  running_totals: List<Int>,
  // For each move, the log of how much more often its reverse is picked than it is.
  log_picking_odds: List<F64>,
}
  claim @log_picking_odds.size == @moves.size
  claim @moves.size >= 1 and @running_totals.size == @moves.size
  claim every position, move in @moves {
    @running_totals[position]
      == move.frequency + if position == 0 { 0 } else { @running_totals[position - 1] }
  }

// A state whose weight isn't zero, with both parts of that, so that each state is weighed only
// once.
internal type Point<State: Owned> {
  pub readonly state: State,
  pub readonly log_prior: F64,
  pub readonly log_likelihood: F64,
}
  claim @log_prior.is_finite() and @log_likelihood.is_finite()

// One step of a chain: the position of the move that was tried, and where it led if it was
// accepted.
internal data Step<State: Owned> { move: Size, accepted: Point<State>? }

// A fresh draw from the prior, which no chain has been offered yet.
internal type Draw<State: Owned> = zero_prior | zero_likelihood | weighed(Point<State>)

// Returns none for a draw of zero prior, which has no likelihood.
internal fn Draw.log_likelihood(self) -> F64? {
  match self {
    :zero_prior => none
    :zero_likelihood => -F64.infinity()
    :weighed(point) => point.log_likelihood
  }
}

// `log_weight` returns the natural log of a state's weight, or minus infinity for a weight of zero.
// The weights needn't add up to 1.
pub fn Model.new(
  take log_weight: fn(State) -> F64,
  take moves: List<Move<State, Rng>>,
) -> Model<State, Rng> fails ModelError {
  if moves.is_empty() { fail :no_moves }
  var positions = Map<Text, Int>()
  for position, move in moves {
    if positions.has(move.name) { fail :repeated_name(move.name) }
    positions[move.name] = position
  }

  log_picking_odds = moves.map(move => {
    position = positions.get(move.reverse_name()) else fail ModelError.unpaired(move.name)
    reverse_move = moves[position]
    if reverse_move.reverse_name() != move.name { fail ModelError.unpaired(move.name) }
    (F64(reverse_move.frequency) / F64(move.frequency)).ln()
  })

  var running_totals = List<Int>()
  for move in moves {
    running_totals.push((running_totals.last() else 0) + move.frequency)
  }

  Model { log_likelihood: log_weight, moves, running_totals, log_picking_odds }
}

// A model whose weights are a prior times a likelihood, of which only the likelihood is flattened.
// Either part may be minus infinity, and the prior needn't add up to 1. `log_likelihood` is only
// called on a state whose log prior is finite.
//
// `draw` returns an independent state from the prior. If it's given, every sweep offers one to the
// hottest chain, and the report gives the evidence.
pub fn Model.with_prior(
  take log_prior: fn(State) -> F64,
  take log_likelihood: fn(State) -> F64,
  take moves: List<Move<State, Rng>>,
  take draw: (fn(edit Rng) -> State)? = none,
) -> Model<State, Rng> fails ModelError {
  prior = Prior<State, Rng> { log_prior, draw }
  Model { ..Model<State, Rng>.new(log_likelihood, moves), prior }
}

internal fn Model.has_prior(self) -> Bool { @prior is not none }

internal fn Model.has_draws(self) -> Bool { @prior?.draw is not none }

fn Model.log_prior(self, state: State) -> F64 {
  if @prior is some(prior) { prior.log_prior(state) } else { 0.0 }
}

fn Move.reverse_name(self) -> Str { @undone_by else @name }

// Returns none for a state of zero weight.
internal fn Model.weigh(self, take state: State) -> Point<State>? fails ModelError {
  claim succeeds == (@can_enter(old state) or @rules_out(old state))
  claim if succeeds { (result is none) == @rules_out(old state) }

  // A failure names the part that was bad, and gives its value.
  claim if fails and not @log_prior(old state).is_finite() {
    fails :bad_log_prior(value) and identical(value, @log_prior(old state))
  } else if fails and @has_prior() {
    fails :bad_log_likelihood(value) and identical(value, @log_likelihood(old state))
  } else if fails {
    fails :bad_log_weight(value) and identical(value, @log_likelihood(old state))
  }

  log_prior = try @weigh_prior(state)
  @weigh_likelihood(state, log_prior)
}

// Returns a state's log prior, or none if its prior is zero.
fn Model.weigh_prior(self, state: State) -> F64? fails ModelError {
  log_prior = @log_prior(state)
  if log_prior == -F64.infinity() { return none }
  if not log_prior.is_finite() { fail :bad_log_prior(log_prior) }
  log_prior
}

// Finishes weighing a state, or returns none if its likelihood is zero. Nothing else calls the
// user's likelihood.
fn Model.weigh_likelihood(self, take state: State, log_prior: F64) -> Point<State>?
    fails ModelError {
  proved require log_prior.is_finite() and identical(log_prior, @log_prior(state))

  log_likelihood = @log_likelihood(state)
  if log_likelihood.is_finite() { return Point { state, log_prior, log_likelihood } }
  if log_likelihood == -F64.infinity() { return none }
  if @has_prior() { fail :bad_log_likelihood(log_likelihood) }
  fail :bad_log_weight(log_likelihood)
}

internal spec fn Model.can_enter(self, state: State) -> Bool {
  @log_prior(state).is_finite() and @log_likelihood(state).is_finite()
}

// Whether a state has zero weight.
spec fn Model.rules_out(self, state: State) -> Bool {
  @log_prior(state) == -F64.infinity()
    or (@log_prior(state).is_finite() and @log_likelihood(state) == -F64.infinity())
}

// Whether the model gives a point's state some weight, in the parts that are stored with it, bit
// for bit.
internal spec fn Model.gives_weight_to(self, point: Point<State>) -> Bool {
  @can_enter(point.state)
    and identical(@log_prior(point.state), point.log_prior)
    and identical(@log_likelihood(point.state), point.log_likelihood)
}

internal spec fn Model.gives_weight_to_all(self, points: [Point<State>]) -> Bool {
  every point in points { @gives_weight_to(point) }
}

// What resuming can tell of a point that another model weighed, which is less than gives_weight_to.
// It compares the parts by ==, so 0 passes for -0, and a checkpoint of a single log weight has no
// log priors to compare.
internal spec fn Model.agrees_with(self, point: Point<State>) -> Bool {
  (not @has_prior() or @log_prior(point.state) == point.log_prior)
    and @log_likelihood(point.state) == point.log_likelihood
}

internal spec fn Model.has_moves_like(self, other: Model<State, Rng>) -> Bool {
  @moves.size == other.moves.size and every position, move in @moves {
    twin = other.moves[position]
    move.name == twin.name and move.frequency == twin.frequency and move.undone_by == twin.undone_by
  }
}

// Tries one move, on the target whose likelihood is raised to the power 1 / temperature.
internal fn Model.step(self, current: Point<State>, temperature: F64, edit rng: Rng) -> Step<State>
    fails ModelError {
  claim if succeeds and result.accepted is some(point) { @gives_weight_to(point) }

  move = @pick_move(edit rng)
  proposal = @moves[move].propose(current.state, edit rng) else return Step { move, accepted: none }
  Step { move, accepted: @judge(move, proposal, current, temperature, edit rng) }
}

// Returns where this move's proposal leads, or none if it's rejected. A move can be judged here,
// before the run changes, since it starts from where its chain began the sweep. A fresh draw has
// to wait for Run.offer.
fn Model.judge(
  self,
  move: Size,
  take proposal: Proposal<State>,
  current: Point<State>,
  temperature: F64,
  edit rng: Rng,
) -> Point<State>? fails ModelError {
  spec has_good_odds = (old proposal).log_forward.is_finite()
    and ((old proposal).log_backward.is_finite() or (old proposal).log_backward == -F64.infinity())

  // Zero weight is a rejection that uses no draw, just as if the move had returned none.
  claim if @rules_out((old proposal).state) {
    succeeds and result is none and identical(rng, old rng)
  } else if not has_good_odds {
    fails :bad_odds(name) and name == @moves[move].name
  } else {
    succeeds == @can_enter((old proposal).state)
  }

  (candidate, log_odds) = try @weigh_proposal(move, proposal)

  // The odds belong to the move and not to the target, so like the prior, they aren't flattened.
  log_gain = (candidate.log_prior - current.log_prior)
    + (candidate.log_likelihood - current.log_likelihood) / temperature

  log_ratio = log_gain + log_odds + @log_picking_odds[move]
  if happens(acceptance_chance(log_ratio), edit rng) { candidate } else { none }
}

// Returns where a proposal leads and its log odds, or none if it has zero weight.
fn Model.weigh_proposal(self, move: Size, take proposal: Proposal<State>) -> (Point<State>, F64)?
    fails ModelError {
  claim Model.weigh_likelihood.calls.size <= 1

  log_odds = proposal.log_odds() else {
    // There may be no way to work out the odds of a state that can't be entered. On any other, the
    // move is named, even if the weight is bad too.
    has_zero_weight = (@weigh(take proposal.state) is none) catch _ { false }
    if has_zero_weight { return none }
    fail :bad_odds(@moves[move].name)
  }

  (try @weigh(take proposal.state), log_odds)
}

// Returns none if the model has no fresh draws.
internal fn Model.draw(self, edit rng: Rng) -> Draw<State>? fails ModelError {
  claim if succeeds { (result is not none) == @has_draws() }
  claim if succeeds and result is some(:weighed(point)) { @gives_weight_to(point) }
  claim Model.weigh_likelihood.calls.size <= 1

  draw = try @prior?.draw
  state = draw(edit rng)
  log_prior = @weigh_prior(state) else return :zero_prior
  point = @weigh_likelihood(state, log_prior) else return :zero_likelihood
  :weighed(point)
}

fn Model.pick_move(self, edit rng: Rng) -> Size {
  ticket = below(@running_totals[@moves.size - 1], edit rng)
  @running_totals.partition_point(total => total <= ticket)
}

// Returns none for odds that can't be right. A proposal that was just made can't have had no
// chance. One with no way back is allowed, and is always rejected.
fn Proposal.log_odds(self) -> F64? {
  if @log_forward.is_finite() and @log_backward < F64.infinity() {
    @log_backward - @log_forward
  } else {
    none
  }
}

// The Metropolis rule.
internal fn acceptance_chance(log_ratio: F64) -> F64 {
  if log_ratio >= 0.0 { 1.0 } else { log_ratio.exp() }
}
