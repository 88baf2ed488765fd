// Counts what was accepted, and follows the states along the ladder to count their round trips.
import bytes { Bytes }

pub type Acceptance { pub readonly tried: Size = 0, pub readonly accepted: Size = 0 }
  claim @accepted <= @tried

pub Acceptance is Bytes

// The share of tries that were accepted, or none if there were no tries.
pub fn Acceptance.rate(self) -> F64? {
  if @tried == 0 { none } else { F64(@accepted) / F64(@tried) }
}

fn Acceptance.record(edit self, is_accepted: Bool) {
  @tried += 1
  if is_accepted { @accepted += 1 }
}

// How far along a round trip a state is. Its first trip begins when it's first in the hottest
// chain.
type Leg = not_started | cooling | warming

internal type Tally {
  // For each chain, the count of each move.
  pub readonly moves: List<List<Acceptance>>,
  // For each chain but the hottest, its swaps with the next hotter one.
  pub readonly swaps: List<Acceptance>,
  // The fresh draws that were offered to the hottest chain.
  pub readonly draws: Acceptance = Acceptance {},
  // For each chain, the leg of the state that's in it now.
  legs: List<Leg>,
  pub readonly round_trips: Size = 0,
}
  claim @legs.size == @moves.size and @swaps.size == @moves.size - 1

pub Tally is Bytes

internal fn Tally.new(chains: Size, moves: Size) -> Tally {
  require chains >= 1

  Tally {
    moves: List.filled(chains, List.filled(moves, Acceptance {})),
    swaps: List.filled(chains - 1, Acceptance {}),
    legs: List.filled(chains - 1, Leg.not_started) + [Leg.cooling],
  }
}

internal spec fn Tally.has_counts_for(self, moves: Int) -> Bool {
  every counts in @moves { counts.size == moves }
}

// How many of a chain's moves and fresh draws, and of its swaps with either neighbor, have been
// accepted.
internal spec fn Tally.accepted_by(self, chain: Int) -> Int {
  if chain < 0 or chain >= @moves.size { return 0 }
  with_colder = if chain > 0 { @swaps[chain - 1].accepted } else { 0 }
  with_hotter = if chain < @swaps.size { @swaps[chain].accepted } else { 0 }
  drawn = if chain == @swaps.size { @draws.accepted } else { 0 }
  @moves[chain].sum(count => count.accepted) + drawn + with_colder + with_hotter
}

internal fn Tally.record_move(edit self, chain: Size, move: Size, is_accepted: Bool) {
  claim every other in 0..@moves.size {
    added = if is_accepted and other == chain { 1 } else { 0 }
    @accepted_by(other) == (old self).accepted_by(other) + added
  }

  @moves[chain][move].record(is_accepted)
}

// As with a move, the new state carries on the old one's round trip.
internal fn Tally.record_draw(edit self, is_accepted: Bool) {
  claim every chain in 0..@moves.size {
    added = if is_accepted and chain == @moves.size - 1 { 1 } else { 0 }
    @accepted_by(chain) == (old self).accepted_by(chain) + added
  }

  @draws.record(is_accepted)
}

// Records a swap that was tried between this chain and the next hotter one.
internal fn Tally.record_swap(edit self, colder: Size, is_accepted: Bool) {
  claim every chain in 0..@moves.size {
    added = if is_accepted and colder <= chain <= colder + 1 { 1 } else { 0 }
    @accepted_by(chain) == (old self).accepted_by(chain) + added
  }

  @swaps[colder].record(is_accepted)
  if not is_accepted { return }

  hotter = colder + 1
  @legs.swap(colder, hotter)
  if colder == 0 and @legs[colder] == :cooling { @legs[colder] = :warming }
  if hotter == @legs.size - 1 {
    if @legs[hotter] == :warming { @round_trips += 1 }
    @legs[hotter] = :cooling
  }
}
