// Which neighbors try to swap their states, and how likely they are to do so.
import ./ladders { Ladder }
import ./models { Point, acceptance_chance }

// After this many sweeps, every other pair tries a swap, starting with this chain and the next.
// Even and odd pairs take turns, so a state whose swaps are accepted keeps going the same way along
// the ladder. With pairs picked at random it would wander, and take far longer to reach an end.
internal fn first_to_swap(sweeps: Size) -> Size { sweeps % 2 }

// The chance of accepting a swap between this chain and the next hotter one. They have the same
// prior, so it cancels out.
internal fn swap_chance<State: Owned>(ladder: Ladder, points: [Point<State>], colder: Size) -> F64 {
  gap = ladder.gap_above(colder)

  // Multiplying first can't give NaN, as a gap that rounds to 0 times a difference that overflows
  // would.
  acceptance_chance(gap * points[colder + 1].log_likelihood - gap * points[colder].log_likelihood)
}
