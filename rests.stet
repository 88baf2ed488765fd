// When a chain rests for a sweep, and tries no move.
//
// Moves that are never rejected can take a state back and forth between two halves of the states,
// so that every second sweep finds it in the same half. An even keep_every would only see that
// half. So can an odd one, if swaps that are never rejected bring the state back to the coldest
// chain like clockwork. Resting at random breaks that rhythm.
import ./generators { Generator, happens }
import ./settings { Interval }

// More rests even out the halves sooner, but a chain has to try a move in nine sweeps of ten.
// Another value would change the runs that users have saved.
const rest_chance = 0.09

// Keeping every sweep needs no rests, since a state stays in the coldest chain for at least two in
// a row.
internal fn needs_rests(keep_every: Interval) -> Bool { keep_every > 1 }

internal fn takes_rest<Rng: Generator>(edit rng: Rng) -> Bool { happens(rest_chance, edit rng) }
