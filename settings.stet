// What the user chooses for a run.
import ./ladders { Ladder }

pub type Interval = Int where it >= 1

// In a sweep, each chain tries one move, the hottest is offered a fresh draw if the model has them,
// and then every other pair of neighbors tries a swap.
pub data Settings {
  // The temperatures to start from. Warm-up tunes all but the coldest and the hottest.
  ladder: Ladder,
  // How many sweeps to make before any sample is kept.
  warm_up: Size = 2000,
  // How many sweeps to make for each sample after that. If it's above 1, a chain sometimes rests
  // for a sweep, and tries no move.
  keep_every: Interval = 1,
}
