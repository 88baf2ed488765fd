// Parallel tempering over any type of state.

pub module

import random
import ./generators
import ./ladders
import ./models

pub trait Generator = generators.Generator
pub type Proposal<State: Owned> = models.Proposal<State>
pub type Frequency = models.Frequency
pub type Move<State: Owned, Rng: Generator = random.Rng> = models.Move<State, Rng>
pub type Model<State: Owned, Rng: Generator = random.Rng> = models.Model<State, Rng>
pub type ModelError = models.ModelError
pub type Ladder = ladders.Ladder
pub type BadLadder = ladders.BadLadder
