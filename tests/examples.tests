// Priors and likelihoods that several files of tests use.
import random
import tempering { Ladder, Model, Move, Proposal, Sampler, Settings }

// Its letters are from an alphabet of four.
pub type Word = List<u8>

pub fn word_prior(word: Word) -> F64 { F64(word.size) * 0.2.ln() }

pub fn word_likelihood(word: Word) -> F64 {
  -4.0 * F64(min((word.size - 2).pow(2), (word.size - 12).pow(2)))
}

fn add_letter(word: Word, edit rng: random.Rng) -> Proposal<Word>? {
  Proposal { state: word + [u8(rng.below(4))], log_forward: 0.25.ln() }
}

fn drop_letter(word: Word, edit _rng: random.Rng) -> Proposal<Word>? {
  if word.is_empty() { return none }
  Proposal { state: copy word[..word.size - 1], log_backward: 0.25.ln() }
}

pub const word_moves: List<Move<Word>> = [
  Move { name: "add", propose: add_letter, undone_by: "drop" },
  Move { name: "drop", propose: drop_letter, undone_by: "add" },
]

fn draw_word(edit rng: random.Rng) -> Word {
  var word: Word = []
  while rng.chance(0.8) { word.push(u8(rng.below(4))) }
  word
}

pub fn drawn_words() -> Model<Word> {
  Model<Word>.with_prior(word_prior, word_likelihood, word_moves, draw: draw_word)
}

pub fn word_sampler(model: Model<Word>, keep_every: Int = 1) -> Sampler<Word> {
  settings = Settings { ladder: Ladder.geometric(8, 100.0), keep_every }
  Sampler<Word>.new(model, List.filled(12, u8(0)), random.new(1), settings)
}

pub fn share_of_short(words: [Word]) -> F64 {
  F64(words.count(word => word.size < 7)) / F64(words.size)
}

// The log of a part's value, for each face of a die.
pub type Faces = [F64; 6]

pub const zero = -F64.infinity()
pub const die_prior: Faces = [0.0, 0.0, 0.0, 0.0, 0.0, zero]
pub const die_likelihood: Faces = [0.0, 2.0.ln(), 3.0.ln(), 4.0.ln(), zero, 0.0]

pub fn on_face(face: Int, part: Faces) -> F64 { part[face - 1] }

pub fn shifted(take part: Faces, amount: F64) -> Faces {
  for edit value in part { value += amount }
  part
}

// A likelihood that mustn't be called unless the log prior is finite.
pub fn within_prior(face: Int, prior: Faces, likelihood: Faces) -> F64 {
  if not on_face(face, prior).is_finite() { panic("the likelihood was called on {face}") }
  on_face(face, likelihood)
}

fn give_up(_face: Int, edit _rng: random.Rng) -> Proposal<Int>? { none }

pub const giving_up = Move<Int> { name: "give up", propose: give_up }

fn roll(edit rng: random.Rng, lowest: Int, highest: Int) -> Int { rng.between(lowest, highest) }

// Its fresh draws are fair among the faces from `lowest` to `highest`.
pub fn rolled_die(
  prior: Faces = die_prior,
  likelihood: Faces = die_likelihood,
  lowest: Int = 1,
  highest: Int = 6,
) -> Model<Int> {
  Model<Int>.with_prior(
    on_face(_, prior),
    within_prior(_, prior, likelihood),
    [giving_up],
    draw: roll(_, lowest, highest),
  )
}

pub fn die_sampler(model: Model<Int>, chains: Int = 3, keep_every: Int = 1) -> Sampler<Int> {
  ladder = Ladder.geometric(chains, if chains == 1 { 1.0 } else { 8.0 })
  Sampler<Int>.new(model, 1, random.new(1), Settings { ladder, keep_every })
}
