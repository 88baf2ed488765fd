// Writes a run as bytes, and reads it back for the model that it was made with.
import bytes { Anywhere, Bytes }
import crc
import ./generators { Generator }
import ./models { Frequency, Model, Point }
import ./progress { Progress }
import ./runs { Run }

pub type CheckpointError =
  | unreadable
  | different_moves
  | different_weights
  | different_parts
  | different_draws

CheckpointError is Shown {
  fn text(self) -> Text {
    match self {
      :unreadable => "the checkpoint is damaged, or is for another type of state or generator"
      :different_moves => "the checkpoint was made with other moves, or with other frequencies"
      :different_weights => "the checkpoint was made with another log weight, prior or likelihood"
      :different_parts => "only one of the checkpoint and the model has a prior and a likelihood"
      :different_draws => "only one of the checkpoint and the model has fresh draws"
    }
  }
}

// A model's functions can't be saved, so this is all that's known of a move.
data SavedMove { name: Text, frequency: Frequency, undone_by: Text? }

// A checkpoint is this header, then the generator, the chains' states and the samples. They aren't
// one generic record, since the compiler can't prove the guards of its reader for an importer.
data Header {
  moves: List<SavedMove>,
  progress: Progress,
  log_likelihoods: List<F64>,
  // This is none for a model with a single log weight.
  log_priors: List<F64>? = none,
}

// A field is saved under its name, and this one was named before a model could have two parts.
// Without the `as`, no checkpoint that users have saved could be read.
Header is Bytes { log_likelihoods as "log_weights" }

// The bytes end with a CRC-32 of the rest. Without it, a damaged generator or state could read back
// as a valid one, and quietly give a different run.
const checksum_size = 4

// Naming this stops the user's build if their type skips a field at any depth. That field would
// come back as its default, and quietly give a different run. A failure at run time would come too
// late, when there's already a run to lose.
const must_be_saved_whole<T: Bytes<Anywhere>>: Bool =
  refuse_if(bytes.layout<T, Anywhere>.may_lose_a_part())

fn refuse_if(loses_a_part: Bool) -> Bool {
  if loses_a_part {
    fail Refused {
      message: "a checkpoint can't hold a state or generator that skips a field, since it wouldn't"
        + " resume the same run. Save the field, or work it out again in a StandIn.",
    }
  }

  true
}

internal fn encode<State: Owned + Copy + Bytes<Anywhere>, Rng: Generator + Bytes<Anywhere>>(
  model: Model<State, Rng>,
  run: Run<State, Rng>,
) -> List<u8> fails TooDeep {
  _ = must_be_saved_whole<State> and must_be_saved_whole<Rng>

  var saved = bytes.encode(Header {
    moves: saved_moves(model),
    progress: run.progress,
    log_likelihoods: run.points.map(point => point.log_likelihood),
    log_priors: if model.has_prior() { run.points.map(point => point.log_prior) } else { none },
  })

  bytes.encode_deep_to(run.rng, edit saved)
  bytes.encode_deep_to(run.points.map(point => point.state), edit saved)
  bytes.encode_deep_to(run.samples, edit saved)
  saved.put_le32(crc.crc32(0, saved))
  saved
}

internal fn decode<State: Owned + Bytes<Anywhere>, Rng: Generator + Bytes<Anywhere>>(
  model: Model<State, Rng>,
  saved: [u8],
) -> Run<State, Rng> fails CheckpointError {
  _ = must_be_saved_whole<State> and must_be_saved_whole<Rng>

  end = saved.size - checksum_size
  if end < 0 or saved.le32(end) != crc.crc32(0, saved[..end]) { fail :unreadable }

  var at = 0
  header = bytes.try_decode_at<Header>(saved[..end], edit at) else fail :unreadable
  rng = bytes.try_decode_at<Rng>(saved[..end], edit at) else fail :unreadable
  states = bytes.try_decode_at<List<State>>(saved[..end], edit at) else fail :unreadable
  samples = bytes.try_decode<List<State>>(saved[at..end]) else fail :unreadable
  if not header.progress.tally.moves.all(counts => counts.size == header.moves.size) {
    fail :unreadable
  }

  if header.moves != saved_moves(model) { fail :different_moves }
  if model.has_prior() != (header.log_priors is not none) { fail :different_parts }
  if model.has_draws() != (header.progress.estimator is not none) { fail :different_draws }
  points = weigh_all(model, states) else fail :different_weights
  if points.map(point => point.log_likelihood) != header.log_likelihoods { fail :different_weights }
  if header.log_priors is some(log_priors) and points.map(point => point.log_prior) != log_priors {
    fail :different_weights
  }

  Run<State, Rng>.of_parts(header.progress, points, rng, samples) else fail :unreadable
}

// Returns none if the model gives any of the states a weight that no chain can have had.
fn weigh_all<State: Owned, Rng: Generator>(
  model: Model<State, Rng>,
  take states: List<State>,
) -> List<Point<State>>? {
  claim if result is some(points) { model.gives_weight_to_all(points) }
  claim if result is some(points) { identical(points.map(point => point.state), old states) }
  claim (result is not none) == every state in old states { model.can_enter(state) }

  var points = List<Point<State>>()
  for state in take states {
    weighed = model.weigh(state) catch _ { return none }
    points.push(try weighed)
  }

  points
}

fn saved_moves<State: Owned, Rng: Generator>(model: Model<State, Rng>) -> List<SavedMove> {
  model.moves.map(move => {
    SavedMove { name: move.name, frequency: move.frequency, undone_by: move.undone_by }
  })
}
