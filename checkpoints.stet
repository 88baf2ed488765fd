// Writes a run as bytes, and reads it back for the model that it was made with.
import bytes { Anywhere, Bytes }
import crc
import ./generators { Generator }
import ./models { Frequency, Model }
import ./runs { Run }

pub type CheckpointError = unreadable | different_moves | different_weights

CheckpointError is Shown {
  fn text(self) -> Text {
    match self {
      :unreadable => "the checkpoint is damaged, or is for another type of state or generator"
      :different_moves => "the checkpoint was made with other moves, or with other frequencies"
      :different_weights => "the checkpoint was made with another log weight"
    }
  }
}

// A model's functions can't be saved, so this is all that's known of a move.
data SavedMove { name: Text, frequency: Frequency, undone_by: Text? }

data Checkpoint<State: Owned, Rng: Generator> { moves: List<SavedMove>, run: Run<State, Rng> }

Checkpoint<State: Bytes<For>, Rng: Generator + Bytes<For>> is Bytes

// The bytes end with a CRC-32 of the rest. Without it, a damaged generator or state could read back
// as a valid one, and quietly give a different run.
const checksum_size = 4

internal fn encode<State: Owned + Copy + Bytes<Anywhere>, Rng: Generator + Bytes<Anywhere>>(
  model: Model<State, Rng>,
  run: Run<State, Rng>,
) -> List<u8> fails TooDeep {
  var saved = List<u8>()
  bytes.encode_deep_to(Checkpoint { moves: saved_moves(model), run }, edit saved)
  saved.put_le32(crc.crc32(0, saved))
  saved
}

internal fn decode<State: Owned + Bytes<Anywhere>, Rng: Generator + Bytes<Anywhere>>(
  model: Model<State, Rng>,
  saved: [u8],
) -> Run<State, Rng> fails CheckpointError {
  end = saved.size - checksum_size
  if end < 0 or saved.le32(end) != crc.crc32(0, saved[..end]) { fail :unreadable }
  checkpoint = bytes.try_decode<Checkpoint<State, Rng>>(saved[..end]) else fail :unreadable
  Checkpoint { moves, run } = take checkpoint

  if not run.tally.moves.all(counts => counts.size == moves.size) { fail :unreadable }
  if moves != saved_moves(model) { fail :different_moves }
  if not run.agrees_with(model) { fail :different_weights }
  run
}

fn saved_moves<State: Owned, Rng: Generator>(model: Model<State, Rng>) -> List<SavedMove> {
  model.moves.map(move => {
    SavedMove { name: move.name, frequency: move.frequency, undone_by: move.undone_by }
  })
}
