// Tells visible corrections from quiet rewinds, finds what caused them, and groups them in bursts.
import ./timeline { Replay, WrongGuess }

// A rewind that changed at least one frame that had been shown.
pub data Correction {
  screen_frame: Int,
  changed: List<Int>,  // In order, with no repeats.
  blamed: List<WrongGuess>,
}

pub type Burst = List<Correction>

// A wrong guess is to blame if its own frame changed. If that frame didn't, the input may still
// have had an effect that the checksum shows only later. So it's blamed for the next frame that
// changed, unless that frame has a wrong guess of its own.
fn is_to_blame(wrong: WrongGuess, changed: [Int], misguessed_frames: Set<Int>) -> Bool {
  next_change = changed.get(changed.partition_point(frame => frame < wrong.frame)) else return false
  next_change == wrong.frame or not misguessed_frames.has(next_change)
}

fn correction_of(replay: Replay) -> Correction {
  changed = replay.changed
  misguessed_frames = Set.of(replay.wrong_guesses.map(wrong => wrong.frame))
  blamed = replay.wrong_guesses.filter(wrong => is_to_blame(wrong, changed, misguessed_frames))
  Correction { screen_frame: replay.screen_frame, changed, blamed }
}

pub fn visible_corrections(replays: [Replay]) -> List<Correction> {
  // There is one for each replay that changed a frame, and none for any other.
  claim result.map(correction => correction.screen_frame)
    == replays.filter(replay => replay.changed.size > 0).map(replay => replay.screen_frame)

  // A late input that matched the guess is never blamed.
  claim every correction in result {
    every wrong in correction.blamed {
      wrong.guess != wrong.real and any replay in replays { replay.wrong_guesses.has(wrong) }
    }
  }

  replays.filter(replay => not replay.changed.is_empty()).map(replay => correction_of(replay))
}

// A burst goes on for as long as each correction comes within `gap` frames of the one before.
pub fn bursts(corrections: [Correction], gap: Int) -> List<Burst> {
  // Every correction is in exactly one burst, in order, and no burst is empty.
  claim result.flat_map(burst => burst) == corrections
  claim every burst in result { burst.size > 0 }

  var found = List<Burst>(), start = 0
  for at, correction in corrections {
    invariant found.flat_map(burst => burst) == corrections[..start]

    continues =
      corrections.get(at + 1) is some(next) and next.screen_frame - correction.screen_frame <= gap
    if not continues {
      found.push(corrections[start..at + 1])
      start = at + 1
    }
  }

  found
}
