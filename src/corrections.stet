// Tells visible corrections from quiet rewinds, finds what caused them, and groups them in bursts.
import ./timeline { MendedGuess, Rewind }

// A rewind that changed at least one frame that had been shown.
pub data Correction {
  screen_frame: Int,
  changed: List<Int>,  // In order, with no repeats.
  blamed: List<MendedGuess>,
}

pub type Burst = List<Correction>

// A mended guess is to blame if its own frame changed. If that frame didn't, the input may still
// have had an effect that the checksum shows only later. So it's blamed for the next frame that
// changed, unless that frame has a mended guess of its own.
spec fn explains_a_change(mended: MendedGuess, rewind: Rewind) -> Bool {
  rewind.changed.has(mended.frame) or any next in rewind.changed {
    next > mended.frame
      and (every other in rewind.changed { other < mended.frame or other >= next })
      and every other in rewind.mended_guesses { other.frame != next }
  }
}

spec fn is_correction_of(correction: Correction, rewind: Rewind) -> Bool {
  correction.screen_frame == rewind.screen_frame
    and correction.changed == rewind.changed
    and correction.blamed
      == rewind.mended_guesses.filter(mended => explains_a_change(mended, rewind))
}

// The next frame that changed is explained by this mended guess, or else by one of its own.
proof fn some_guess_explains(mended: MendedGuess, rewind: Rewind) {
  require rewind.mended_guesses.has(mended), any frame in rewind.changed { mended.frame <= frame }
  claim any other in rewind.mended_guesses { explains_a_change(other, rewind) }
}

fn is_to_blame(mended: MendedGuess, rewind: Rewind, mended_frames: Set<Int>) -> Bool {
  proved require every frame: Int {
    mended_frames.has(frame) == any other in rewind.mended_guesses { other.frame == frame }
  }

  claim result == explains_a_change(mended, rewind)

  changed = rewind.changed
  next_change =
    changed.get(changed.partition_point(frame => frame < mended.frame)) else return false
  next_change == mended.frame or not mended_frames.has(next_change)
}

fn correction_of(rewind: Rewind) -> Correction {
  claim is_correction_of(result, rewind)

  // No input is blamed for changes that all came before its frame.
  claim every mended in result.blamed {
    any frame in result.changed { mended.frame <= frame }
  }

  // The report never says that no late input explains a correction, if one could.
  claim every mended in rewind.mended_guesses {
    every frame in rewind.changed {
      if mended.frame <= frame { result.blamed.size > 0 }
    }
  }

  mended_frames = Set.of(rewind.mended_guesses.map(mended => mended.frame))
  blamed = rewind.mended_guesses.filter(mended => is_to_blame(mended, rewind, mended_frames))
  prove every mended in rewind.mended_guesses {
    if rewind.changed.any(frame => mended.frame <= frame) { blamed.size > 0 }
  } by {
    some_guess_explains(mended, rewind)
  }

  Correction { screen_frame: rewind.screen_frame, changed: rewind.changed, blamed }
}

pub fn visible_corrections(rewinds: [Rewind]) -> List<Correction> {
  spec visible = rewinds.filter(rewind => rewind.changed.size > 0)

  // There is one for each rewind that changed a frame, and none for any other. It has that rewind's
  // changes, and blames only that rewind's mended guesses.
  claim result.size == visible.size
    and every at, correction in result { is_correction_of(correction, visible[at]) }

  // A late input that matched the guess is never blamed.
  claim every correction in result {
    every mended in correction.blamed {
      mended.guess != mended.real and any rewind in rewinds { rewind.mended_guesses.has(mended) }
    }
  }

  rewinds.filter(rewind => not rewind.changed.is_empty()).map(rewind => correction_of(rewind))
}

// The frames from the end of one burst to the start of a later one.
spec fn distance(earlier: Burst, later: Burst) -> Int {
  if earlier.last() is some(last) and later.first() is some(first) {
    first.screen_frame - last.screen_frame
  } else {
    0
  }
}

// A burst goes on for as long as each correction comes within `gap` frames of the one before.
pub fn bursts(corrections: [Correction], gap: Int) -> List<Burst> {
  // Every correction is in exactly one burst, in order, and no burst is empty.
  claim result.flat_map(burst => burst) == corrections
  claim every burst in result { burst.size > 0 }

  // A burst ends where the next correction is more than the gap away, and nowhere else.
  claim every burst in result {
    every at in 1..burst.size { burst[at].screen_frame - burst[at - 1].screen_frame <= gap }
  }

  claim every at in 1..result.size { distance(result[at - 1], result[at]) > gap }

  var found = List<Burst>(), start = 0
  for at, correction in corrections {
    invariant found.flat_map(burst => burst) == corrections[..start]
    invariant if found.last() is some(burst) and start < corrections.size {
      burst.last() is some(last) and corrections[start].screen_frame - last.screen_frame > gap
    }

    continues =
      corrections.get(at + 1) is some(next) and next.screen_frame - correction.screen_frame <= gap
    if not continues {
      found.push(corrections[start..at + 1])
      start = at + 1
    }
  }

  found
}

// The most frames that any one of the burst's corrections changed.
spec fn depth(burst: Burst) -> Int {
  claim every correction in burst { correction.changed.size <= result }
  claim burst.size == 0 or any correction in burst { correction.changed.size == result }

  burst.map(correction => correction.changed.size).max() else 0
}

// The correction that changed the most frames, and the earliest of those if they tie.
pub fn worst_of(burst: Burst) -> read Correction {
  proved require burst.size > 0
  claim result.changed.size == depth(burst)
  claim burst.first_where(correction => correction.changed.size == depth(burst)) == result

  burst.max_by(correction => correction.changed.size) else panic("a burst isn't empty")
}

spec fn is_worse(a: Burst, b: Burst) -> Bool {
  depth(a) > depth(b) or (depth(a) == depth(b) and a.size > b.size)
}

// Puts the bursts with the deepest corrections first, and of those the ones with more corrections.
pub fn worst_first(found: [Burst]) -> List<Burst> {
  proved require every burst in found { burst.size > 0 }
  claim is_permutation(result, found)
  claim every at in 1..result.size { not is_worse(result[at], result[at - 1]) }

  // Those that still tie stay in the order that they came.
  claim every later in 0..result.size {
    every earlier in 0..later {
      is_worse(result[earlier], result[later]) or any j in 0..found.size {
        any i in 0..j { found[i] == result[earlier] and found[j] == result[later] }
      }
    }
  }

  found.sorted_by(burst => (-worst_of(burst).changed.size, -burst.size))
}
