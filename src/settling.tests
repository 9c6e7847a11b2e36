import ./shorthand { rebuild }

// Frame 0 runs on a guess for bob, and frame 1 on real inputs.
const guessed =
  "input 0 ann L; guess 0 bob N; simulate 0 a; input 1 ann L; input 1 bob N; simulate 1 b;"

const frame_2 = "input 2 ann L; input 2 bob N; simulate 2 c;"

fn outcome(log: Str, grace: Int = 10) -> (Int, Holdup?) {
  settled = settle(rebuild(log), grace)
  (settled.end, settled.holdup)
}

test "an unconfirmed input holds up its frame, and the confirmed ones after it" {
  expect outcome(guessed) == (0, :unconfirmed(1))
}

test "a right guess settles with no replay" {
  expect outcome("{guessed} input 0 bob N") == (2, none)
}

test "a wrong guess settles as its frames are replayed" {
  late = "{guessed} input 0 bob R;"
  expect outcome(late) == (0, :rewind_due(1))
  expect outcome("{late} rewind 0") == (0, :undone)
  expect outcome("{late} rewind 0; simulate 0 x") == (1, :undone)
  expect outcome("{late} rewind 0; simulate 0 x; simulate 1 y") == (2, none)
}

test "a wrong guess stands once its rewind is overdue" {
  ignored = "{guessed} input 0 bob R; {frame_2}"
  expect outcome(ignored, grace: 1) == (0, :rewind_due(1))
  expect outcome(ignored, grace: 0) == (3, none)
}

test "a log with no frames settles none" { expect outcome("input 0 ann L") == (0, none) }
