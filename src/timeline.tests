import ./shorthand { rebuild }

const guessed = "input 0 ann L; guess 0 bob N; simulate 0 a;"

fn run_of(bob: Str, is_guess: Bool, checksum: Str) -> Run {
  Run {
    inputs: [UsedInput { value: "L", is_guess: false }, UsedInput { value: bob, is_guess }],
    checksum,
  }
}

test "a replay replaces the result, and keeps what was seen" {
  rebuilt = rebuild(
    "{guessed} guess 0 bob U; rewind 0; simulate 0 b; input 0 bob R; rewind 0; simulate 0 c"
  )
  expect rebuilt.frames
    == [Frame { seen: run_of("N", true, "a"), latest: run_of("R", false, "c"), run_count: 3 }]
}

test "a guess holds through a replay" {
  expect rebuild("{guessed} rewind 0; simulate 0 b").frame(0).latest == run_of("N", true, "b")
}

test "a late input changes no result until the frame is replayed" {
  expect rebuild("{guessed} input 0 bob R").frame(0).latest == run_of("N", true, "a")
}

test "an input that comes in time replaces the guess, and may be repeated" {
  rebuilt = rebuild("input 0 ann L; guess 0 bob N; input 0 bob R; simulate 0 a; input 0 bob R")
  expect rebuilt.frame(0).seen == run_of("R", false, "a")
  expect rebuilt.confirmed.get((0, 1)) == Confirmed { value: "R", shown_end: 0 }
}

test "a log may begin later in the match" {
  rebuilt = rebuild("input 90 ann L; input 90 bob R; simulate 90 a", first_frame: 90)
  expect rebuilt.frame(90).seen == run_of("R", false, "a")
  expect rebuild("rewind 89", first_frame: 90) fails :rewind_out_of_range(89)
}

test "a log that contradicts itself is refused" {
  expect rebuild("input 0 cat L") fails :unknown_player("cat")
  expect rebuild("input 0 bob L; input 0 bob R") fails :conflicts_with_real_input(0, "bob")
  expect rebuild("input 0 bob L; guess 0 bob R") fails :conflicts_with_real_input(0, "bob")
  expect rebuild("input 0 ann L; simulate 0 a") fails :missing_input(0, "bob")
  expect rebuild("{guessed} simulate 0 a") fails :out_of_order(0, 1)
  expect rebuild("{guessed} simulate 2 a") fails :out_of_order(2, 1)
  expect rebuild("{guessed} rewind 2") fails :rewind_out_of_range(2)
  expect rebuild("{guessed} rewind 0; rewind 1") fails :rewind_out_of_range(1)
}

const second = "input 1 ann L; guess 1 bob N; simulate 1 b;"

test "a rewind records the frames that changed, and the guesses that it mended" {
  rebuilt =
    rebuild("{guessed} {second} input 0 bob N; input 1 bob R; rewind 0; simulate 0 a; simulate 1 x")
  mended = MendedGuess { frame: 1, player: 1, guess: "N", real: "R", frames_late: 1 }
  expect rebuilt.rewinds() == [Rewind { screen_frame: 1, changed: [1], mended_guesses: [mended] }]
  expect (rebuilt.late_inputs, rebuilt.right_guesses()) == (2, 1)
}

test "a wrong guess is mended only once" {
  replayed = "input 0 bob R; rewind 0; simulate 0 x;"
  rebuilt = rebuild("{guessed} {replayed} {second} {replayed} simulate 1 b")
  expect rebuilt.rewinds().map(rewind => rewind.mended_guesses.size) == [1, 0]
  expect rebuilt.late_inputs == 1
}

test "a rewind that interrupts a replay is part of it" {
  rebuilt =
    rebuild("{guessed} {second} rewind 0; simulate 0 x; rewind 0; simulate 0 x; simulate 1 y")
  expect rebuilt.rewinds() == [Rewind { screen_frame: 1, changed: [0, 1] }]
}

test "a log that ends in a replay counts it, with no changes" {
  rebuilt = rebuild("{guessed} {second} rewind 0; simulate 0 x{each("", "; rewind 0")}")
  expect rebuilt.rewinds() == [Rewind { screen_frame: 1 }]
}

test "a rewind that undoes no frame changes nothing" {
  expect rebuild("{guessed} rewind 1; {second}").rewinds() == [Rewind { screen_frame: 0 }]
}

test "an input that comes during a replay is counted against the guess that gets shown" {
  reguessed = "{guessed} {second} guess 0 bob R; rewind 0; simulate 0 x;"
  restarted = "rewind 0; simulate 0 a; simulate 1 b"
  expect rebuild("{reguessed} input 0 bob N; {restarted}").right_guesses() == 1
  expect rebuild("{reguessed} input 0 bob R; {restarted}").right_guesses() == 0
  expect rebuild("{reguessed} input 0 bob N; simulate 1 y").right_guesses() == 0
  expect rebuild("{reguessed} input 0 bob R; simulate 1 y").right_guesses() == 0
}
