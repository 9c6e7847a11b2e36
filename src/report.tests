import ./shorthand { on_guesses, on_time, settled }

test "a burst lists each of its corrections, with each input that's blamed" {
  log = """
    {on_guesses(90, "a")} {on_guesses(91, "b")} input 90 ann L; input 90 bob N;
    {on_guesses(92, "c")} input 91 bob R; rewind 90; simulate 90 x; simulate 91 b; simulate 92 y;
    {on_guesses(93, "d")} input 92 ann U; rewind 92; simulate 92 z; simulate 93 d;
    {on_guesses(94, "e")} rewind 94; simulate 94 e
    """
  expected = """
    Machine cat showed frames 90-94, and settled 1.
      Frame 91 isn't settled: ann's input was never confirmed.
      4 late inputs, of which 1 matched the guess
      3 rewinds, of which 2 changed what was shown
      Burst of 2 corrections at frames 92-93
        At frame 92, 2 of frames 90-92 changed
          ann's input for frame 90 came 2 frames late: guessed "N", was "L"
          bob's input for frame 91 came 2 frames late: guessed "N", was "R"
        At frame 93, frame 92 changed
          ann's input for frame 92 came 2 frames late: guessed "N", was "U"
    """
  expect machine_lines(settled(log, "cat", first_frame: 90), 15).join("\n") == expected
}

test "a replay that the log ends in changed nothing that was shown" {
  log = """
    input 0 ann L; guess 0 bob N; simulate 0 a; {on_time("b", from: 1)}
    guess 0 bob R; rewind 0; simulate 0 x; input 0 bob N; rewind 0
    """
  expected = """
    Machine ann showed frames 0-1, and settled 0.
      Frame 0 isn't settled: the log ends before its replay.
      1 late input, of which 1 matched the guess
      1 rewind, of which 0 changed what was shown
    """
  expect machine_lines(settled(log, "ann"), 15).join("\n") == expected
}

test "a log that ends in a replay says so" {
  expect machine_lines(settled("{on_time("a")} rewind 0", "ann"), 15)[1]
    == "  Frame 0 isn't settled: the log ends before its replay."
}
