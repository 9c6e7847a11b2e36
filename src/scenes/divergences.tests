// What's said about a match that diverged.
import server/scenarios { CommandResult, run_command }
import ../main { ann_log, bob_log, with_program, write_log }

with scenarios

test "a divergence says which machines had which checksum, and exits with 1" {
  expected = """
    Diverged at frame 1.
      Checksum a1 on ann, bob
      Checksum zz on cat
      They last agreed on frame 0.
      Their inputs match on every frame compared up to here, so suspect the simulation.


    """
  with_program(() => {
    write_log("ann", ann_log)
    write_log("bob", bob_log)
    write_log("cat", "{bob_log} rewind 1; simulate 1 zz")
    outcome = run_command("report ann bob cat")
    expect outcome.exit_code == 1 and outcome.stdout.starts_with(expected)
    expect outcome.stdout.ends_with("frame 1 changed\n      No late input explains this\n")
  })
}

test "a machine whose rewind is still due is left out of a divergence" {
  ann = """
    input 0-3 ann N; input 0 bob N; input 1 bob R; input 2-3 bob N;
    simulate 0 a; simulate 1 b; simulate 2 c; simulate 3 d
    """
  missed = """
    input 0-2 ann N; input 0 bob N; simulate 0 a; guess 1 bob N; simulate 1 x;
    input 1 bob R; input 2 bob N; simulate 2 y;
    """
  expected = """
    Diverged at frame 1.
      Checksum b on ann
      Checksum x on bob
      They last agreed on frame 0.
      They agree on 1 of 2 later settled frames.
      They ran frame 1 with different inputs:
        On ann, bob's was confirmed as "R"
        On bob, bob's was guessed as "N", and never replayed after "R" arrived

    Machine ann showed frames 0-3, and settled 4.
      0 late inputs, of which 0 matched the guess
      0 rewinds, of which 0 changed what was shown

    Machine bob showed frames 0-3, and settled 4.
      1 late input, of which 0 matched the guess
      0 rewinds, of which 0 changed what was shown

    Machine cat showed frames 0-2, and settled 1.
      Frame 1 isn't settled: bob's input was guessed wrong, and the log ends before a rewind.
      1 late input, of which 0 matched the guess
      0 rewinds, of which 0 changed what was shown

    """
  with_program(() => {
    write_log("ann", ann)
    write_log("bob", "{missed} input 3 ann N; input 3 bob N; simulate 3 d")
    write_log("cat", missed)
    expect run_command("report ann bob cat --grace 1")
      == CommandResult { exit_code: 1, stdout: expected }
  })
}

test "a missed rewind is named, once the grace has run out" {
  missed = """
    input 0 ann L; guess 0 bob U; simulate 0 z0; input 0 bob N;
    input 1 ann L; input 1 bob R; simulate 1 z1;
    """
  expected = """
    Diverged at frame 0.
      Checksum a0 on bob
      Checksum z0 on cat
      No earlier frame could be compared on all of them.
      They agree on 0 of 1 later settled frame.
      They ran frame 0 with different inputs:
        On bob, bob's was confirmed as "N"
        On cat, bob's was guessed as "U", and never replayed after "N" arrived


    """
  with_program(() => {
    write_log("bob", bob_log)
    write_log("cat", missed)
    expect run_command("report bob cat --grace 0").stdout.starts_with(expected)

    early = run_command("report bob cat")
    expect early.exit_code == 3 and early.stdout.starts_with("No verdict.")
    expect early.stdout.contains("bob's input was guessed wrong, and the log ends before a rewind.")
  })
}

test "a rewind that was missed before the other log began is named" {
  ann = """
    input 0-4 ann N; guess 0-1 bob N; simulate 0 c0; input 0 bob R; simulate 1 c1; input 1 bob R;
    input 2-4 bob N; simulate 2 c2; simulate 3 c3; simulate 4 x4
    """
  bob = "input 2-4 ann N; input 2-4 bob N; simulate 2 c2; simulate 3 c3; simulate 4 c4"
  verdict = """
    Diverged at frame 4.
      Checksum x4 on ann
      Checksum c4 on bob
      They last agreed on frame 3.
      Their inputs match on every frame compared up to here, but ann missed a rewind of frame 1:
        On ann, bob's was guessed as "N", and never replayed after "R" arrived
    """
  expected = """
    {verdict}

    Machine ann showed frames 0-4, and settled 5.
      2 late inputs, of which 0 matched the guess
      0 rewinds, of which 0 changed what was shown

    Machine bob showed frames 2-4, and settled 3.
      0 late inputs, of which 0 matched the guess
      0 rewinds, of which 0 changed what was shown

    """
  with_program(() => {
    write_log("ann", ann)
    write_log("bob", bob, first_frame: 2)
    expect run_command("report ann bob --grace 1")
      == CommandResult { exit_code: 1, stdout: expected }
    expect run_command("summary ann bob --grace 1").stdout.starts_with("{verdict}\n\n")
  })
}

test "the hint doesn't name a rewind that two machines both missed" {
  missed = """
    input 0-2 ann N; guess 0 bob N; simulate 0 a; input 0 bob R;
    input 1-2 bob N; simulate 1 b; simulate 2 x
    """
  cat = "input 1-2 ann N; input 1-2 bob N; simulate 1 b; simulate 2 c"
  expected = """
    Diverged at frame 2.
      Checksum x on ann, bob
      Checksum c on cat
      They last agreed on frame 1.
      Their inputs match on every frame compared up to here, so suspect the simulation.

    Machine ann showed frames 0-2, and settled 3.
      1 late input, of which 0 matched the guess
      0 rewinds, of which 0 changed what was shown

    Machine bob showed frames 0-2, and settled 3.
      1 late input, of which 0 matched the guess
      0 rewinds, of which 0 changed what was shown

    Machine cat showed frames 1-2, and settled 2.
      0 late inputs, of which 0 matched the guess
      0 rewinds, of which 0 changed what was shown

    """
  with_program(() => {
    write_log("ann", missed)
    write_log("bob", missed)
    write_log("cat", cat, first_frame: 1)
    expect run_command("report ann bob cat --grace 0")
      == CommandResult { exit_code: 1, stdout: expected }
  })
}
