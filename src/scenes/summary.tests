// What `summary` prints.
import server/scenarios { CommandResult, run_command, write_file }
import ../main { ann_log, bob_log, with_program, write_log }
import ../shorthand { on_time }

with scenarios

const ann_example: [u8] = embed "../../examples/ann.jsonl"
const bob_example: [u8] = embed "../../examples/bob.jsonl"

test "the example match is summed up on a page" {
  expected = """
    Diverged at frame 8.
      Checksum c2ffbf4d on ann
      Checksum 96c43d41 on bob
      They last agreed on frame 7.
      They agree on 0 of 1 later settled frame.
      Their inputs match on every frame compared up to here, so suspect the simulation.

    All machines: 3 corrections
      2 from bob alone
      1 from ann alone

    Machine ann showed frames 0-11, and settled 10.
      Frame 10 isn't settled: bob's input was never confirmed.
      10 late inputs, of which 8 matched the guess
      2 rewinds, of which 2 changed what was shown
        2 from bob alone
      10 frames compared with another machine
      bob: 10 late inputs, 2 blamed; frames late: median 2, 95% 2, worst 2
      1 burst
        Burst of 2 corrections at frames 4-7, worst at frame 4: 2 frames changed, blamed on bob

    Machine bob showed frames 0-11, and settled 10.
      Frame 10 isn't settled: ann's input was never confirmed.
      10 late inputs, of which 9 matched the guess
      1 rewind, of which 1 changed what was shown
        1 from ann alone
      10 frames compared with another machine
      ann: 10 late inputs, 1 blamed; frames late: median 2, 95% 2, worst 2
      1 burst
        Burst of 1 correction at frame 3, worst at frame 3: 2 frames changed, blamed on ann

    """
  with_program(() => {
    write_file("ann.jsonl", ann_example)
    write_file("bob.jsonl", bob_example)
    expect run_command("summary ann.jsonl bob.jsonl")
      == CommandResult { exit_code: 1, stdout: expected }
  })
}

test "summary has report's verdict, exit code and overview of each machine" {
  (args, exit_code) = each(
    ("ann bob", u8(0)),
    ("cat bob idle", u8(3)),
    ("cat bob --grace 0", u8(1)),
    ("ann dan --tail 1", u8(0)),
    ("ann dan --tail 0", u8(3)),
  )
  missed = "input 0 ann L; guess 0 bob U; simulate 0 z0; input 0 bob N; {on_time("q", from: 1)}"
  with_program(() => {
    write_log("ann", ann_log)
    write_log("bob", bob_log)
    write_log("cat", missed)
    write_log("dan", ann_log)
    write_log("idle", "")
    full = run_command("report {args}")
    brief = run_command("summary {args}")
    expect (full.exit_code, brief.exit_code) == (exit_code, exit_code)
    expect brief.stdout.cut_text("\n\n").0 == full.stdout.cut_text("\n\n").0

    overview = full.stdout.lines()
      .filter(line => not ["  Burst", "    At", "      "].any(start => line.starts_with(start)))
    expect brief.stdout.lines().filter(line => overview.has(line) and line != "")
      == overview.filter(line => line != "")
  })
}

test "a summary may have no verdict, and an unfinished replay blames nobody" {
  ann = """
    input 0-2 ann N; guess 0-2 bob N; guess 0-2 cat N; simulate 0 a0; input 0 cat J; rewind 0;
    simulate 0 b0; input 0 bob R; rewind 0; simulate 0 z0; simulate 1 a1; simulate 2 a2;
    input 1 bob R; rewind 1; simulate 1 b1;
    """
  bob = """
    input 0-2 ann N; input 0-2 bob R; input 0 cat J; input 1-2 cat N; simulate 0 z0;
    simulate 1 z1; simulate 2 z2;
    """
  expected = """
    No verdict. No divergence in frame 0, but 2 frames that two or more machines showed couldn't be compared.

    All machines: 1 correction
      1 from several players

    Machine ann showed frames 0-2, and settled 1.
      Frame 1 isn't settled: cat's input was never confirmed.
      3 late inputs, of which 0 matched the guess
      2 rewinds, of which 1 changed what was shown
        1 from several players
      1 frame compared with another machine
      bob: 2 late inputs, 1 blamed; frames late: median 1, 95% 2, worst 2
      cat: 1 late input, 1 blamed; frames late: median 1, 95% 1, worst 1
      1 burst
        Burst of 1 correction at frame 0, worst at frame 0: 1 frame changed, blamed on bob, cat

    Machine bob showed frames 0-2, and settled 3.
      0 late inputs, of which 0 matched the guess
      0 rewinds, of which 0 changed what was shown
      1 frame compared with another machine
      0 bursts

    """
  with_program(() => {
    write_log("ann", ann, players: "ann bob cat")
    write_log("bob", bob, players: "ann bob cat")
    expect run_command("summary ann bob --tail 1")
      == CommandResult { exit_code: 3, stdout: expected }
  })
}

test "a correction is from one player, from several or from none" {
  ann = """
    input 0-6 ann N; guess 0-6 bob N; guess 0-6 cat N; guess 0-6 dan N; simulate 0 a0;
    simulate 1 a1; input 0-1 cat R; input 0-1 bob N; input 0-1 dan N; rewind 0; simulate 0 b0;
    simulate 1 b1; simulate 2 b2; input 2 bob L; input 2 cat J; input 2 dan N; rewind 2;
    simulate 2 c2; simulate 3 c3; input 3 bob L; input 3 cat N; input 3 dan N; rewind 3;
    simulate 3 d3; simulate 4 d4; input 4 bob N; input 4 cat N; input 4 dan N; rewind 4;
    simulate 4 e4; simulate 5 e5; input 5 bob N; input 5 cat R; input 5 dan N; rewind 5;
    simulate 5 f5;
    """
  tv = """
    input 0-5 ann N; input 0-5 dan N; input 0-1 cat R; input 2 cat J; input 3-4 cat N;
    input 5 cat R; input 0-1 bob N; input 2-3 bob L; input 4-5 bob N; simulate 0 b0;
    simulate 1 b1; simulate 2 c2; simulate 3 d3; simulate 4 e4; simulate 5 f5;
    """
  expected = """
    No divergence in frames 0-5, settled on two or more machines.

    All machines: 5 corrections
      2 from cat alone
      1 from bob alone
      1 from several players
      1 that no late input explains

    Machine ann showed frames 0-5, and settled 6.
      18 late inputs, of which 12 matched the guess
      5 rewinds, of which 5 changed what was shown
        2 from cat alone
        1 from bob alone
        1 from several players
        1 that no late input explains
      6 frames compared with another machine
      bob: 6 late inputs, 2 blamed; frames late: median 1, 95% 2, worst 2
      cat: 6 late inputs, 4 blamed; frames late: median 1, 95% 2, worst 2
      dan: 6 late inputs, 0 blamed; frames late: median 1, 95% 2, worst 2
      1 burst
        Burst of 5 corrections at frames 1-5, worst at frame 1: 2 frames changed, blamed on cat

    Machine tv showed frames 0-5, and settled 6.
      0 late inputs, of which 0 matched the guess
      0 rewinds, of which 0 changed what was shown
      6 frames compared with another machine
      0 bursts

    """
  with_program(() => {
    write_log("ann", ann, players: "dan cat bob ann")
    write_log("tv", tv, players: "dan cat bob ann")
    expect run_command("summary ann tv") == CommandResult { stdout: expected }
  })
}

test "the worst bursts come first, and --top changes nothing else" {
  ann = """
    input 0-21 ann N; guess 0-21 bob N; simulate 0 a0; input 0 bob R; rewind 0; simulate 0 z0;
    simulate 1 a1; input 1 bob R; rewind 1; simulate 1 z1; simulate 2 a2; input 2 bob R; rewind 2;
    simulate 2 z2; input 3-4 bob N; simulate 3 z3; simulate 4 z4; simulate 5 a5; simulate 6 a6;
    input 5-6 bob L; rewind 5; simulate 5 z5; simulate 6 z6; input 7 bob N; simulate 7 z7;
    simulate 8 a8; simulate 9 z9; simulate 10 a10; input 8 bob J; input 9-10 bob N; rewind 8;
    simulate 8 z8; simulate 9 z9; simulate 10 z10; simulate 11 a11; simulate 12 a12;
    input 11 bob R; input 12 bob N; rewind 11; simulate 11 z11; simulate 12 z12;
    input 13-19 bob N; simulate 13 z13; simulate 14 z14; simulate 15 a15; simulate 16 a16;
    simulate 17 a17; rewind 15; simulate 15 z15; simulate 16 z16; simulate 17 z17;
    simulate 18 z18; simulate 19 z19; simulate 20 a20; simulate 21 a21; input 20 bob L;
    input 21 bob N; rewind 20; simulate 20 z20; simulate 21 z21;
    """
  counts = """
    No verdict. No frame is settled on more than one machine.

    All machines: 8 corrections
      7 from bob alone
      1 that no late input explains

    Machine ann showed frames 0-21, and settled 22.
      12 late inputs, of which 4 matched the guess
      8 rewinds, of which 8 changed what was shown
        7 from bob alone
        1 that no late input explains
      0 frames compared with another machine
      bob: 12 late inputs, 8 blamed; frames late: median 1, 95% 3, worst 3
      5 bursts

    """
  worst = """
        Burst of 1 correction at frame 17, worst at frame 17: 3 frames changed, unexplained
        Burst of 2 corrections at frames 10-12, worst at frame 10: 2 frames changed, blamed on bob
        Burst of 1 correction at frame 6, worst at frame 6: 2 frames changed, blamed on bob
        Burst of 1 correction at frame 21, worst at frame 21: 2 frames changed, blamed on bob
        Burst of 3 corrections at frames 0-2, worst at frame 0: 1 frame changed, blamed on bob

    """
  with_program(() => {
    write_log("ann", ann)
    expect run_command("summary ann --gap 2 --top 9")
      == CommandResult { exit_code: 3, stdout: counts + worst }
    expect run_command("summary ann --gap 2 --top 0")
      == CommandResult { exit_code: 3, stdout: counts }
  })
}

test "summary lists 3 bursts, unless --top is given as 0 or more" {
  var log = ""
  for frame in 0..5 {
    log.add("{on_time("q", from: frame)} rewind {frame}; simulate {frame} x;")
  }

  (option, listed) = each(("", 3), ("--top 0", 0), ("--top 4", 4), ("--top {Int.max_value()}", 5))
  with_program(() => {
    write_log("ann", log)
    page = run_command("summary ann --gap 0 {option}").stdout
    expect page.contains("\n  5 bursts\n") and page.count("Burst of") == listed
    expect page.count("5 that no late input explains") == 2
    expect run_command("summary ann --top -1").exit_code == 2
    expect run_command("report ann --top 1").exit_code == 2
  })
}

test "lateness covers the inputs that matched, each as late as it first came" {
  ann = """
    input 1000-1019 ann N; guess 1000-1019 bob N; guess 1000-1003 cat N; input 1004-1019 cat N;
    simulate 1000 z1000; input 1000 cat N; simulate 1001 z1001; input 1001 cat N;
    simulate 1002 z1002; simulate 1003 z1003; simulate 1004 z1004; simulate 1005 z1005;
    simulate 1006 z1006; input 1002-1003 cat N; simulate 1007 z1007; simulate 1008 z1008;
    simulate 1009 z1009; simulate 1010 z1010; simulate 1011 z1011; simulate 1012 z1012;
    simulate 1013 z1013; simulate 1014 z1014; simulate 1015 z1015; simulate 1016 z1016;
    simulate 1017 z1017; simulate 1018 z1018; simulate 1019 z1019; input 1000 cat N;
    input 1000-1019 bob N;
    """
  bob = """
    input 1000-1009 ann N; input 1000-1009 bob N; input 1000-1009 cat N; simulate 1000 z1000;
    simulate 1001 z1001; simulate 1002 z1002; simulate 1003 z1003; simulate 1004 z1004;
    simulate 1005 z1005; simulate 1006 z1006; simulate 1007 z1007; simulate 1008 z1008;
    simulate 1009 z1009;
    """
  expected = """
    No divergence in frames 1000-1009, settled on two or more machines.

    All machines: 0 corrections

    Machine ann showed frames 1000-1019, and settled 20.
      24 late inputs, of which 24 matched the guess
      0 rewinds, of which 0 changed what was shown
      10 frames compared with another machine
      bob: 20 late inputs, 0 blamed; frames late: median 10, 95% 19, worst 20
      cat: 4 late inputs, 0 blamed; frames late: median 1, 95% 5, worst 5
      0 bursts

    Machine bob showed frames 1000-1009, and settled 10.
      0 late inputs, of which 0 matched the guess
      0 rewinds, of which 0 changed what was shown
      10 frames compared with another machine
      0 bursts

    """
  with_program(() => {
    write_log("ann", ann, first_frame: 1000, players: "ann bob cat")
    write_log("bob", bob, first_frame: 1000, players: "ann bob cat")
    expect run_command("summary ann bob") == CommandResult { stdout: expected }
  })
}

test "machines keep their order, and one that was never checked is exposed" {
  bob = """
    input 0-1 bob N; guess 0-1 ann N; simulate 0 a0; input 0 ann R; rewind 0; input 1 ann N;
    simulate 0 z0; simulate 1 z1;
    """
  ann = """
    input 0 ann R; input 1 ann N; input 0 bob N; guess 1 bob L; simulate 0 z0; simulate 1 a1;
    input 1 bob N; rewind 1; simulate 1 z1;
    """
  tv = "guess 0-1 ann N; input 0-1 bob N; simulate 0 q0; simulate 1 q1"
  expected = """
    No divergence in frames 0-1, settled on two or more machines.

    All machines: 2 corrections
      1 from ann alone
      1 from bob alone

    Machine bob showed frames 0-1, and settled 2.
      1 late input, of which 0 matched the guess
      1 rewind, of which 1 changed what was shown
        1 from ann alone
      2 frames compared with another machine
      ann: 1 late input, 1 blamed; frames late: median 1, 95% 1, worst 1
      1 burst
        Burst of 1 correction at frame 0, worst at frame 0: 1 frame changed, blamed on ann

    Machine ann showed frames 0-1, and settled 2.
      1 late input, of which 0 matched the guess
      1 rewind, of which 1 changed what was shown
        1 from bob alone
      2 frames compared with another machine
      bob: 1 late input, 1 blamed; frames late: median 1, 95% 1, worst 1
      1 burst
        Burst of 1 correction at frame 1, worst at frame 1: 1 frame changed, blamed on bob

    Machine tv showed frames 0-1, and settled 0.
      Frame 0 isn't settled: ann's input was never confirmed.
      0 late inputs, of which 0 matched the guess
      0 rewinds, of which 0 changed what was shown
      0 frames compared with another machine
      0 bursts

    Machine idle showed no frames.

    """
  with_program(() => {
    write_log("bob", bob)
    write_log("ann", ann)
    write_log("tv", tv)
    write_log("idle", "")
    expect run_command("summary bob ann tv idle") == CommandResult { stdout: expected }
  })
}
