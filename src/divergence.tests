import ./settling
import ./shorthand { rebuild }

// A machine that has every input in time, and gets these checksums.
fn machine(checksums: Str, first_frame: Int = 0, then: Str = "") -> Settled {
  var log = "", frame = first_frame
  for checksum in checksums.words() {
    log.add("input {frame} ann L; input {frame} bob R; simulate {frame} {checksum};")
    frame += 1
  }

  settling.settle(rebuild(log + then, first_frame: first_frame), 10)
}

test "the first disagreement is reported, even if it heals" {
  expect compare([machine("a b c d e"), machine("a b x d y")], tail: 0) == :diverged(Divergence {
    frame: 2,
    last_agreed: 1,
    later_compared: 2,
    later_agreed: 1,
    input_mismatch: none,
  })
}

test "a replay's result is compared, and not the first one" {
  expect compare([machine("a b"), machine("a x", then: "rewind 1; simulate 1 b")], tail: 0)
    == :agreed([0, 1])
  expect compare([machine("a b"), machine("a b", then: "rewind 1; simulate 1 x")], tail: 0)
    is :diverged(Divergence { frame: 1, .. })
}

test "a predicted frame isn't compared" {
  predicted = machine("a", then: "input 1 ann L; guess 1 bob N; simulate 1 x")
  expect compare([machine("a b"), predicted], tail: 1) == :agreed([0])
  expect compare([machine("a b"), predicted], tail: 0) == :too_little_compared([0], 1)
}

test "a frame that a machine settled is uncompared on it if no other machine settled it" {
  predicted = machine("a", then: "input 1 ann L; guess 1 bob N; simulate 1 x")
  stuck = machine("", then: "input 0 ann L; guess 0 bob N; simulate 0 x")
  expect least_checked([machine("a b c"), stuck, predicted], Set.of([0])) == (0, 1)
}

test "a machine that left early or joined late hides nothing" {
  expect compare([machine("a"), machine("a b c x"), machine("y d", first_frame: 2)], tail: 0)
    == :diverged(Divergence {
      frame: 2,
      last_agreed: none,  // One of the two that differ wasn't there for frame 0 or 1.
      later_compared: 1,
      later_agreed: 0,
      input_mismatch: none,
    })
}

test "logs with no settled frame in common don't count as agreeing" {
  expect compare([machine("a b")], tail: 0) == :nothing_compared
  expect compare([machine("a b"), machine("c", first_frame: 9_000_000_000)], tail: 0)
    == :nothing_compared
}

test "the latest frame with different inputs is named, up to the divergence" {
  var log = ""
  for frame, checksum in "a b x y".words().list() {
    log.add("input {frame} ann L; input {frame} bob {if frame == 2 { "R" } else { "U" }};")
    log.add("simulate {frame} {checksum};")
  }

  expect compare([machine("a b c d"), machine("", then: log)], tail: 0)
    is :diverged(Divergence { frame: 2, input_mismatch: some(1), .. })
}

test "inputs that differ are found, even if the checksums differ only later" {
  other = machine(
    "a",
    then: "input 1 ann L; input 1 bob U; simulate 1 b; input 2 ann L; input 2 bob R; simulate 2 x",
  )
  expect compare([machine("a b c"), other], tail: 0)
    is :diverged(Divergence { frame: 2, input_mismatch: some(1), .. })
}

test "a machine's compared frames are those that another settled too, even after a divergence" {
  unsettled = machine("", then: "input 0 ann L; guess 0 bob R; simulate 0 a")
  machines = [machine("a b c d e"), machine("a x"), machine("d e f", first_frame: 3), unsettled]
  expect compared_counts(machines) == [4, 2, 2, 0]
  expect compared_counts([machine("a b")]) == [0]
}
