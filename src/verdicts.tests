import ./shorthand { on_time, settled, steady }

test "the first disagreement is reported, even if it heals" {
  machines = [steady("a b c d e", "ann"), steady("a b x d y", "bob")]
  expect compare(machines, tail: 0) == :diverged(Divergence {
    frame: 2,
    holders: Map.of_pairs([("c", ["ann"]), ("x", ["bob"])]),
    last_agreed: 1,
    later_compared: 2,
    later_agreed: 1,
    hint: :simulation,
  })
}

test "a replay's result is compared, and not the first one" {
  expect compare([steady("a b"), settled(on_time("a x") + "rewind 1; simulate 1 b")], tail: 0)
    == :agreed([0, 1])
  expect compare([steady("a b"), settled(on_time("a b") + "rewind 1; simulate 1 x")], tail: 0)
    is :diverged(Divergence { frame: 1, .. })
}

test "a predicted frame isn't compared" {
  predicted = settled(on_time("a") + "input 1 ann L; guess 1 bob U; simulate 1 x")
  expect compare([steady("a b"), predicted], tail: 1) == :agreed([0])
  expect compare([steady("a b"), predicted], tail: 0) == :too_little_compared([0], :in_match(1))
}

test "a machine that left early or joined late hides nothing" {
  machines = [steady("a", "ann"), steady("a b c x", "bob"), steady("y d", "cat", first_frame: 2)]
  expect compare(machines, tail: 0) == :diverged(Divergence {
    frame: 2,
    holders: Map.of_pairs([("c", ["bob"]), ("y", ["cat"])]),
    last_agreed: none,  // One of the two that differ wasn't there for frame 0 or 1.
    later_compared: 1,
    later_agreed: 0,
    hint: :unknown_past,
  })
}

test "logs with no settled frame in common don't count as agreeing" {
  expect compare([steady("a b")], tail: 0) == :nothing_compared
  expect compare([steady("a b"), steady("c", first_frame: 9_000_000_000)], tail: 0)
    == :nothing_compared
}

test "the latest frame with different inputs is named, up to the divergence" {
  other = on_time("a b", bob: "U") + on_time("x", from: 2) + on_time("y", from: 3, bob: "U")
  expect compare([steady("a b c d"), settled(other)], tail: 0)
    is :diverged(Divergence { frame: 2, hint: :different_inputs(1, _), .. })
}

test "inputs that differ are found, even if the checksums differ only later" {
  other = on_time("a") + on_time("b", from: 1, bob: "U") + on_time("x", from: 2)
  expect compare([steady("a b c"), settled(other)], tail: 0)
    is :diverged(Divergence { frame: 2, hint: :different_inputs(1, _), .. })
}
