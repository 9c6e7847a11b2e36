import ./shorthand { on_time, settled, steady }

test "a machine's compared frames are those that another settled too, even after a divergence" {
  unsettled = settled("input 0 ann L; guess 0 bob N; simulate 0 a")
  machines = [steady("a b c d e"), steady("a x"), steady("d e f", first_frame: 3), unsettled]
  expect compared_counts(machines) == [4, 2, 2, 0]
  expect compared_counts([steady("a b")]) == [0]
}

test "a frame that a machine settled is uncompared on it if no other machine settled it" {
  predicted = settled(on_time("a") + "input 1 ann L; guess 1 bob U; simulate 1 x")
  stuck = settled("input 0 ann L; guess 0 bob U; simulate 0 x")
  machines = [steady("a b c"), stuck, predicted]
  expect worst_machine(machines, Set.of(frames_shown_twice(machines)), Set.of([0])) == (0, 1)
}
