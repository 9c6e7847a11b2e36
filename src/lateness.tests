import ./shorthand { rebuild }

test "a percentile is the least delay that enough are within, and is never an average" {
  (count, median, p95) = each(
    (1, 1, 1),
    (2, 1, 2),
    (3, 2, 3),
    (19, 10, 19),
    (20, 10, 19),
    (21, 11, 20),
    (100, 50, 95),
    (101, 51, 96),
  )
  delays = List.filled_by(count, at => at + 1)
  expect (percentile(delays, 50), percentile(delays, 95), percentile(delays, 100))
    == (median, p95, count)
}

test "an input counts once, as late as it first came, and only if its frame had been shown" {
  log = """
    input 5 ann L; guess 5 bob N; simulate 5 a; input 5 bob N; input 4 ann L; input 4 bob N;
    input 6 ann L; guess 6 bob N; simulate 6 b; input 5 bob N; input 7 bob N
    """
  expect by_player(rebuild(log, first_frame: 5), [])
    == [Lateness { player: 1, inputs: 1, blamed: 0, median: 1, p95: 1, worst: 1 }]
}

test "an input that comes in a replay is late by the frames that had been shown" {
  log = """
    input 0 ann L; guess 0 bob N; simulate 0 a; input 1 ann L; guess 1 bob N; simulate 1 b;
    rewind 0; input 0 bob N
    """
  expect by_player(rebuild(log), []).map(found => found.worst) == [2]
}
