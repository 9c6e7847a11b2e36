import ./shorthand { rebuild }

// Frames 0 and 1 both run on a guess that bob does nothing.
const guessed =
  "input 0 ann L; guess 0 bob N; simulate 0 a; input 1 ann L; guess 1 bob N; simulate 1 b;"

// For each visible correction, the frames of the inputs that are blamed for it.
fn blame(log: Str) -> List<List<Int>> {
  visible_corrections(rebuild(guessed + log).rewinds())
    .map(correction => correction.blamed.map(mended => mended.frame))
}

test "a rewind that changes nothing isn't visible, even after a wrong guess" {
  expect blame("input 0 bob {each("N", "R")}; rewind 0; simulate 0 a; simulate 1 b") == []
}

test "an input that matched its guess isn't blamed, even though its frame changed" {
  expect blame("input 0 bob R; input 1 bob N; rewind 0; simulate 0 x; simulate 1 y") == [[0]]
  expect blame("input 0 bob N; input 1 bob N; rewind 0; simulate 0 x; simulate 1 y") == [[]]
}

test "a wrong guess that made no difference isn't blamed" {
  both_wrong = "input 0 bob R; input 1 bob R; rewind 0;"
  expect blame("{both_wrong} simulate 0 x; simulate 1 y") == [[0, 1]]
  expect blame("{both_wrong} simulate 0 a; simulate 1 y") == [[1]]
  expect blame("{both_wrong} simulate 0 x; simulate 1 b") == [[0]]
}

test "a wrong guess is blamed for a delayed effect" {
  expect blame("input 0 bob R; rewind 0; simulate 0 a; simulate 1 y") == [[0]]
}

test "an input is judged against the guess that stood at the last new frame" {
  reguessed = "input 0 bob R; guess 1 bob R; rewind 0; simulate 0 x; simulate 1 y;"
  expect blame("{reguessed} input 1 bob R; rewind 1; simulate 1 z") == [[0, 1]]
  expect blame("{reguessed} input 1 bob N; rewind 1; simulate 1 z") == [[0]]

  drawn = "{reguessed} input 2 ann L; input 2 bob N; simulate 2 c;"
  expect blame("{drawn} input 1 bob R; rewind 1; simulate 1 z; simulate 2 c") == [[0], []]
  expect blame("{drawn} input 1 bob N; rewind 1; simulate 1 z; simulate 2 c") == [[0], [1]]
}

// A replay runs frame 0 on a new guess, and the real input comes before it gets any further.
const interrupted = "guess 0 bob R; rewind 0; simulate 0 x;"

test "a replay that ends as it began isn't visible, whatever it ran on the way" {
  expect blame("{interrupted} input 0 bob N; rewind 0; simulate 0 a; simulate 1 b") == []
}

test "an input is judged against the guess that was shown, and not one inside the replay" {
  expect blame("{interrupted} input 0 bob N; rewind 0; simulate 0 a; simulate 1 y") == [[]]
  expect blame("{interrupted} input 0 bob R; rewind 0; simulate 0 x; simulate 1 y") == [[0]]
}

test "a burst ends when the next correction is more than the gap away" {
  corrections =
    [3, 3, 8, 14].map(screen_frame => Correction { screen_frame, changed: [0], blamed: [] })
  expect bursts(corrections, 0).map(burst => burst.size) == [2, 1, 1]
  expect bursts(corrections, 5).map(burst => burst.size) == [3, 1]
  expect bursts(corrections, 6).map(burst => burst.size) == [4]
  expect bursts([], 5) == []
}

// A burst that begins at this frame, whose corrections each changed this many frames.
fn burst_at(first: Int, depths: [Int]) -> Burst {
  List.filled_by(depths.size, at => Correction {
    screen_frame: first + at,
    changed: List.filled_by(depths[at], frame => frame),
    blamed: [],
  })
}

test "a burst's worst correction changed the most frames, and is the earliest that did" {
  expect worst_of(burst_at(10, [1, 3, 2, 3])).screen_frame == 11
}

test "bursts rank by their worst correction, then by more corrections, then by which came first" {
  found = [
    burst_at(10, [1, 1, 1]),
    burst_at(20, [2]),
    burst_at(30, [1, 2]),
    burst_at(40, [2]),
    burst_at(50, [3]),
  ]
  expect worst_first(found).map(burst => burst[0].screen_frame) == [50, 30, 20, 40, 10]
}
