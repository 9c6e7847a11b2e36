// Puts each visible correction down to one cause, and counts them.
import ./corrections { Correction }

pub type Cause = alone(player: Int) | several | unexplained

pub data Tally { cause: Cause, count: Int }

spec fn is_blamed(correction: Correction, player: Int) -> Bool {
  any mended in correction.blamed { mended.player == player }
}

spec fn is_cause(cause: Cause, correction: Correction) -> Bool {
  match cause {
    :alone(player) => correction.blamed.size > 0
      and every mended in correction.blamed { mended.player == player }
    :several => any a in correction.blamed {
      any b in correction.blamed { a.player != b.player }
    }
    :unexplained => correction.blamed.size == 0
  }
}

// Each player with a blamed input, once. A timeline's players are sorted, so these are in order of
// name.
pub fn blamed_players(correction: Correction) -> List<Int> {
  claim every player: Int { result.has(player) == is_blamed(correction, player) }
  claim every at in 1..result.size { result[at - 1] < result[at] }

  var players = correction.blamed.map(mended => mended.player).sorted()
  players.dedup()
  players
}

fn cause_of(correction: Correction) -> Cause {
  // It has this cause, and no other.
  claim every cause: Cause { is_cause(cause, correction) == (cause == result) }

  match blamed_players(correction) {
    [] => :unexplained
    [player] => :alone(player)
    else => :several
  }
}

// Players come first, by most corrections and then by name. Then come the other two causes.
spec fn is_listed_before(a: Tally, b: Tally) -> Bool {
  match (a.cause, b.cause) {
    (:alone(first), :alone(second)) => a.count > b.count or (a.count == b.count and first < second)
    (:alone(_), _) | (:several, :unexplained) => true
    else => false
  }
}

fn sort_key(tally: Tally) -> (Int, Int, Int) {
  match tally.cause {
    :alone(player) => (0, -tally.count, player)
    :several => (1, 0, 0)
    :unexplained => (2, 0, 0)
  }
}

fn count_each(visible: [Correction]) -> Map<Cause, Int> {
  claim every cause: Cause {
    (result.get(cause) else 0) == visible.count(correction => is_cause(cause, correction))
  }

  claim every _, count in result { count > 0 }
  claim every correction in visible {
    any cause, _ in result { is_cause(cause, correction) }
  }

  claim result.values().sum() == visible.size

  var counts = Map<Cause, Int>()
  for correction in visible { counts.increment(cause_of(correction)) }

  counts
}

pub fn count_by_cause(visible: [Correction]) -> List<Tally> {
  // Each cause that there is has its exact count, and no other is listed.
  claim every tally in result {
    tally.count > 0
      and tally.count == visible.count(correction => is_cause(tally.cause, correction))
  }

  claim every correction in visible {
    any tally in result { is_cause(tally.cause, correction) }
  }

  claim every at in 1..result.size { is_listed_before(result[at - 1], result[at]) }

  // No correction is lost, or counted twice.
  claim result.sum(tally => tally.count) == visible.size

  // Nobody is named unless one of their inputs differed from its guess.
  claim every tally in result {
    if tally.cause is :alone(player) {
      any correction in visible {
        any mended in correction.blamed { mended.player == player and mended.guess != mended.real }
      }
    }
  }

  count_each(visible)
    .map((cause, count) => Tally { cause, count })
    .sorted_by(tally => sort_key(tally))
}
