// Finds the first frame that two machines settled with different checksums.
import ./settling { Settled }

// Both machines have settled the frame, and their final checksums for it differ.
spec fn differ(a: Settled, b: Settled, frame: Int) -> Bool {
  a.timeline.first_frame <= frame < a.end
    and b.timeline.first_frame <= frame < b.end
    and a.timeline.frames[frame - a.timeline.first_frame].latest.checksum
      != b.timeline.frames[frame - b.timeline.first_frame].latest.checksum
}

pub spec fn disagree(machines: [Settled], frame: Int) -> Bool {
  any a in machines {
    any b in machines { differ(a, b, frame) }
  }
}

// The machines don't differ before this frame, or at all if there's none.
spec fn none_before(a: Settled, b: Settled, limit: Int?) -> Bool {
  every frame: Int {
    if differ(a, b, frame) { limit is some(first) and first <= frame }
  }
}

fn first_difference(a: Settled, b: Settled) -> Int? {
  claim if result is some(first) { differ(a, b, first) }
  claim none_before(a, b, result)

  for frame in max(a.timeline.first_frame, b.timeline.first_frame)..min(a.end, b.end) {
    if a.final_run(frame).checksum != b.final_run(frame).checksum { return frame }
  }

  none
}

// Each pair is compared for as long as both last, so one short log can't hide a later divergence.
pub fn first_frame(machines: [Settled]) -> Int? {
  claim if result is some(first) { disagree(machines, first) }
  claim every frame: Int {
    if disagree(machines, frame) { result is some(first) and first <= frame }
  }

  var earliest: Int? = none
  for i, a in machines {
    for b in machines {
      invariant every done in machines[..i] {
        every other in machines { none_before(done, other, earliest) }
      }

      if first_difference(a, b) is some(frame) { earliest = min(frame, earliest else frame) }
    }
  }

  earliest
}
