// How a release changes as it's drawn, slid or stretched. It stops at the ends of the week.
import ./plan { Release }
import ./units { hours, max_flow }

pub fn slid(release: Release, by_hours: Int) -> Release {
  claim result == Release { ..release, start: result.start }
  claim if 0 <= release.start + by_hours <= hours - release.length {
    result.start == release.start + by_hours
  }

  Release { ..release, start: (release.start + by_hours).clamp(0, hours - release.length) }
}

pub fn with_start(release: Release, wanted: Int) -> Release {
  claim result.end() == release.end() and result.flow == release.flow
  claim if 0 <= wanted < release.end() { result.start == wanted }

  start = wanted.clamp(0, release.end() - 1)
  Release { ..release, start, length: release.end() - start }
}

pub fn with_end(release: Release, wanted: Int) -> Release {
  claim result.start == release.start and result.flow == release.flow
  claim if release.start < wanted <= hours { result.end() == wanted }

  Release { ..release, length: wanted.clamp(release.start + 1, hours) - release.start }
}

pub fn with_flow(release: Release, wanted: Int) -> Release {
  Release { ..release, flow: wanted.clamp(1, max_flow) }
}

// The part of a block that's held. A new block is drawn by its corner.
pub type Grip = body | start | end | top | corner

// A point in a dam's chart, in hours and m³/s.
pub data Spot { time: F64, flow: F64 }

// `flow_step` is the round number that a dragged flow snaps to.
pub fn dragged(release: Release, grip: Grip, from: Spot, to: Spot, flow_step: Int) -> Release {
  moved = nearest(to.time - from.time, 1)
  match grip {
    :body => slid(release, moved)
    :start => with_start(release, release.start + moved)
    :end => with_end(release, release.end() + moved)
    :top => {
      // Snapping a smaller move could take a flow that isn't round against the pointer.
      if nearest(to.flow - from.flow, flow_step) == 0 { return release }
      with_flow(release, nearest(F64(release.flow) + to.flow - from.flow, flow_step))
    }
    :corner => {
      // The higher corner sets the flow, so a block can be drawn in any direction.
      start = nearest(min(from.time, to.time), 1).clamp(0, hours - 1)
      spanned =
        with_end(Release { ..release, start, length: 1 }, nearest(max(from.time, to.time), 1))
      with_flow(spanned, max(flow_step, nearest(max(from.flow, to.flow), flow_step)))
    }
  }
}

fn nearest(value: F64, step: Int) -> Int {
  (value / F64(step)).round().to_int_clamped(-max_flow, max_flow) * step
}
