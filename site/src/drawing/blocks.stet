// The blocks in a dam's chart. Those that overlap are stacked, in the order that they're served.
import ../rules/plan { Release }
import ../rules/river { Dam, PlaceId, River }
import ../rules/station { Station }
import ../rules/units { Flow, hour_of, hours }
import ./shapes { Band, Scale, flow_scale }

// `given` is the part of `asked` that the dam let out.
pub data Block { release: Release, asked: Band, given: Band, shortfall: Int, runs_dry: Bool }

pub fn stacked_blocks(at: Station, dam: Dam, releases: [Release]) -> List<Block> {
  var base = List<Int>.filled(hours, hour_of(dam.steady))
  var stack = List<Block>()
  for release in releases {
    given = at.flow_from(:release(release.id))
    asked = Band.on(base, List.filled_by(hours, hour => release.asks(hour)))
    stack.push(Block {
      release,
      asked,
      given: Band.on(base, given),
      shortfall: at.shortfall(release),
      runs_dry: at.runs_dry(release),
    })

    base = asked.top
  }

  stack
}

// The chart has room for all that's asked for or that leaves, and for a block of the `likely` flow.
pub fn fitted_scale(at: Station, stack: [Block], likely: Flow) -> Scale {
  highest = max(at.flow.max() else 0, stack.flat_map(block => block.asked.top).max() else 0)
  flow_scale(max(highest, hour_of(likely)))
}

// A guess at the size of a dam's releases, which is half the threshold of the first town below it.
pub fn likely_flow(on: River, dam: PlaceId) -> Flow {
  for index in on.course(on.index_of(dam) else on.places.size) {
    if on.places[index].kind is :town(threshold) { return max(1, threshold / 2) }
  }

  50
}
