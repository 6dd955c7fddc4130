// Stacks a station's layers for its chart, and chooses their colors.
import ../rules/layers { Layer, Source, totals }
import ../rules/station { Station }
import ../rules/units { hours }
import ./shapes { Band }

const release_tints = 7

// The number in a source's class, such as "tint-2". A release keeps its color all the way down.
pub fn tint(source: Source) -> Int {
  match source {
    :inflow | :steady => 0
    :release(id) => 1 + id % release_tints
    :spill => 1 + release_tints
  }
}

// `whose` is a layer's source and origin, or none for the band at the bottom.
pub data Stratum { whose: (Source, Int)?, tint: Int, band: Band }

// Inflows and steady outflows are one band at the bottom. Releases lie on that, and spills on top.
pub fn strata(of: [Layer]) -> List<Stratum> {
  band = Band.on(totals([]), totals(of.filter(layer => tint(layer.source) == 0)))
  bottom: List<Stratum> = [Stratum { whose: none, tint: 0, band }]
  bottom + piled_on(band.top, of.filter(layer => tint(layer.source) != 0))
}

// The releases from upstream that are in a dam's steady outflow lie on the dam's own part of it.
pub fn gate_strata(at: Station, index: Int) -> List<Stratum> {
  own = at.flow_from(:steady)
  piled_on(own, passing(at, index, Band { base: own, top: at.steady_outflow() }))
}

// What goes over a dam's spillway is any releases from upstream, and then its own spill.
pub fn spill_strata(at: Station, index: Int) -> List<Stratum> {
  own = at.layers.filter(it => it.source == :spill)
  room = Band { base: totals(own), top: at.operation.spilled }
  piled_on(at.operation.released, passing(at, index, room) + own)
}

// The releases that a dam passes on are mixed alike in both of its outlets, so this scales them to
// the room that its own water leaves in one.
fn passing(at: Station, index: Int, room: Band) -> List<Layer> {
  passed = at.layers.filter(it => it.origin != index)
  whole = totals(passed)
  passed.map(layer => Layer {
    ..layer,
    volumes: List.filled_by(hours, hour => {
      if whole[hour] == 0 {
        0
      } else {
        layer.volumes[hour] * (room.top[hour] - room.base[hour]) / whole[hour]
      }
    }),
  })
}

fn piled_on(base: [Int], of: [Layer]) -> List<Stratum> {
  var band = Band { base, top: base }
  var stack = List<Stratum>()
  for layer in of.sorted_by(it => it.source == :spill) {
    band = Band.on(band.top, layer.volumes)
    stack.push(Stratum { whose: (layer.source, layer.origin), tint: tint(layer.source), band })
  }

  stack
}
