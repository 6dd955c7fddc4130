// Stacks a station's layers for its chart, and chooses their colors.
import ../rules/layers { Layer, Source, totals }
import ../rules/station { Station }
import ./shapes { Band }

const release_tints = 7

// The number in a source's class, such as "tint-2". A release keeps its color all the way down.
pub fn tint(source: Source) -> Int {
  match source {
    :inflow | :steady => 0
    :release(id) => 1 + id % release_tints
    :spill => 1 + release_tints
  }
}

// `whose` is a layer's source and origin, or none for the band at the bottom.
pub data Stratum { whose: (Source, Int)?, tint: Int, band: Band }

// Inflows and steady outflows are one band at the bottom. Releases lie on that, and spills on top.
pub fn strata(of: [Layer]) -> List<Stratum> {
  band = Band.on(totals([]), totals(of.filter(layer => tint(layer.source) == 0)))
  bottom: List<Stratum> = [Stratum { whose: none, tint: 0, band }]
  bottom + piled_on(band.top, of.filter(layer => tint(layer.source) != 0))
}

// What goes over a dam's spillway is its own spill, and any releases from upstream.
pub fn spill_strata(at: Station, index: Int) -> List<Stratum> {
  piled_on(at.operation.released, at.layers.filter(it => it.source == :spill or it.origin != index))
}

fn piled_on(base: [Int], of: [Layer]) -> List<Stratum> {
  var band = Band { base, top: base }
  var stack = List<Stratum>()
  for layer in of.sorted_by(it => it.source == :spill) {
    band = Band.on(band.top, layer.volumes)
    stack.push(Stratum { whose: (layer.source, layer.origin), tint: tint(layer.source), band })
  }

  stack
}
