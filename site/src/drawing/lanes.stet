// Where things are among the lanes, in pixels from the top of the first.
import ../rules/breakdown { Breakdown, Traced }
import ../rules/river { Kind }
import ../rules/station { Station }
import ../rules/units { hour_of }
import ./shapes { Scale, flow_scale }
import ./stacks { strata }

// The reservoir's level takes the bottom of a dam's lane.
pub const level_height = 40

pub table lane_height(kind: Kind) -> Int {
  :dam(_)  => 150
  :town(_) => 116
  :gauge   => 92
}

pub fn height_of(stations: [Station]) -> Int { stations.sum(at => lane_height(at.place.kind)) }

// The extra tenth leaves room for a peak's label.
pub fn chart_scale(at: Station) -> Scale {
  threshold = if at.place.kind is :town(flow) { hour_of(flow) } else { 0 }
  flow_scale(max((at.flow.max() else 0) * 11 / 10, threshold))
}

// The foot of the blocks in the lane of the dam that some water came from.
pub fn sill(stations: [Station], water: Traced) -> Int {
  height_of(stations[..water.share.origin + 1]) - level_height
}

// An SVG path that narrows from the hours in which some water left its dam, to its band in a peak.
pub fn ribbon(stations: [Station], peak: Breakdown, water: Traced) -> Text {
  at = stations[peak.index]
  stratum = strata(at.layers)
      .first_where(it => it.whose == (water.share.source, water.share.origin))
    else panic("every release and spill has a band")
  middle = (stratum.band.base[peak.hour] + stratum.band.top[peak.hour]) / 2
  depth = chart_scale(at).y(middle) * F64(lane_height(at.place.kind)) / 100.0
  (x, y) = (F64(peak.hour) + 0.5, (F64(height_of(stations[..peak.index])) + depth).round())
  top = F64(sill(stations, water))
  bend = (top + y) / 2.0
  "M{water.start},{top} C{water.start},{bend} {x},{bend} {x},{y} C{x},{bend} {water.end},{bend} {water.end},{top}Z"
}
