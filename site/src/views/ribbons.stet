// Joins the selected peak to the hours in which its water left each dam.
import ../drawing/lanes { height_of, ribbon, sill }
import ../drawing/stacks { tint }
import ../rules/breakdown { Breakdown }
import ../rules/station { Station }
import ../rules/units { hours }

pub view Ribbons(stations: [Station], peak: Breakdown) {
  <svg class="ribbons" viewBox="0 0 {hours} {height_of(stations)}" preserveAspectRatio="none">
    for index, water in peak.traced key index {
      top = sill(stations, water)
      <g class="tint-{tint(water.share.source)}">
        <path d={ribbon(stations, peak, water)}/>
        <line x1={water.start} x2={water.end} y1={top} y2={top}/>
      </g>
    }
  </svg>
}
