// Says how much of the selected hour's flow came from each release, and when that left its dam.
import ../drawing/stacks { tint }
import ../rules/breakdown { Breakdown, Traced }
import ../rules/tracing { Share }
import ../rules/units { tenths }
import ../session
import ../words
import ./parts { Inspector }

pub view PeakPanel(peak: Breakdown) {
  at = session.outcome.stations.get(peak.index) else return
  total = at.flow[peak.hour]

  <Inspector title="{at.place.name}, {words.span(session.shown.first_day, peak.hour, peak.hour + 1)}">
    <p class="headline">
      <b>{words.flow(total)}</b>
      if at.place.kind is :town(threshold) {
        excess = tenths(total) - threshold * 10
        <span class.above={excess > 0}>{margin(excess)}</span>
      }
    </p>
    if peak.traced.is_empty() { <p>"No release or spill is passing in this hour."</p> }
    <ul class="shares">
      for index, water in peak.traced key index {
        <li class="traced tint-{tint(water.share.source)}">
          <ShareLine share={water.share} total={total}/>
          <Departures water={water} hour={peak.hour}/>
        </li>
      }
      for index, share in peak.background key index {
        <li class="tint-0"><ShareLine share={share} total={total}/></li>
      }
    </ul>
  </Inspector>
}

fn margin(excess: Int) -> Text {
  if excess == 0 { return "just at the threshold" }
  "{words.reading(excess.abs())} {if excess > 0 { "above" } else { "below" }} the threshold"
}

fn origin_name(share: Share) -> Text { session.shown.river.places[share.origin].name }

view ShareLine(share: Share, total: Int) {
  <div class="share">
    <span>
      <i class="swatch"></i>
      match share.source {
        :release(id) => "Release {words.letter(id)}"
        :spill => "Spill"
        :steady => "Steady flow from {origin_name(share)}"
        :inflow => "Inflow at {origin_name(share)}"
      }
    </span>
    <span>{words.reading(share.reading)}</span>
    <span class="muted">{words.percent(share.volume, total)}</span>
  </div>
}

view Departures(water: Traced, hour: Int) {
  first_day = session.shown.first_day
  most = water.volumes[water.busiest - water.start]

  <div class="departures">
    <div>
      <p>"Left {origin_name(water.share)} {words.span(first_day, water.start, water.end)}"</p>
      <p class="muted">
        "Heaviest at {words.clock(first_day, water.busiest)}, {hour - water.busiest} h earlier"
      </p>
    </div>
    <svg
      viewBox="0 0 {water.volumes.size} 100"
      preserveAspectRatio="none"
      role="img"
      aria-label="How much left in each of those hours"
    >
      for offset, volume in water.volumes key offset {
        height = volume * 100 / most
        <rect x={offset} y={100 - height} width="0.8" height={height}/>
      }
    </svg>
  </div>
}
