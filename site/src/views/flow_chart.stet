// The flow at a town or a gauge, stacked by whose water it is.
import ../drawing/shapes { across, flow_scale }
import ../drawing/stacks { strata }
import ../rules/station { Station }
import ../rules/units { Flow, hour_of, hours }
import ../rules/warning { spells_above }

pub view FlowChart(at: Station, threshold: Flow?) {
  live scale = flow_scale(max(at.flow.max() else 0, hour_of(threshold else 0)))

  <div class="plot flows">
    if threshold is some(limit) {
      for spell in spells_above(at.flow, limit) {
        <div
          class="spell"
          style.left="{across(spell.start)}%"
          style.width="{across(spell.end - spell.start)}%"
        ></div>
      }
    }
    <svg viewBox="0 0 {hours} 100" preserveAspectRatio="none" aria-hidden="true">
      for index, stratum in strata(at.layers) key index {
        <polygon class="band tint-{stratum.tint}" points={@scale.outline(:curve, stratum.band)}/>
      }
      <polyline class="total" points={@scale.line(:curve, at.flow)}/>
    </svg>
    <span class="axis">"{@scale.top_flow().with_commas()} m³/s"</span>
    if threshold is some(limit) {
      <div class="threshold" style.top="{@scale.y(hour_of(limit))}%">
        <span>"Threshold {limit.with_commas()}"</span>
      </div>
    }
  </div>
}
