// The flow at a town or a gauge, stacked by whose water it is.
import widgets/shortcuts
import ../commands
import ../drawing/lanes { chart_scale }
import ../drawing/shapes { Scale, across, middle_of }
import ../drawing/stacks { strata }
import ../moment
import ../rules/station { Station }
import ../rules/units { Hour, hour_of, hours, tenths }
import ../rules/warning { peaks, spells_above }
import ../selecting
import ../session
import ../words

pub view FlowChart(at: Station) {
  var is_pressed = false
  var listener = shortcuts.Listener()
  live scale = chart_scale(at)

  fn follow(event: PointerEvent) {
    if @is_pressed { selecting.select_flow(at.place.id, moment.under(event)) }
  }

  // A finger may be starting to scroll, so it selects an hour only as it's lifted.
  <div
    class="plot flows"
    role="group"
    tabindex="0"
    aria-label="Flow at {at.place.name}"
    on.keydown={
      if @listener.press(event, commands.on_a_chart) is some(by_hours) {
        selecting.select_flow(at.place.id, (moment.chosen + by_hours).clamp(0, hours - 1))
      }
    }
    on.pointerdown={
      @is_pressed = event.button == 0
      if not event.touch { follow(event) }
    }
    on.pointermove={if not event.touch { follow(event) }}
    on.pointerup={
      follow(event)
      @is_pressed = false
    }
    on.pointercancel={@is_pressed = false}
  >
    if at.place.kind is :town(threshold) {
      for spell in spells_above(at.flow, threshold) {
        <div
          class="spell"
          style.left="{across(spell.start)}%"
          style.width="{across(spell.end - spell.start)}%"
        ></div>
      }
    }
    <svg viewBox="0 0 {hours} 100" preserveAspectRatio="none" aria-hidden="true">
      for index, stratum in strata(at.layers) key index {
        <polygon class="band tint-{stratum.tint}" points={@scale.outline(:curve, stratum.band)}/>
      }
      <polyline class="total" points={@scale.line(:curve, at.flow)}/>
    </svg>
    <span class="axis">"{@scale.top_flow().with_commas()} m³/s"</span>
    if at.place.kind is :town(threshold) {
      <div class="threshold" style.top="{@scale.y(hour_of(threshold))}%">
        <span>"Threshold {threshold.with_commas()}"</span>
      </div>
    }
    for hour in peaks(at.flow) { <PeakMarker at={at} hour={hour} scale={@scale}/> }
  </div>
}

view PeakMarker(at: Station, hour: Hour, scale: Scale) {
  <button
    class="plain peak"
    aria-label="Peak of {words.flow(at.flow[hour])} at {at.place.name}, {words.clock(session.shown.first_day, hour)}"
    aria-pressed={selecting.selection == :flow(at.place.id) and moment.chosen == hour}
    style.left="{middle_of(hour)}%"
    style.top="{scale.y(at.flow[hour])}%"
    on.pointerdown={event.stop_propagation()}
    on.click={selecting.select_flow(at.place.id, hour)}
  >
    // Near either end of the week, the label leans inward.
    <span style.translate="{if hour < 4 { 0 } else if hour >= hours - 4 { -100 } else { -50 }}%">
      {words.reading(tenths(at.flow[hour]))}
    </span>
  </button>
}
