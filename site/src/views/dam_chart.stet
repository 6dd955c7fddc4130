// What leaves a dam, with a block for each release, and under that the reservoir's level.
import ../dragging { Chart }
import ../drawing/blocks { stacked_blocks }
import ../drawing/labels { labels_for }
import ../drawing/lanes { level_height }
import ../drawing/shapes { Band, Scale, flow_scale, middle_of }
import ../drawing/stacks { gate_strata, spill_strata }
import ../rules/plan { Release }
import ../rules/reshaping { Grip }
import ../rules/river { Dam }
import ../rules/station { Station }
import ../rules/units { hour_of, hours }
import ../rules/warning { crest }
import ../selecting
import ../session
import ./block { BlockFrame, BlockShape }
import ./safe_starts { StartsStrip }

pub view DamChart(at: Station, index: Int, dam: Dam) {
  // A block says what was pressed, and then the press bubbles to the chart, which knows where.
  var pressed: (Release, Grip)? = none

  live stack = stacked_blocks(at, dam, session.shown.releases_with_blocks_at(at.place.id))
  live room = hour_of(blocks.likely_flow(session.shown.river, at.place.id))
  live fitted = flow_scale(max(blocks.highest(at, @stack), @room))

  // The chart may grow during a drag, but doesn't shrink from under the pointer.
  live scale = if dragging.hold is some(held) and held.chart.dam == at.place.id {
    Scale { top: max(held.chart.scale.top, @fitted.top) }
  } else {
    @fitted
  }

  live labels = labels_for(@stack, @scale)
  live spill = Band.on(at.operation.released, at.operation.spilled)

  fn press(event: PointerEvent) {
    chart = Chart { dam: at.place.id, scale: @scale, steady: dam.steady }
    if @pressed.take() is some((release, grip)) {
      dragging.grab(chart, release, grip, event)
    } else {
      dragging.draw(chart, event)
    }
  }

  // A press on a handle would otherwise take the focus from its block, hence `on.mousedown`.
  <div
    class="plot gates"
    class.dragging={dragging.draft?.dam == at.place.id}
    on.pointerdown={press(event)}
    on.pointermove={dragging.move(event)}
    on.pointerup={dragging.let_go(event)}
    on.pointercancel={dragging.cancel()}
    on.mousedown={if dragging.hold?.grip != :corner { event.prevent_default() }}
  >
    <svg viewBox="0 0 {hours} 100" preserveAspectRatio="none">
      <polygon class="band tint-0" points={@scale.area(:steps, at.flow_from(:steady))}/>
      for position, stratum in gate_strata(at, index) key position {
        <polygon
          class="band passing tint-{stratum.tint}"
          points={@scale.outline(:steps, stratum.band)}
        />
      }
      for position, stratum in spill_strata(at, index) key position {
        <polygon
          class="band spilled tint-{stratum.tint}"
          points={@scale.outline(:steps, stratum.band)}
        />
      }
      <polygon class="spill" points={@scale.outline(:steps, @spill)}/>
      for it in @stack key it.release.id {
        <BlockShape block={it} scale={@scale} on.grab={@pressed = (it.release, value)}/>
      }
      <polyline class="arriving" points={@scale.line(:curve, at.arriving)}/>
    </svg>
    <span class="axis">"{@scale.top_flow().with_commas()} m³/s"</span>
    if dam.limit is some(limit) and limit <= @scale.top_flow() {
      depth = @scale.y(hour_of(limit))
      <div class="limit" class.near-top={depth < 15.0} style.top="{depth}%">
        <span>"Limit {limit.with_commas()}"</span>
      </div>
    }
    if at.operation.spilled.sum() > 0 {
      hour = crest(at.operation.spilled)
      <span
        class="spill-label"
        style.left="{middle_of(hour).clamp(8.0, 98.0)}%"
        style.top="{@scale.y(at.flow[hour])}%"
      >
        "Spill"
      </span>
    }
    if @stack.is_empty() {
      <span class="invitation">"Drag here to draw a release"</span>
    }
    for turn, it in @stack key it.release.id {
      <BlockFrame
        block={it}
        label={@labels[turn]}
        scale={@scale}
        on.grab={@pressed = (it.release, value)}
      />
    }
  </div>
  <Level at={at} dam={dam}/>
}

view Level(at: Station, dam: Dam) {
  live scale = Scale { top: dam.full_volume() }

  <div class="plot level" style.height="{level_height}px">
    <svg viewBox="0 0 {hours} 100" preserveAspectRatio="none" aria-hidden="true">
      <polygon points={@scale.area(:levels, at.operation.stored)}/>
      <polyline points={@scale.line(:levels, at.operation.stored)}/>
    </svg>
    <span class="axis">"Reservoir"</span>
    if selecting.release is some(release) and release.dam == at.place.id {
      <StartsStrip start_now={release.start}/>
    }
  </div>
}
