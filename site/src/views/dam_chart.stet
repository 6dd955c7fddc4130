// What leaves a dam, with a block for each release, and under that the reservoir's level.
import ../dragging { Chart }
import ../drawing/blocks { Block, fitted_scale, likely_flow, stacked_blocks }
import ../drawing/labels { labels_for }
import ../drawing/lanes { level_height }
import ../drawing/shapes { Band, Scale, middle_of }
import ../drawing/stacks { gate_strata, spill_strata }
import ../rules/river { Dam, Limit }
import ../rules/station { Station }
import ../rules/units { hour_of, hours }
import ../rules/warning { crest }
import ../selecting
import ../session
import ./block { BlockFrame, BlockShape }
import ./safe_starts { StartsStrip }

pub view DamChart(at: Station, index: Int, dam: Dam) {
  live stack = stacked_blocks(at, dam, session.shown.releases_with_blocks_at(at.place.id))
  live likely = likely_flow(session.shown.river, at.place.id)
  live fitted = fitted_scale(at, @stack, @likely)
  live scale = dragging.scale_for(at.place.id, @fitted)

  <DragArea chart={Chart { dam: at.place.id, scale: @scale, steady: dam.steady }}>
    <svg viewBox="0 0 {hours} 100" preserveAspectRatio="none">
      <Bands at={at} index={index} scale={@scale}/>
      for block in @stack key block.release.id { <BlockShape block={block} scale={@scale}/> }
      <polyline class="arriving" points={@scale.line(:curve, at.arriving)}/>
    </svg>
    <span class="axis">"{@scale.top_flow().with_commas()} m³/s"</span>
    if dam.limit is some(limit) { <LimitLine limit={limit} scale={@scale}/> }
    <SpillLabel at={at} scale={@scale}/>
    <BlockFrames stack={@stack} scale={@scale}/>
  </DragArea>
  <Level at={at} dam={dam}/>
}

// A press on a handle would otherwise take the focus from its block, hence `on.mousedown`.
view DragArea(chart: Chart, children: view()) {
  <div
    class="plot gates"
    class.dragging={dragging.draft?.dam == chart.dam}
    on.pointerdown={dragging.press_chart(chart, event)}
    on.pointermove={dragging.move(event)}
    on.pointerup={dragging.let_go(event)}
    on.pointercancel={dragging.cancel()}
    on.mousedown={if dragging.hold?.grip != :corner { event.prevent_default() }}
  >
    children()
  </div>
}

// The water that leaves outside the dam's own blocks, in its steady outflow or as spill.
view Bands(at: Station, index: Int, scale: Scale) {
  live spill = Band.on(at.operation.released, at.operation.spilled)

  <polygon class="band tint-0" points={scale.area(:steps, at.flow_from(:steady))}/>
  for position, stratum in gate_strata(at, index) key position {
    <polygon class="band passing tint-{stratum.tint}" points={scale.outline(:steps, stratum.band)}/>
  }
  for position, stratum in spill_strata(at, index) key position {
    <polygon class="band spilled tint-{stratum.tint}" points={scale.outline(:steps, stratum.band)}/>
  }
  <polygon class="spill" points={scale.outline(:steps, @spill)}/>
}

view LimitLine(limit: Limit, scale: Scale) {
  if limit <= scale.top_flow() {
    depth = scale.y(hour_of(limit))
    <div class="limit" class.near-top={depth < 15.0} style.top="{depth}%">
      <span>"Limit {limit.with_commas()}"</span>
    </div>
  }
}

view SpillLabel(at: Station, scale: Scale) {
  if at.operation.spilled.sum() > 0 {
    hour = crest(at.operation.spilled)
    <span
      class="spill-label"
      style.left="{middle_of(hour).clamp(8.0, 98.0)}%"
      style.top="{scale.y(at.flow[hour])}%"
    >
      "Spill"
    </span>
  }
}

view BlockFrames(stack: [Block], scale: Scale) {
  live labels = labels_for(stack, scale)

  if stack.is_empty() {
    <span class="invitation">"Drag here to draw a release"</span>
  }
  for turn, block in stack key block.release.id {
    <BlockFrame block={block} label={@labels[turn]} scale={scale}/>
  }
}

view Level(at: Station, dam: Dam) {
  live scale = Scale { top: dam.full_volume() }

  <div class="plot level" style.height="{level_height}px">
    <svg viewBox="0 0 {hours} 100" preserveAspectRatio="none" aria-hidden="true">
      <polygon points={@scale.area(:levels, at.operation.stored)}/>
      <polyline points={@scale.line(:levels, at.operation.stored)}/>
    </svg>
    <span class="axis">"Reservoir"</span>
    if selecting.release is some(release) and release.dam == at.place.id {
      <StartsStrip start_now={release.start}/>
    }
  </div>
}
