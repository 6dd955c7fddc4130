// What leaves a dam, with a block for each release, and under that the reservoir's level.
import ../drawing/blocks { blocks_at }
import ../drawing/shapes { Band, Scale, flow_scale }
import ../drawing/stacks { tint }
import ../rules/river { Dam }
import ../rules/station { Station }
import ../rules/units { hours }
import ../session
import ./block { BlockLabel, BlockShape }

pub view DamChart(at: Station, dam: Dam) {
  live stack = blocks_at(at, dam, session.plan.releases_at(at.place.id))
  live scale = flow_scale(blocks.highest(at, @stack))
  live spill = Band.on(at.operation.released, at.operation.spilled)

  <div class="plot gates">
    <svg viewBox="0 0 {hours} 100" preserveAspectRatio="none">
      <polygon class="band tint-0" points={@scale.area(:steps, at.flow_from(:steady))}/>
      <polygon class="band spill tint-{tint(:spill)}" points={@scale.outline(:steps, @spill)}/>
      <polyline class="arriving" points={@scale.line(:curve, at.arriving)}/>
      for it in @stack key it.release.id { <BlockShape block={it} scale={@scale}/> }
    </svg>
    <span class="axis">"{@scale.top_flow().with_commas()} m³/s"</span>
    for it in @stack key it.release.id { <BlockLabel block={it} scale={@scale}/> }
  </div>
  <Level at={at} dam={dam}/>
}

view Level(at: Station, dam: Dam) {
  live scale = Scale { top: dam.full_volume() }

  <div class="plot level">
    <svg viewBox="0 0 {hours} 100" preserveAspectRatio="none" aria-hidden="true">
      <polygon points={@scale.area(:levels, at.operation.stored)}/>
      <polyline points={@scale.line(:levels, at.operation.stored)}/>
    </svg>
    <span class="axis">"Reservoir"</span>
  </div>
}
