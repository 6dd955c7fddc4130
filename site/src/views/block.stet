// A release in its dam's chart. The outline is what's asked for, and the fill is what it gets.
import ../drawing/blocks { Block }
import ../drawing/shapes { Scale, across }
import ../drawing/stacks { tint }
import ../words

pub view BlockShape(block: Block, scale: Scale) {
  <g class="block tint-{tint(:release(block.release.id))}" id="release-{block.release.id}">
    <polygon class="given" points={scale.outline(:steps, block.given)}/>
    <polygon class="asked" points={scale.outline(:steps, block.asked)}/>
  </g>
}

// Text would be stretched in the chart's SVG, so this lies over it.
pub view BlockLabel(block: Block, scale: Scale) {
  release = block.release
  middle = release.start + release.length / 2

  <div
    class="block-label"
    aria-hidden="true"
    style.left="{across(release.start)}%"
    style.width="{across(release.length)}%"
    style.top="{scale.y(block.asked.top[middle])}%"
    style.bottom="{100.0 - scale.y(block.asked.base[middle])}%"
  >
    <b>{words.letter(release.id)}</b>
    if release.flow * 3 >= scale.top_flow() {
      <span>
        if block.shortfall > 0 { "runs dry" } else { "{release.flow.with_commas()} m³/s" }
      </span>
    }
  </div>
}
