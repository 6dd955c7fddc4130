// A release in its dam's chart. The outline is what's asked for, and the fill is what it gets.
import widgets/shortcuts
import ../commands
import ../dragging
import ../drawing/blocks { Block }
import ../drawing/labels { Label, is_tall }
import ../drawing/shapes { Scale, across }
import ../drawing/stacks { tint }
import ../rules/units { hours }
import ../selecting
import ../session
import ../words

pub view BlockShape(block: Block, scale: Scale) {
  var listener = shortcuts.Listener()

  release = block.release
  when = words.span(session.shown.first_day, release.start, release.end())

  <g
    class="block tint-{tint(:release(release.id))}"
    id="release-{release.id}"
    role="button"
    tabindex="0"
    aria-label="Release {words.letter(release.id)}, {release.flow} m³/s, {when}"
    aria-pressed={selecting.selection == :release(release.id)}
    on.pointerdown={dragging.press_block(release, :body)}
    on.focus={selecting.select_release_in_place(release.id)}
    on.keydown={
      if @listener.press(event, commands.on_a_block) is some(how) { commands.nudge(release, how) }

      // This is the key that a Mac labels "delete".
      if event.key == "Backspace" { commands.run(:delete) }
      if event.key == "Enter" {
        selecting.select_release(release.id)
        Window.focus("inspector")
      }
    }
  >
    <polygon class="given" points={scale.outline(:steps, block.given)}/>
    <polygon class="asked" points={scale.outline(:steps, block.asked)}/>
  </g>
}

// The label and the handles would be stretched in the chart's SVG, so they lie over it.
pub view BlockFrame(block: Block, label: Label, scale: Scale) {
  release = block.release
  middle = release.start + release.length / 2

  <div
    class="block-frame"
    class.selected={selecting.selection == :release(release.id)}
    class.short={block.shortfall > 0}
    aria-hidden="true"
    style.left="{across(release.start)}%"
    style.width="{across(release.length)}%"
  >
    <Upright block={block} scale={scale} hour={middle} class="block-label">
      if not label.is_tag { <b>{words.letter(release.id)}</b> }
      if not label.is_tag and is_tall(block, scale) {
        <span>
          if block.runs_dry { "runs dry" } else { "{release.flow.with_commas()} m³/s" }
        </span>
      }
      <div class="handle upper" on.pointerdown={dragging.press_block(release, :top)}></div>
    </Upright>
    <Upright
      block={block}
      scale={scale}
      hour={release.start}
      class="handle left"
      on.pointerdown={dragging.press_block(release, :start)}
    />
    <Upright
      block={block}
      scale={scale}
      hour={release.end() - 1}
      class="handle right"
      on.pointerdown={dragging.press_block(release, :end)}
    />
  </div>
  if label.is_tag {
    <b
      class="block-tag tint-{tint(:release(release.id))}"
      aria-hidden="true"
      style.left="{label.x * 100.0 / F64(hours)}%"
      style.top="{label.y}%"
    >
      {words.letter(release.id)}
    </b>
  }
}

// A box that's level with the block in one of its hours.
view Upright(block: Block, scale: Scale, hour: Int, children: view(), ...div) {
  <div
    style.top="{scale.y(block.asked.top[hour])}%"
    style.bottom="{100.0 - scale.y(block.asked.base[hour])}%"
    ...
  >
    children()
  </div>
}
