// The block that a pointer is holding.
import widgets/toasts
import ./drawing/shapes { Scale }
import ./rules/plan { Release, ReleaseId, max_releases }
import ./rules/reshaping { Grip, Spot, dragged }
import ./rules/river { PlaceId }
import ./rules/units { Flow, hours }
import ./selecting
import ./session

// A press that moves fewer pixels than this is a click.
const click_slack = 3.0

// `scale` is the chart's as the drag began. New blocks stand on the dam's `steady` outflow.
pub data Chart { dam: PlaceId, scale: Scale, steady: Flow }

pub data Hold { chart: Chart, release: Release, grip: Grip, press: PointerEvent }

pub var hold: Hold? = none

// The held block as the pointer has reshaped it. Until there is one, the press is only a click.
pub var draft: Release? = none

// A block says which of its parts was pressed, and then the press bubbles to the chart, which knows
// where.
var pressed: (Release, Grip)? = none

pub fn press_block(release: Release, grip: Grip) { @pressed = (release, grip) }

pub fn press_chart(chart: Chart, event: PointerEvent) {
  if @pressed.take() is some((release, grip)) {
    grab(chart, release, grip, event)
  } else {
    draw(chart, event)
  }
}

// A chart may grow during a drag, but doesn't shrink from under the pointer.
pub fn scale_for(dam: PlaceId, fitted: Scale) -> Scale {
  if @hold is some(held) and held.chart.dam == dam {
    Scale { top: max(held.chart.scale.top, fitted.top) }
  } else {
    fitted
  }
}

fn grab(chart: Chart, release: Release, grip: Grip, event: PointerEvent) {
  if event.button != 0 or (@hold is some(held) and held.press.id != event.id) { return }
  @hold = Hold { chart, release, grip, press: event }
  @draft = none
  if grip != :corner { selecting.select_release_in_place(release.id) }
}

fn draw(chart: Chart, event: PointerEvent) {
  id = next_id() else return
  grab(chart, Release { id, dam: chart.dam, start: 0, length: 1, flow: 1 }, :corner, event)
}

pub fn next_id() -> ReleaseId? {
  id = session.shown.free_id()
  if id is none and @hold is none {
    toasts.show(
      if session.shown.releases.all(it => it.has_block()) {
        "A plan can have up to {max_releases} releases."
      } else {
        "A plan can have up to {max_releases} releases, counting those whose water is still on its way."
      }
    )
  }

  id
}

pub fn move(event: PointerEvent) {
  held = @hold else return
  press = held.press
  if press.id != event.id { return }

  // The chart can move under the pointer, so this goes by the screen.
  (right, down) = (event.client_x - press.client_x, event.client_y - press.client_y)
  is_near_the_press = right.abs() < click_slack and down.abs() < click_slack
  if is_near_the_press and @draft is none { return }

  from = held.chart.spot(press.x / press.width, press.y / press.height)
  to = held.chart.spot((press.x + right) / press.width, (press.y + down) / press.height)
  @draft = dragged(held.release, held.grip, from, to, flow_step(held.chart.scale.top_flow()))
}

pub fn let_go(event: PointerEvent) {
  held = copy @hold else return
  if held.press.id != event.id { return }
  if @draft is none { end_click(held) } else { end_drag(held) }
}

// A click on an empty part of the chart has drawn no block to select.
fn end_click(held: Hold) {
  cancel()
  if held.grip != :corner { bring_into_view(held.release.id) }
}

fn end_drag(held: Hold) {
  session.change(session.shown)
  bring_into_view(held.release.id)
}

// The page stays still until now, though the block's panel may have opened over it.
fn bring_into_view(id: ReleaseId) {
  selecting.select_release(id)
  Window.scroll_into_view("release-{id}")
}

pub fn cancel() {
  @hold = none
  @draft = none
}

fn Chart.spot(self, across: F64, down: F64) -> Spot {
  Spot { time: across * F64(hours), flow: (1.0 - down) * F64(@scale.top_flow()) - F64(@steady) }
}

table flow_step(top_flow: Int) -> Int {
  0..=99     => 1
  100..=599  => 5
  600..=1999 => 10
  else       => 50
}
