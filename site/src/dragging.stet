// The block that a pointer is holding.
import widgets/toasts
import ./drawing/shapes { Scale }
import ./rules/plan { Release, ReleaseId, max_releases }
import ./rules/reshaping { Grip, Spot, dragged }
import ./rules/river { PlaceId }
import ./rules/units { Flow, hours }
import ./selecting
import ./session

// A press that moves fewer pixels than this is a click.
const click_slack = 3.0

// `scale` is the chart's as the drag began. New blocks stand on the dam's `steady` outflow.
pub data Chart { dam: PlaceId, scale: Scale, steady: Flow }

pub data Hold { chart: Chart, release: Release, grip: Grip, pointer: Int, x: F64, y: F64 }

pub var hold: Hold? = none
pub var draft: Release? = none

pub fn grab(chart: Chart, release: Release, grip: Grip, event: PointerEvent) {
  if event.button != 0 or (@hold is some(held) and held.pointer != event.id) { return }
  @hold = Hold { chart, release, grip, pointer: event.id, x: event.x, y: event.y }
  @draft = none
  if grip != :corner { selecting.select_release(release.id) }
}

pub fn draw(chart: Chart, event: PointerEvent) {
  id = next_id() else return
  grab(chart, Release { id, dam: chart.dam, start: 0, length: 1, flow: 1 }, :corner, event)
}

pub fn next_id() -> ReleaseId? {
  id = session.shown.free_id()
  if id is none and @hold is none {
    toasts.show(
      if session.shown.releases.all(it => it.has_block()) {
        "A plan can have up to {max_releases} releases."
      } else {
        "A plan can have up to {max_releases} releases, counting those whose water is still on its way."
      }
    )
  }

  id
}

pub fn move(event: PointerEvent) {
  held = @hold else return
  is_click = (event.x - held.x).abs() < click_slack and (event.y - held.y).abs() < click_slack
  if event.id != held.pointer or (is_click and @draft is none) { return }

  from = held.chart.spot(held.x / event.width, held.y / event.height)
  to = held.chart.spot(event.x / event.width, event.y / event.height)
  @draft = dragged(held.release, held.grip, from, to, flow_step(held.chart.scale.top_flow()))
}

pub fn let_go(event: PointerEvent) {
  if @hold?.pointer != event.id { return }
  release = @draft else return cancel()
  session.change(session.shown)
  selecting.select_release(release.id)
}

pub fn cancel() {
  @hold = none
  @draft = none
}

fn Chart.spot(self, across: F64, down: F64) -> Spot {
  Spot { time: across * F64(hours), flow: (1.0 - down) * F64(@scale.top_flow()) - F64(@steady) }
}

table flow_step(top_flow: Int) -> Int {
  0..=99     => 1
  100..=599  => 5
  600..=1999 => 10
  else       => 50
}
