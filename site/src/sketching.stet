// The inflow that a pointer is sketching.
import ./drawing/shapes { Scale }
import ./rules/inflows { Mark, stroked }
import ./rules/river { Place, inflow_points }
import ./rules/units { max_flow }
import ./selecting
import ./session

// `scale` is the chart's as the stroke began, and holds until it ends.
pub data Stroke { place: Place, scale: Scale, last: Mark, pointer: Int }

pub var stroke: Stroke? = none

// The chart goes when its place is no longer selected, and would never hear the stroke end.
task end_with_the_selection {
  restart on selecting.selection

  cancel()
}

pub fn begin(place: Place, scale: Scale, event: PointerEvent) {
  if event.button != 0 { return }
  mark = mark_at(scale, event)
  @stroke = Stroke { place: stroked(place, mark, mark), scale, last: mark, pointer: event.id }
}

pub fn move(event: PointerEvent) {
  so_far = @stroke else return
  if so_far.pointer != event.id { return }
  mark = mark_at(so_far.scale, event)
  @stroke = Stroke { ..so_far, place: stroked(so_far.place, so_far.last, mark), last: mark }
}

pub fn finish(event: PointerEvent) {
  if @stroke?.pointer == event.id { session.change(session.shown) }
}

pub fn cancel() { @stroke = none }

fn mark_at(scale: Scale, event: PointerEvent) -> Mark {
  (last_point, top) = (inflow_points - 1, min(scale.top_flow(), max_flow))
  Mark {
    point: (event.x / event.width * F64(last_point)).round().to_int_clamped(0, last_point),
    flow: ((1.0 - event.y / event.height) * F64(scale.top_flow())).round().to_int_clamped(0, top),
  }
}
