// The plan that's open, its forecast, and the changes that can be undone.
import locale
import storage
import time
import extra/undo
import ./dragging
import ./examples
import ./rules/forecast { Forecast }
import ./rules/plan { Plan }
import ./rules/rerouting { with_settings }
import ./sketching

pub var today = locale.local_date(Clock.now()) else time.date(Clock.now())
pub var history = new_history()

live saved = storage.slot("plan", examples.two_dams(@today), on.outside_change: forget_changes())

// A drag or a sketch is in the plan that's shown, but isn't saved until the pointer is lifted.
pub live shown = if dragging.draft is some(release) {
  @saved.value.with_release(release)
} else if sketching.stroke is some(stroke) {
  with_settings(@saved.value, stroke.place)
} else {
  @saved.value
}

pub live outcome = Forecast(@shown)
pub live is_unreadable = @saved.is_unreadable
pub live is_unkept = @saved.has_failed

// Undo is the only way back to a plan that another has replaced, so no step is ever dropped.
fn new_history() -> undo.History<Plan> { undo.History<Plan>.new(max_steps: Size.largest()) }

pub fn change(to: Plan) {
  cancel_gestures()
  if to == @saved.value { return }
  @history.record(@saved.value)
  @saved.set(to)
}

pub fn go_back() {
  cancel_gestures()
  var restored = copy @saved.value
  if @history.undo(edit restored) { @saved.set(restored) }
}

pub fn go_forward() {
  cancel_gestures()
  var restored = copy @saved.value
  if @history.redo(edit restored) { @saved.set(restored) }
}

// Another tab has changed the plan, and Undo mustn't erase its work.
fn forget_changes() {
  cancel_gestures()
  @history.clear()
}

fn cancel_gestures() {
  dragging.cancel()
  sketching.cancel()
}
