// The plan that's open, its forecast, and the changes that can be undone.
import locale
import storage
import time
import extra/undo
import ./dragging
import ./examples
import ./rules/forecast { Forecast }
import ./rules/plan { Plan }

pub var today = locale.local_date(Clock.now()) else time.date(Clock.now())
pub var history = undo.History<Plan>.new(max_steps: 200)

live saved = storage.slot("plan", examples.two_dams(@today), on.outside_change: forget_changes())

// A block that's being dragged is in the plan that's shown, but isn't saved until it's let go.
pub live shown = if dragging.draft is some(release) {
  @saved.value.with_release(release)
} else {
  @saved.value
}

pub live outcome = Forecast(@shown)

pub fn change(to: Plan) {
  dragging.cancel()
  if to == @saved.value { return }
  @history.record(@saved.value)
  @saved.set(to)
}

pub fn go_back() {
  dragging.cancel()
  var restored = copy @saved.value
  if @history.undo(edit restored) { @saved.set(restored) }
}

pub fn go_forward() {
  dragging.cancel()
  var restored = copy @saved.value
  if @history.redo(edit restored) { @saved.set(restored) }
}

// Another tab has changed the plan, and Undo mustn't erase its work.
fn forget_changes() {
  dragging.cancel()
  @history.clear()
}
