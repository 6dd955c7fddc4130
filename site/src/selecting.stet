// What the forecaster is looking at.
import ./rules/plan { Release, ReleaseId }
import ./session

pub type Selection = nothing | release(ReleaseId)

pub var selection = Selection.nothing

pub live release: Release? = if @selection is :release(id) { session.shown.find(id) } else { none }

pub fn clear() { @selection = :nothing }

// The block takes the focus, so that the arrow keys move it.
pub fn select_release(id: ReleaseId) {
  @selection = :release(id)
  Window.focus("release-{id}")
}
