// What the forecaster is looking at.
import browser
import ./moment
import ./rules/breakdown { Breakdown, break_down }
import ./rules/plan { Release, ReleaseId }
import ./rules/river { Place, PlaceId }
import ./rules/units { Hour }
import ./rules/warning { crest }
import ./session

// A `flow` is that of a town or a gauge, in the hour that's chosen.
pub type Selection = nothing | release(ReleaseId) | place(PlaceId) | flow(PlaceId)

pub var selection = Selection.nothing

// These are none once what was selected has been removed.
pub live release: Release? = if @selection is :release(id) {
  session.shown.find_with_block(id)
} else {
  none
}

pub live place: Place? = if @selection is :place(id) { session.shown.river.find(id) } else { none }

pub live peak: Breakdown? = if @selection is :flow(id)
    and session.shown.river.index_of(id) is some(index) {
  break_down(session.outcome, session.shown.river, index, moment.chosen)
} else {
  none
}

task open_on_a_flood {
  select_first_flood()

  // On a phone, the panel would cover the calendar before it has been seen.
  if Window.size().0 < 760 { clear() }
}

pub fn clear() { @selection = :nothing }

// The block takes the focus, so that the arrow keys move it. That can scroll the page.
pub fn select_release(id: ReleaseId) {
  @selection = :release(id)
  Window.focus("release-{id}")
}

// This never scrolls, since a pointer may be on the block. The block has to be drawn already.
pub fn select_release_in_place(id: ReleaseId) {
  @selection = :release(id)
  document.get_element_by_id("release-{id}")?.focus(prevent_scroll: true)
}

// The panel takes the focus, since tabbing to it would select each block on the way.
pub fn select_place(id: PlaceId) {
  @selection = :place(id)
  Window.focus("inspector")
}

pub fn select_flow(id: PlaceId, hour: Hour) {
  @selection = :flow(id)
  moment.choose(hour)
}

pub fn select_first_flood() {
  at = session.outcome.stations.first_where(it => it.hours_above() > 0) else return clear()
  select_flow(at.place.id, crest(at.flow))
}
