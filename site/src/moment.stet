// The hour that the readings, the account and the map are for.
import ./rules/units { Hour, hours }

pub var chosen: Hour = 0
var hovered: Hour? = none

pub live hour: Hour = @hovered else @chosen

pub fn choose(picked: Hour) {
  @chosen = picked
  @hovered = none
}

// A finger doesn't hover, and would leave the hour stuck where it last touched.
pub fn hover(event: PointerEvent) {
  @hovered = if event.touch { none } else { under(event) }
}

pub fn stop_hovering() { @hovered = none }

// The hour under the pointer, in an element that spans the week.
pub fn under(event: PointerEvent) -> Hour {
  (event.x / event.width * F64(hours)).floor().to_int_clamped(0, hours - 1)
}
