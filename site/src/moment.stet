// The hour that the readings, the account and the map are for.
import ./rules/units { Hour, hours }

pub var chosen: Hour = 0
pub var is_playing = false
var hovered: Hour? = none

pub live hour: Hour = if @is_playing { @chosen } else { @hovered else @chosen }

task play {
  run while @is_playing

  while @chosen < hours - 1 {
    await sleep(80ms)
    @chosen = min(@chosen + 1, hours - 1)
  }

  @is_playing = false
}

pub fn play_or_pause() {
  @is_playing = not @is_playing
  if @is_playing and @chosen == hours - 1 { @chosen = 0 }
}

pub fn choose(picked: Hour) {
  @is_playing = false
  @chosen = picked
  @hovered = none
}

// A finger doesn't hover, and would leave the hour stuck where it last touched.
pub fn hover(event: PointerEvent) {
  @hovered = if event.touch { none } else { under(event) }
}

pub fn stop_hovering() { @hovered = none }

// The hour under the pointer, in an element that spans the week.
pub fn under(event: PointerEvent) -> Hour {
  (event.x / event.width * F64(hours)).floor().to_int_clamped(0, hours - 1)
}
