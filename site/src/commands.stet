// The keyboard's shortcuts.
import widgets/shortcuts { Command }
import ./dragging
import ./drawing/blocks { likely_flow }
import ./moment
import ./rules/plan { Release }
import ./rules/reshaping { slid, with_end, with_flow }
import ./rules/river { PlaceId }
import ./selecting
import ./session
import ./sketching

pub type Action = undo | redo | delete | escape
pub type Nudge = slide(Int) | stretch(Int) | raise(Int)

pub const anywhere: List<Command<Action>> = [
  Command { id: :delete, label: "Delete the selected release", keys: "delete" },
  Command { id: :escape, label: "Cancel a drag, or select nothing", keys: "escape" },
  Command { id: :undo, label: "Undo", keys: "mod+z" },
  Command { id: :redo, label: "Redo", keys: "mod+shift+z" },
]

pub const on_a_block: List<Command<Nudge>> = [
  Command { id: :slide(-1), label: "Start an hour earlier", keys: "left" },
  Command { id: :slide(1), label: "Start an hour later", keys: "right" },
  Command { id: :stretch(-1), label: "Run an hour shorter", keys: "shift+left" },
  Command { id: :stretch(1), label: "Run an hour longer", keys: "shift+right" },
  Command { id: :raise(5), label: "Release 5 m³/s more", keys: "up" },
  Command { id: :raise(-5), label: "Release 5 m³/s less", keys: "down" },
]

// Each id is a number of hours.
pub const on_a_chart: List<Command<Int>> = [
  Command { id: -1, label: "In a town's chart, trace an hour earlier", keys: "left" },
  Command { id: 1, label: "In a town's chart, trace an hour later", keys: "right" },
]

pub fn run(action: Action) {
  match action {
    :undo => session.go_back()
    :redo => session.go_forward()
    :delete => if selecting.release is some(release) {
      session.change(session.shown.without_release(release.id))
    }
    :escape => if dragging.hold is not none {
      dragging.cancel()
    } else if sketching.stroke is not none {
      sketching.cancel()
    } else {
      selecting.clear()
    }
  }
}

pub fn nudge(release: Release, how: Nudge) {
  put(match how {
    :slide(by_hours) => slid(release, by_hours)
    :stretch(by_hours) => with_end(release, release.end() + by_hours)
    :raise(by_flow) => with_flow(release, release.flow + by_flow)
  })
}

pub fn put(release: Release) { session.change(session.shown.with_release(release)) }

// Adds twelve hours of a modest flow, from the hour that's chosen.
pub fn add_release(dam: PlaceId) {
  id = dragging.next_id() else return
  flow = likely_flow(session.shown.river, dam)
  put(slid(Release { id, dam, start: 0, length: 12, flow }, moment.chosen))
  selecting.select_release(id)
}
