// Helpers for the page tests.
import json
import test_tabs { BrowserTab, css, open_blank_tab, open_tab }
import ./rules/plan { Plan }
import ./rules/river { PlaceId }

// The label of the field for a place's inflow.
pub const figures = "In m³/s, every 6 hours. The last figure holds."

pub const outflow_limit = "Outflow limit, m³/s"

pub fn open_with(opened: Plan) -> BrowserTab {
  tab = open_tab("/")
  tab.resize(1440, 1000)
  tab.store(:local, "plan", json.encode(opened))
  tab.reload()
  tab
}

pub type Hand = mouse | finger

// A finger gets a touch screen.
pub fn Hand.open(self, opened: Plan, window: (Int, Int)) -> BrowserTab {
  tab = open_blank_tab()
  if self == :finger { tab.add_touch_screen() }
  tab.resize(window.0, window.1)
  tab.store(:local, "plan", json.encode(opened))
  tab.visit("/")
  tab
}

// Here `x` and `y` are a point on the screen, which stays where it is if the page moves.
pub fn Hand.press(self, tab: BrowserTab, x: F64, y: F64) {
  page = tab.bounding_box(css("html"))
  if self == :finger { return tab.finger_down(css("html"), x - page.x, y - page.y) }
  tab.point_at(css("html"), x - page.x, y - page.y)
  tab.pointer_down()
}

pub fn Hand.move_to(self, tab: BrowserTab, x: F64, y: F64) {
  page = tab.bounding_box(css("html"))
  match self {
    :mouse => tab.point_at(css("html"), x - page.x, y - page.y)
    :finger => tab.finger_move(css("html"), x - page.x, y - page.y)
  }
}

pub fn Hand.lift(self, tab: BrowserTab) {
  if self == :finger { tab.finger_up() } else { tab.pointer_up() }
}

pub fn points(tab: BrowserTab, selector: Str) -> Text {
  tab.attribute(css(selector), "points") else panic("that isn't an outline")
}

// Points into a dam's chart, at a time and a height in percent.
pub fn point_in_dam(tab: BrowserTab, dam: PlaceId, time: F64, height: F64) {
  chart = css("#lane-{dam} .gates")
  box = tab.bounding_box(chart)
  tab.point_at(chart, box.width * time / 168.0, box.height * (100.0 - height) / 100.0)
}

pub fn described(tab: BrowserTab, release: Int) -> Text {
  tab.attribute(css("#release-{release}"), "aria-label") else panic("a block has a label")
}

pub fn enter(tab: BrowserTab, field: Str, text: Str) {
  tab.type(field, text)
  tab.press("tab")
}

// All that the page is saying has gone wrong, in an alert or a toast.
pub fn complaints(tab: BrowserTab) -> List<Text> {
  tab.texts(css("[role=alert], [data-kind=error]")).map(it => "{it.strip_suffix(" ×") else it}")
}

// Every town's spells above its threshold, such as "Tue 07:00–09:00 (2 h)".
pub fn warnings(tab: BrowserTab) -> List<Text> { tab.texts(css(".flood-hours")) }

// What's said about the dams, under the warnings.
pub fn notices(tab: BrowserTab) -> List<Text> { tab.texts(css(".notices p")) }
