// Helpers for the page tests.
import json
import test_tabs { BrowserTab, css, open_tab }
import ./rules/plan { Plan }
import ./rules/river { PlaceId }

// The label of the field for a place's inflow.
pub const figures = "In m³/s, every 6 hours. The last figure holds."

pub const outflow_limit = "Outflow limit, m³/s"

pub fn open_with(opened: Plan) -> BrowserTab {
  tab = open_tab("/")
  tab.resize(1440, 1000)
  tab.store(:local, "plan", json.encode(opened))
  tab.reload()
  tab
}

pub fn points(tab: BrowserTab, selector: Str) -> Text {
  tab.attribute(css(selector), "points") else panic("that isn't an outline")
}

// Points into a dam's chart, at a time and a height in percent.
pub fn point_in_dam(tab: BrowserTab, dam: PlaceId, time: F64, height: F64) {
  chart = css("#lane-{dam} .gates")
  box = tab.bounding_box(chart)
  tab.point_at(chart, box.width * time / 168.0, box.height * (100.0 - height) / 100.0)
}

pub fn described(tab: BrowserTab, release: Int) -> Text {
  tab.attribute(css("#release-{release}"), "aria-label") else panic("a block has a label")
}

pub fn enter(tab: BrowserTab, field: Str, text: Str) {
  tab.type(field, text)
  tab.press("tab")
}

// All that the page is saying has gone wrong, in an alert or a toast.
pub fn complaints(tab: BrowserTab) -> List<Text> {
  tab.texts(css("[role=alert], [data-kind=error]")).map(it => "{it.strip_suffix(" ×") else it}")
}
