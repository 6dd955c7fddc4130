// Helpers for the page tests.
import json
import test_tabs { BrowserTab, css, open_blank_tab, open_tab }
import ./rules/plan { Plan }
import ./rules/river { PlaceId }

// The label of the field for a place's inflow.
pub const figures = "In m³/s, every 6 hours. The last figure holds."

pub const outflow_limit = "Outflow limit, m³/s"

pub const river_is_fixed = "The river can't be changed while the week carries water from earlier days. Press “Start afresh” first."

pub type Hand = mouse | finger

// Opens the page in a browser that has kept a plan. A finger gets a touch screen.
pub fn open_with(kept: Plan, hand: Hand = :mouse, window: (Int, Int) = (1440, 1000)) -> BrowserTab {
  tab = open_blank_tab()
  if hand == :finger { tab.add_touch_screen() }
  tab.resize(window.0, window.1)
  tab.store(:local, "plan", json.encode(kept))
  tab.visit("/")
  tab
}

pub fn moved_on(from: Plan, days: Int) -> BrowserTab {
  tab = open_with(from)
  for _ in 0..days { tab.click("Next day") }
  tab
}

// A tab that shares no storage with the others.
pub fn another_browser() -> BrowserTab {
  tab = open_tab("/", browser: "laptop")
  tab.resize(1440, 1000)
  tab
}

// Saves the plan, and gives the file's text.
pub fn download_plan(tab: BrowserTab) -> Text { download(tab, "The plan, to open later") }

pub fn download_figures(tab: BrowserTab) -> Text { download(tab, "Every hour's figures, as CSV") }

fn download(tab: BrowserTab, choice: Str) -> Text {
  for label in ["Save", choice] { tab.click(label) }
  (tab.downloads().last() else panic("nothing was saved")).text()
}

pub fn upload(tab: BrowserTab, text: Str) {
  tab.add_file("plan.json", "application/json", text.bytes)
  tab.type(css("input[type=file]"), "plan.json")
}

// Here `x` and `y` are a point on the screen, which stays where it is if the page moves.
pub fn Hand.press(self, tab: BrowserTab, x: F64, y: F64) {
  page = tab.bounding_box(css("html"))
  if self == :finger { return tab.finger_down(css("html"), x - page.x, y - page.y) }
  tab.point_at(css("html"), x - page.x, y - page.y)
  tab.pointer_down()
}

pub fn Hand.move_to(self, tab: BrowserTab, x: F64, y: F64) {
  page = tab.bounding_box(css("html"))
  match self {
    :mouse => tab.point_at(css("html"), x - page.x, y - page.y)
    :finger => tab.finger_move(css("html"), x - page.x, y - page.y)
  }
}

pub fn Hand.lift(self, tab: BrowserTab) {
  if self == :finger { tab.finger_up() } else { tab.pointer_up() }
}

pub fn points(tab: BrowserTab, selector: Str) -> Text {
  tab.attribute(css(selector), "points") else panic("that isn't an outline")
}

// Points into a dam's chart, at a time and a height in percent.
pub fn point_in_dam(tab: BrowserTab, dam: PlaceId, time: F64, height: F64) {
  chart = css("#lane-{dam} .gates")
  box = tab.bounding_box(chart)
  tab.point_at(chart, box.width * time / 168.0, box.height * (100.0 - height) / 100.0)
}

pub fn described(tab: BrowserTab, release: Int) -> Text {
  tab.attribute(css("#release-{release}"), "aria-label") else panic("a block has a label")
}

pub fn enter(tab: BrowserTab, field: Str, text: Str) {
  tab.type(field, text)
  tab.press("tab")
}

// All that the page is saying has gone wrong, in an alert or a toast.
pub fn complaints(tab: BrowserTab) -> List<Text> {
  tab.texts(css("[role=alert], [data-kind=error]")).map(it => "{it.strip_suffix(" ×") else it}")
}

// Every town's spells above its threshold, such as "Tue 07:00–09:00 (2 h)".
pub fn warnings(tab: BrowserTab) -> List<Text> { tab.texts(css(".flood-hours")) }

// What's said about the dams, under the warnings.
pub fn notices(tab: BrowserTab) -> List<Text> { tab.texts(css(".notices p")) }
