// Helpers for the page tests.
import json
import test_tabs { BrowserTab, css, open_tab }
import ./rules/plan { Plan }

pub fn open_with(opened: Plan) -> BrowserTab {
  tab = open_tab("/")
  tab.resize(1440, 1000)
  tab.store(:local, "plan", json.encode(opened))
  tab.reload()
  tab
}

pub fn points(tab: BrowserTab, selector: Str) -> Text {
  tab.attribute(css(selector), "points") else panic("that isn't an outline")
}
