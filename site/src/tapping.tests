import test_tabs { BrowserTab, css }
import ./examples { two_dams }
import ./pages { Hand, enter }
import ./rules/fixtures { monday }

with test_tabs

fn tap_at(tab: BrowserTab, x: F64, y: F64) {
  Hand.finger.press(tab, x, y)
  Hand.finger.lift(tab)
}

test "a tap on a block where Delete is about to appear only selects it, and a second deletes it" {
  set_time_limit(120s)
  tab = Hand.finger.open(two_dams(monday), (1024, 768))
  tab.press_in(css("#release-1"), "delete")
  for label in ["Edit Saltmarsh", "Branch above", "A dam", "Add a release at New dam 6"] {
    tab.click(label)
  }

  tab.type("Starts", "Thu 12:00")
  enter(tab, "Flow, m³/s", "420")
  tab.scroll_by(css(".corner"), 0.0, -2000.0)
  tab.reload()
  tab.tap("Close")

  tap_at(tab, 628.0, 740.0)
  expect tab.texts(css(".inspector h2")) == ["Release B from New dam 6"]
  expect tab.count(css(".block")) == 2
  expect tab.texts(css(".flood-hours")) == ["Thu 22:00 – Fri 05:00 (7 h)"]
  tab.tap("Delete")
  expect tab.count(css(".block")) == 1 and tab.is_visible("No town floods this week")
}
