import json
import test_tabs { BrowserTab, css }
import ./examples { two_dams }
import ./pages { Hand, enter, open_with, warnings }
import ./rules/fixtures { monday }
import ./rules/plan { Plan, Release }
import ./rules/rerouting { with_new_place }

with test_tabs

fn tap_at(tab: BrowserTab, x: F64, y: F64) {
  Hand.finger.press(tab, x, y)
  Hand.finger.lift(tab)
}

test "a tap on a block where Delete is about to appear only selects it, and a second deletes it" {
  set_time_limit(120s)
  tab = open_with(two_dams(monday), hand: :finger, window: (1024, 768))
  tab.press_in(css("#release-1"), "delete")
  for label in ["Edit Saltmarsh", "Branch above", "A dam", "Add a release at New dam 6"] {
    tab.click(label)
  }

  tab.type("Starts", "Thu 12:00")
  enter(tab, "Flow, m³/s", "420")
  tab.scroll_by(css(".corner"), 0.0, -2000.0)
  tab.reload()
  tab.tap("Close")

  tap_at(tab, 628.0, 740.0)
  expect tab.texts(css(".inspector h2")) == ["Release B from New dam 6"]
  expect tab.count(css(".block")) == 2
  expect warnings(tab) == ["Thu 22:00 – Fri 05:00 (7 h)"]
  tab.tap("Delete")
  expect tab.count(css(".block")) == 1 and tab.is_visible("No town floods this week")
}

// Release C lasts all week, in a lane that's low enough to be scrolled to any part of the sheet.
fn with_a_low_block() -> Plan {
  (grown, dam) = with_new_place(two_dams(monday), :dam, :above, 4) catch _ { panic("there's room") }
  grown.with_release(Release { id: 2, dam, start: 0, length: 168, flow: 200 })
}

test "a tap on a chart only selects, whichever control of its panel appears under the finger" {
  set_time_limit(180s)
  (target, height) = each((css("#lane-4 .flows"), 450), (css("#release-2"), 700))
  tab = open_with(with_a_low_block(), hand: :finger, window: (1024, height))
  tab.press("escape")
  tab.tap(target)
  for control in tab.bounding_boxes(css(".inspector :is(button, input, select)")) {
    tab.reload()
    tab.press("escape")
    (x, y) = (control.x + control.width / 2.0, control.y + control.height / 2.0)
    box = tab.bounding_box(target)
    tab.scroll_by(css(".corner"), 0.0, box.y + box.height / 2.0 - y)

    tap_at(tab, x, y)
    expect tab.stored(:local, "plan") == json.encode(with_a_low_block())
    expect tab.count(css(".inspector")) == 1 and tab.is_focused(target)
  }
}

test "a tap on a peak's marker selects that peak" {
  tab = open_with(two_dams(monday), hand: :finger, window: (1024, 768))
  tab.tap("Peak of 212.0 m³/s at Millbrook, Tue 13:00")
  expect tab.texts(css(".inspector h2")) == ["Millbrook, Tue 13:00–14:00"]
}
