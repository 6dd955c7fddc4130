import json
import test_tabs { BrowserTab, css }
import ./examples { two_dams }
import ./pages { Hand, complaints, enter, figures, open_with, warnings }
import ./rules/fixtures { ford, fork, monday, north, south }
import ./rules/plan { Plan, Release }
import ./rules/rerouting { with_new_place }

with test_tabs

test "a threshold that's being typed is kept when a finger taps the town's chart" {
  tab = open_with(fork())
  tab.tap("Edit Ford")
  tab.type("Flood threshold, m³/s", "120")
  tab.tap(css("#lane-{ford} .flows"))
  expect warnings(tab) == ["Tue 06:00–10:00 (4 h)"]
}

// A finger goes down in a chart at the hour `from`, and is lifted at the hour `to`.
data Gesture { chart: Text, from: F64, to: F64 }

fn Gesture.make(self, tab: BrowserTab) {
  tab.finger_down(css("{@chart} svg"), @from, 70.0)
  if @to != @from { tab.finger_move(css("{@chart} svg"), @to, 70.0) }
  tab.finger_up()
}

test "a touch on any chart does just what it would if the entry had been ended with Enter" {
  set_time_limit(180s)
  (opener, field, typed) =
    each(("#release-0", "Flow, m³/s", "90"), ("#lane-{ford} .place-name", figures, "20 30"))
  gesture = each(
    Gesture { chart: "#lane-{ford} .flows", from: 100.0, to: 100.0 },
    Gesture { chart: "#lane-{south} .gates", from: 26.0, to: 26.0 },
    Gesture { chart: "#lane-{north} .gates", from: 12.0, to: 42.0 },
    Gesture { chart: "#lane-{north} .gates", from: 60.0, to: 80.0 },
    Gesture { chart: ".sketch", from: 60.0, to: 80.0 },
  )

  // Only a place's panel has a sketch.
  if gesture.chart == ".sketch" and opener == "#release-0" { return }
  var saved = List<Text?>()
  for presses_enter in [true, false] {
    tab = open_with(fork())
    tab.tap(css(opener))
    tab.type(field, typed)
    if presses_enter { tab.press("enter") }
    gesture.make(tab)
    saved.push(tab.stored(:local, "plan"))
    tab.close()
  }

  expect saved[0] != json.encode(fork()) and saved[1] == saved[0]
}

test "an inflow that's refused is reported, even if the click that ends it opens another place" {
  tab = open_with(fork())
  tab.click("Edit Ford")
  tab.type(figures, "10 1,200 10")
  tab.click("Edit Mouth")
  expect complaints(tab).any(it => it.contains("“1,200” is unclear."))
}

test "whatever click ends a bad entry, the click works and the entry is reported" {
  set_time_limit(180s)
  (field, typed) = each(
    (figures, "10 lots"),
    ("Flood threshold, m³/s", "lots"),
    ("Name", "Ford and the Villages of the Lower Valley"),
  )
  (target, result) = each(
    ("Edit Mouth", css(".inspector h2", text: "Mouth")),
    (css("#release-1"), css(".inspector h2", text: "Release B from South")),
    ("Close", "Plan the week's releases"),
    ("Add below", "A town"),
  )
  tab = open_with(fork())
  tab.click("Edit Ford")
  tab.type(field, typed)
  tab.click(target)
  expect tab.is_visible(result) and tab.is_disabled("Undo")
  expect complaints(tab).size == 1
}

fn tap_at(tab: BrowserTab, x: F64, y: F64) {
  Hand.finger.press(tab, x, y)
  Hand.finger.lift(tab)
}

test "a tap on a block where Delete is about to appear only selects it, and a second deletes it" {
  set_time_limit(120s)
  tab = open_with(two_dams(monday), hand: :finger, window: (1024, 768))
  tab.press_in(css("#release-1"), "delete")
  for label in ["Edit Saltmarsh", "Branch above", "A dam", "Add a release at New dam 6"] {
    tab.click(label)
  }

  tab.type("Starts", "Thu 12:00")
  enter(tab, "Flow, m³/s", "420")
  tab.scroll_by(css(".corner"), 0.0, -2000.0)
  tab.reload()
  tab.tap("Close")

  tap_at(tab, 628.0, 740.0)
  expect tab.texts(css(".inspector h2")) == ["Release B from New dam 6"]
  expect tab.count(css(".block")) == 2
  expect warnings(tab) == ["Thu 22:00 – Fri 05:00 (7 h)"]
  tab.tap("Delete")
  expect tab.count(css(".block")) == 1 and tab.is_visible("No town floods this week")
}

// Release C lasts all week, in a lane that's low enough to be scrolled to any part of the sheet.
fn with_a_low_block() -> Plan {
  (grown, dam) = with_new_place(two_dams(monday), :dam, :above, 4) catch _ { panic("there's room") }
  grown.with_release(Release { id: 2, dam, start: 0, length: 168, flow: 200 })
}

test "a tap on a chart only selects, whichever control of its panel appears under the finger" {
  set_time_limit(180s)
  (target, height) = each((css("#lane-4 .flows"), 450), (css("#release-2"), 700))
  tab = open_with(with_a_low_block(), hand: :finger, window: (1024, height))
  tab.press("escape")
  tab.tap(target)
  for control in tab.bounding_boxes(css(".inspector :is(button, input, select)")) {
    tab.reload()
    tab.press("escape")
    (x, y) = (control.x + control.width / 2.0, control.y + control.height / 2.0)
    box = tab.bounding_box(target)
    tab.scroll_by(css(".corner"), 0.0, box.y + box.height / 2.0 - y)

    tap_at(tab, x, y)
    expect tab.stored(:local, "plan") == json.encode(with_a_low_block())
    expect tab.count(css(".inspector")) == 1 and tab.is_focused(target)
  }
}

test "a tap on a peak's marker selects that peak" {
  tab = open_with(two_dams(monday), hand: :finger, window: (1024, 768))
  tab.tap("Peak of 212.0 m³/s at Millbrook, Tue 13:00")
  expect tab.texts(css(".inspector h2")) == ["Millbrook, Tue 13:00–14:00"]
}
