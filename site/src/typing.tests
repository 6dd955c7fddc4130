import json
import test_tabs { BrowserTab, css }
import ./pages { complaints, figures, open_with, warnings }
import ./rules/fixtures { ford, fork, north, south }

with test_tabs

test "a threshold that's being typed is kept when a finger taps the town's chart" {
  tab = open_with(fork())
  tab.tap("Edit Ford")
  tab.type("Flood threshold, m³/s", "120")
  tab.tap(css("#lane-{ford} .flows"))
  expect warnings(tab) == ["Tue 06:00–10:00 (4 h)"]
}

// A finger goes down in a chart at the hour `from`, and is lifted at the hour `to`.
data Gesture { chart: Text, from: F64, to: F64 }

fn Gesture.make(self, tab: BrowserTab) {
  tab.finger_down(css("{@chart} svg"), @from, 70.0)
  if @to != @from { tab.finger_move(css("{@chart} svg"), @to, 70.0) }
  tab.finger_up()
}

test "a touch on any chart does just what it would if the entry had been ended with Enter" {
  set_time_limit(180s)
  (opener, field, typed) =
    each(("#release-0", "Flow, m³/s", "90"), ("#lane-{ford} .place-name", figures, "20 30"))
  gesture = each(
    Gesture { chart: "#lane-{ford} .flows", from: 100.0, to: 100.0 },
    Gesture { chart: "#lane-{south} .gates", from: 26.0, to: 26.0 },
    Gesture { chart: "#lane-{north} .gates", from: 12.0, to: 42.0 },
    Gesture { chart: "#lane-{north} .gates", from: 60.0, to: 80.0 },
    Gesture { chart: ".sketch", from: 60.0, to: 80.0 },
  )

  // Only a place's panel has a sketch.
  if gesture.chart == ".sketch" and opener == "#release-0" { return }
  var saved = List<Text?>()
  for presses_enter in [true, false] {
    tab = open_with(fork())
    tab.tap(css(opener))
    tab.type(field, typed)
    if presses_enter { tab.press("enter") }
    gesture.make(tab)
    saved.push(tab.stored(:local, "plan"))
    tab.close()
  }

  expect saved[0] != json.encode(fork()) and saved[1] == saved[0]
}

test "an inflow that's refused is reported, even if the click that ends it opens another place" {
  tab = open_with(fork())
  tab.click("Edit Ford")
  tab.type(figures, "10 1,200 10")
  tab.click("Edit Mouth")
  expect complaints(tab).any(it => it.contains("“1,200” is unclear."))
}

test "whatever click ends a bad entry, the click works and the entry is reported" {
  set_time_limit(180s)
  (field, typed) = each(
    (figures, "10 lots"),
    ("Flood threshold, m³/s", "lots"),
    ("Name", "Ford and the Villages of the Lower Valley"),
  )
  (target, result) = each(
    ("Edit Mouth", css(".inspector h2", text: "Mouth")),
    (css("#release-1"), css(".inspector h2", text: "Release B from South")),
    ("Close", "Plan the week's releases"),
    ("Add below", "A town"),
  )
  tab = open_with(fork())
  tab.click("Edit Ford")
  tab.type(field, typed)
  tab.click(target)
  expect tab.is_visible(result) and tab.is_disabled("Undo")
  expect complaints(tab).size == 1
}
