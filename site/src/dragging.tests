import json
import test_tabs { BrowserTab, css }
import ./examples { two_dams }
import ./pages { Hand, described, open_with, point_in_dam, points, warnings }
import ./rules/fixtures { ford, fork, monday, north }
import ./rules/river { Dam }

with test_tabs

const untouched = "Release A, 100 m³/s, Mon 10:00–14:00"

// North's chart goes up to 150 m³/s, so release A is two thirds of its height.
fn hold_and_move(tab: BrowserTab, from: (F64, F64), to: (F64, F64)) {
  point_in_dam(tab, north, from.0, from.1)
  tab.pointer_down()
  point_in_dam(tab, north, (from.0 + to.0) / 2.0, to.1)
  point_in_dam(tab, north, to.0, to.1)
}

test "the town redraws while a block slides, and the whole slide is one step to undo" {
  tab = open_with(fork())
  hold_and_move(tab, (12.0, 30.0), (42.0, 30.0))
  expect points(tab, "#lane-{ford} .band.tint-1").starts_with("58.0,")
  tab.pointer_up()
  expect described(tab, 0) == "Release A, 100 m³/s, Tue 16:00–20:00"
  tab.click("Undo")
  expect described(tab, 0) == untouched and tab.is_disabled("Undo")
  tab.click("Redo")
  tab.reload()
  expect described(tab, 0) == "Release A, 100 m³/s, Tue 16:00–20:00"
}

test "each edge of a block stretches it, and leaves it ready for the keys" {
  tab = open_with(fork())
  for (from, to) in [
    ((14.3, 30.0), (20.3, 30.0)), ((9.7, 30.0), (5.7, 30.0)), ((12.0, 67.0), (12.0, 40.0)),
  ] {
    hold_and_move(tab, from, to)
    tab.pointer_up()
  }

  expect described(tab, 0) == "Release A, 60 m³/s, Mon 06:00–20:00"
  for key in ["right", "right", "shift+left", "up"] { tab.press(key) }
  expect described(tab, 0) == "Release A, 65 m³/s, Mon 08:00–21:00"
  tab.press("delete")
  expect tab.count(css(".block")) == 1
}

test "a drag on an empty part draws a release, and a click doesn't" {
  tab = open_with(fork())
  hold_and_move(tab, (48.0, 80.0), (48.0, 80.0))
  tab.pointer_up()
  expect tab.count(css(".block")) == 2 and tab.is_disabled("Undo")
  hold_and_move(tab, (48.0, 80.0), (60.0, 10.0))
  tab.pointer_up()
  expect described(tab, 2) == "Release C, 120 m³/s, Wed 00:00–12:00"
}

test "Escape puts a dragged block back" {
  tab = open_with(fork())
  hold_and_move(tab, (12.0, 30.0), (42.0, 30.0))
  tab.press("escape")
  point_in_dam(tab, north, 60.0, 30.0)
  tab.pointer_up()
  expect described(tab, 0) == untouched and tab.is_disabled("Undo")
}

test "an interrupted touch puts a block back" {
  tab = open_with(fork())
  tab.finger_down(css("#lane-{north} .gates svg"), 12.0, 70.0)
  tab.finger_move(css("#lane-{north} .gates svg"), 42.0, 70.0)
  expect described(tab, 0) == "Release A, 100 m³/s, Tue 16:00–20:00"
  tab.cancel_touch()
  expect described(tab, 0) == untouched
}

test "another tab's change ends a drag, and can't be undone from here" {
  tab = open_with(fork())
  tab.press_in(css("#release-1"), "right")
  hold_and_move(tab, (12.0, 30.0), (42.0, 30.0))
  tab.store(:local, "plan", json.encode(fork().without_release(0)))
  tab.pointer_up()
  expect tab.count(css(".block")) == 1 and tab.is_disabled("Undo")
}

test "a new block stands on the steady outflow, and reaches the pointer" {
  var flowing = fork()
  flowing.river.places[0].kind = :dam(Dam { capacity: 90.00, percent_full: 50, steady: 20 })
  tab = open_with(flowing)
  hold_and_move(tab, (48.0, 20.0), (60.0, 80.0))
  tab.pointer_up()
  expect described(tab, 2) == "Release C, 100 m³/s, Wed 00:00–12:00"
}

fn pull_top_of_b(tab: BrowserTab, hand: Hand, right: F64, up: F64) {
  block = tab.bounding_box(css("#release-1"))
  (x, y) = (block.x + block.width / 2.0, block.y - 2.0)
  hand.press(tab, x, y)
  hand.move_to(tab, x + right, y - up)
  hand.lift(tab)
}

test "pulling a block's top edge up raises its flow, even if its foot is out of sight" {
  set_time_limit(120s)
  (hand, window) = each(
    (Hand.mouse, (1024, 768)),
    (Hand.mouse, (1366, 470)),
    (Hand.mouse, (1400, 900)),
    (Hand.finger, (1024, 768)),
  )
  tab = open_with(two_dams(monday), hand: hand, window: window)
  pull_top_of_b(tab, hand, 0.0, 10.0)
  expect described(tab, 1) == "Release B, 195 m³/s, Tue 18:00 – Wed 08:00"
  expect warnings(tab) == ["Wed 02:00–14:00 (12 h)"]
  tab.click("Undo")
  expect described(tab, 1) == "Release B, 170 m³/s, Tue 18:00 – Wed 08:00"
  expect tab.is_disabled("Undo")
}

test "a click on a block's top edge that slips a pixel only selects it" {
  set_time_limit(120s)
  tab = open_with(two_dams(monday), window: each((1024, 768), (1366, 470), (1400, 900), (390, 800)))
  pull_top_of_b(tab, :mouse, 1.0, 0.0)
  expect described(tab, 1) == "Release B, 170 m³/s, Tue 18:00 – Wed 08:00"
  expect tab.texts(css(".inspector h2")) == ["Release B from Heron Dam"] and tab.is_disabled("Undo")
}

// The edge or the middle of the first example's B, or an empty part of its chart, in hours and
// m³/s. The chart goes up to 250 m³/s, and B stands on 9.
table spot_of(grip: Grip) -> (F64, F64) {
  :body   => (49.0, 130.0)
  :start  => (41.5, 130.0)
  :end    => (56.5, 130.0)
  :top    => (49.0, 184.0)
  :corner => (20.0, 109.0)
}

// What the pointer leaves, once it has gone 3 hours to the right and 30 m³/s down.
table outcome_of(grip: Grip) -> Str {
  :body   => "Release B, 170 m³/s, Tue 21:00 – Wed 11:00"
  :start  => "Release B, 170 m³/s, Tue 21:00 – Wed 08:00"
  :end    => "Release B, 170 m³/s, Tue 18:00 – Wed 11:00"
  :top    => "Release B, 140 m³/s, Tue 18:00 – Wed 08:00"
  :corner => "Release C, 100 m³/s, Mon 20:00–23:00"
}

fn expect_each_grip_to_follow(tab: BrowserTab, hand: Hand, while_held: fn()) {
  for grip in Grip.all {
    chart = tab.bounding_box(css("#lane-2 .gates"))
    (time, flow) = spot_of(grip)
    x = chart.x + chart.width * time / 168.0
    y = chart.y + chart.height * (1.0 - flow / 250.0)
    hand.press(tab, x, y)
    expect tab.bounding_box(css("#lane-2 .gates")) == chart
    while_held()
    hand.move_to(tab, x + chart.width * 3.0 / 168.0, y + chart.height * 30.0 / 250.0)
    hand.lift(tab)
    expect described(tab, if grip == :corner { 2 } else { 1 }) == outcome_of(grip)

    for key in ["ctrl+z", "escape"] { tab.press(key) }
    tab.scroll_by(css(".corner"), 0.0, -2000.0)
  }
}

test "in any window, a press leaves the chart where it is, and each grip follows the pointer" {
  set_time_limit(180s)
  hand = each(Hand.mouse, Hand.finger)
  tab = open_with(two_dams(monday), hand: hand, window: each((1024, 768), (1366, 470), (390, 800)))
  expect_each_grip_to_follow(tab, hand, () => {})
}

test "a page that scrolls under a held block doesn't change it" {
  set_time_limit(120s)
  tab = open_with(two_dams(monday), window: (1400, 700))
  expect_each_grip_to_follow(tab, :mouse, () => tab.scroll_by(css("#lane-2 .gates"), 0.0, 40.0))
}

test "a block that its panel covers is scrolled into view once it's let go" {
  hand = each(Hand.mouse, Hand.finger)
  tab = open_with(two_dams(monday), hand: hand, window: (390, 800))
  pull_top_of_b(tab, hand, 0.0, each(0.0, 10.0))
  expect not tab.bounding_box(css("#release-1")).overlaps(tab.bounding_box(css(".inspector")))
}
