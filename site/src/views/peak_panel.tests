import test_tabs { css, open_tab }
import ../pages { open_with, warnings }
import ../rules/fixtures { ford, fork, mouth, through_an_empty_dam }
import ../rules/plan { Plan }
import ../rules/river { Dam }
import ../rules/units { hours }

with test_tabs

test "a peak shows how much came from each release, and when it left" {
  tab = open_with(fork())
  tab.click("Peak of 190.0 m³/s at Mouth, Tue 17:00")
  expect tab.texts(css(".inspector h2")) == ["Mouth, Tue 17:00–18:00"]
  expect tab.texts(css(".share > span")).join(" | ")
    == "Release A | 100.0 | 53% | Release B | 80.0 | 42% | Inflow at Ford | 10.0 | 5%"
  expect tab.texts(css(".departures p")) == [
    "Left North Mon 10:00–13:00", "Heaviest at Mon 11:00, 30 h earlier",
    "Left South Tue 00:00–03:00", "Heaviest at Tue 01:00, 16 h earlier",
  ]
  heights =
    [1, 2, 3].map(n => tab.attribute(css(".traced.tint-1 rect:nth-of-type({n})"), "height") else "")
  expect heights == ["50", "100", "50"]
}

test "each share is named after the place that it came from" {
  var wet = fork()
  wet.river.places[0].kind = :dam(Dam { capacity: 10.00, percent_full: 50, steady: 7 })
  wet.river.places[1].kind = :dam(Dam { capacity: 10.00, percent_full: 100, steady: 3 })
  wet.river.places[1].inflow = [23]
  wet.river.places[3].inflow = [1]
  tab = open_with(wet)
  tab.point_at(css("#lane-{mouth} .flows svg"), 20.5, 50.0)
  tab.pointer_down()
  expect tab.texts(css(".share > span:first-child")) == [
    "Spill",
    "Inflow at Ford",
    "Steady flow from North",
    "Steady flow from South",
    "Inflow at Mouth",
  ]
  expect tab.texts(css(".share > span:nth-child(2)")) == ["20.0", "10.0", "7.0", "3.0", "1.0"]
  expect tab.is_visible("Left South Mon 03:00–06:00")
}

test "a release that goes straight through an empty dam keeps its name" {
  tab = open_with(through_an_empty_dam(300))
  expect warnings(tab) == ["Mon 16:00–20:00 (4 h)"]
  tab.type("Hour", "17")
  expect tab.texts(css(".inspector h2")) == ["Ford, Mon 17:00–18:00"]
  expect tab.texts(css(".share > span")) == ["Release A", "200.0", "100%"]
  expect tab.is_visible("Left Upper Mon 11:00–12:00")
}

test "a dam's steady outflow takes what it had stored before it takes a release that's arriving" {
  tab = open_with(through_an_empty_dam(160))
  var shown = List<Text>()
  for hour in 16..21 {
    tab.type("Hour", "{hour}")
    expect tab.texts(css(".headline > b")) == ["160.0 m³/s"]
    shown.push(tab.texts(css(".share > span:not(.muted)")).join(" "))
  }

  expect shown == [
    "Release A 160.0",
    "Release A 120.0 Steady flow from Lower 40.0",
    "Release A 80.0 Steady flow from Lower 80.0",
    "Release A 40.0 Steady flow from Lower 120.0",
    "Steady flow from Lower 160.0",
  ]
}

test "a ribbon runs from the hours that the water left to its band in the peak" {
  tab = open_with(fork())

  // Release A's band is centered on 60 of Ford's 250 m³/s, which is 88 pixels into the third lane.
  expect tab.attribute(css(".ribbons .tint-1 path"), "d")
    == "M10,110 C10,249 31.5,249 31.5,388 C31.5,249 13,249 13,110Z"
  tab.click("Close")
  expect tab.count(css(".ribbons")) == 0
  tab.click("Tue 07:00–09:00 (2 h)")
  expect tab.texts(css(".headline > *")) == ["190.0 m³/s", "40.0 above the threshold"]
}

test "any hour can be traced, by pressing or dragging on a town's chart" {
  tab = open_with(fork())
  tab.point_at(css("#lane-{ford} .flows svg"), 100.5, 50.0)
  tab.pointer_down()
  expect tab.is_visible("No release or spill is passing in this hour.")
  tab.point_at(css("#lane-{ford} .flows svg"), 34.5, 50.0)
  tab.pointer_up()
  tab.point_at(css("#lane-{ford} .flows svg"), 70.5, 50.0)
  expect tab.texts(css(".headline > *")) == ["55.0 m³/s", "95.0 below the threshold"]
  expect tab.is_visible("Left North Mon 13:00–14:00")
}

test "the example opens on its flood" {
  expect open_tab("/").texts(css(".inspector h2"))[0].starts_with("Kingsbridge")
}

test "the keys can trace the hour after a peak" {
  tab = open_tab("/")
  tab.press_in("Peak of 212.0 m³/s at Millbrook, Tue 13:00", "enter")
  tab.press("right")
  expect tab.texts(css(".inspector h2")) == ["Millbrook, Tue 14:00–15:00"]
}

test "Tab and the arrow keys alone reach every town and gauge, and each end of the week" {
  set_time_limit(120s)
  (name, key, title) =
    each(("Ford", "left", "Ford, Mon 00:00–01:00"), ("Mouth", "right", "Mouth, Sun 23:00–24:00"))

  // With no releases, the charts are flat and have no peak to start from.
  tab = open_with(Plan { ..fork(), releases: [] })
  tab.focus("Edit {name}")
  tab.press("tab")
  for _ in 0..if key == "left" { 2 } else { hours + 1 } { tab.press(key) }
  expect tab.texts(css(".inspector h2")) == [title]
}
