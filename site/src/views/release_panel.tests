import test_tabs { css, wait }
import ../pages { described, open_with, point_in_dam, points }
import ../rules/fixtures { fork, held_and_then_dry, limited_to, mouth, north, south }

with test_tabs

test "a release's figures can be typed" {
  tab = open_with(fork())
  tab.click(css("#release-0"))
  tab.type("Starts", "Wed 05:00")
  tab.type("Hours", "10")
  tab.type("Flow, m³/s", "150")
  tab.press("enter")
  expect described(tab, 0) == "Release A, 150 m³/s, Wed 05:00–15:00"
  expect tab.texts(css(".release-total"))
    == ["It asks for 5,400,000 m³ by Wed 15:00. The reservoir runs dry, 400,000 m³ short."]
}

test "a block that a limit holds back keeps its size, and nothing is said to run dry" {
  tab = open_with(limited_to(150))
  tab.focus(css("#release-0"))
  wait(1s)
  expect described(tab, 0) == "Release A, 200 m³/s, Mon 10:00–15:00"
  expect points(tab, "#release-0 .asked") == "10.0,16.0 15.0,16.0 15.0,96.0 10.0,96.0"
  expect points(tab, "#release-0 .given") == "10.0,40.0 15.0,40.0 15.0,96.0 10.0,96.0"
  expect tab.texts(css(".release-total"))
    == ["It asks for 3,600,000 m³ by Mon 15:00. The dam's limit leaves it 1,080,000 m³ short."]
  expect tab.is_visible("a release is short") and not tab.screen().contains("dry")
}

// A block has room for a figure only if it's wide.
test "a wide block says that it runs dry only if its reservoir does" {
  (percent_full, label) = each((80, "200 m³/s"), (7, "runs dry"))
  var wide = limited_to(150, percent_full: percent_full)
  wide.releases[0].length = 18
  expect open_with(wide).texts(css(".block-label span")) == [label]
}

test "a release that's held back, and then empties its reservoir, runs dry" {
  tab = open_with(held_and_then_dry())
  tab.focus(css("#release-0"))
  expect tab.texts(css(".release-total"))
    == ["It asks for 3,600,000 m³ by Mon 05:00. The reservoir runs dry, 2,200,000 m³ short."]
}

test "a flow that makes no sense changes nothing" {
  tab = open_with(fork())
  tab.click(css("#release-0"))
  for typed in ["-5", "0", "lots", "", "10000"] {
    tab.type("Flow, m³/s", typed)
    tab.press("enter")
    expect tab.is_disabled("Undo")
  }
}

test "a figure that's being typed goes to its own release when a block is dragged" {
  (dam, time) = each((north, 12.0), (south, 26.0))
  tab = open_with(fork())
  tab.click(css("#release-0"))
  tab.type("Flow, m³/s", "90")
  point_in_dam(tab, dam, time, 20.0)
  tab.pointer_down()
  point_in_dam(tab, dam, time + 24.0, 20.0)
  tab.pointer_up()
  expect described(tab, 0).starts_with("Release A, 90 m³/s")
  expect described(tab, 1).starts_with("Release B, 80 m³/s")
}

test "a button adds a release, until the letters run out" {
  var busy = fork()
  for id in 2..25 {
    busy = busy.with_release(Release { id, dam: north, start: 100 + id, length: 1, flow: 1 })
  }

  tab = open_with(busy)
  tab.click("Add a release at South")
  expect described(tab, 25) == "Release Z, 75 m³/s, Tue 07:00–19:00"
  tab.click("Add a release at South")
  expect tab.is_visible("A plan can have up to 26 releases.")
  tab.click("Delete")
  expect tab.count(css(".block")) == 25
}

test "a new release is half the threshold of the first town below its own dam" {
  var apart = fork()
  apart.river.places[1].flows_to = mouth
  apart.river.places[3].kind = :town(60)
  tab = open_with(apart)
  for dam in ["North", "South"] { tab.click("Add a release at {dam}") }
  expect described(tab, 2).starts_with("Release C, 75 m³/s")
  expect described(tab, 3).starts_with("Release D, 30 m³/s")
}
