import test_tabs { css }
import ../pages { described, open_with, point_in_dam }
import ../rules/fixtures { fork, mouth, north, south }

with test_tabs

test "a release's figures can be typed" {
  tab = open_with(fork())
  tab.click(css("#release-0"))
  tab.type("Starts", "Wed 05:00")
  tab.type("Hours", "10")
  tab.type("Flow, m³/s", "150")
  tab.press("enter")
  expect described(tab, 0) == "Release A, 150 m³/s, Wed 05:00–15:00"
  expect tab.texts(css(".release-total"))
    == ["It asks for 5,400,000 m³ by Wed 15:00. The reservoir runs dry, 400,000 m³ short."]
}

test "a flow that makes no sense changes nothing" {
  tab = open_with(fork())
  tab.click(css("#release-0"))
  for typed in ["-5", "0", "lots", "", "10000"] {
    tab.type("Flow, m³/s", typed)
    tab.press("enter")
    expect tab.is_disabled("Undo")
  }
}

test "a figure that's being typed goes to its own release when a block is dragged" {
  (dam, time) = each((north, 12.0), (south, 26.0))
  tab = open_with(fork())
  tab.click(css("#release-0"))
  tab.type("Flow, m³/s", "90")
  point_in_dam(tab, dam, time, 20.0)
  tab.pointer_down()
  point_in_dam(tab, dam, time + 24.0, 20.0)
  tab.pointer_up()
  expect described(tab, 0).starts_with("Release A, 90 m³/s")
  expect described(tab, 1).starts_with("Release B, 80 m³/s")
}

test "a button adds a release, until the letters run out" {
  var busy = fork()
  for id in 2..25 {
    busy = busy.with_release(Release { id, dam: north, start: 100 + id, length: 1, flow: 1 })
  }

  tab = open_with(busy)
  tab.click("Add a release at South")
  expect described(tab, 25) == "Release Z, 75 m³/s, Tue 07:00–19:00"
  tab.click("Add a release at South")
  expect tab.is_visible("A plan can have up to 26 releases.")
  tab.click("Delete")
  expect tab.count(css(".block")) == 25
}

test "a new release is half the threshold of the first town below its own dam" {
  var apart = fork()
  apart.river.places[1].flows_to = mouth
  apart.river.places[3].kind = :town(60)
  tab = open_with(apart)
  for dam in ["North", "South"] { tab.click("Add a release at {dam}") }
  expect described(tab, 2).starts_with("Release C, 75 m³/s")
  expect described(tab, 3).starts_with("Release D, 30 m³/s")
}
