import test_tabs { BrowserTab, css, wait }
import ../pages { open_with, points }
import ../rules/fixtures { ford, fork, north, over_midnight, south }
import ../rules/river { PlaceId }

with test_tabs

// The stretches that have some of a release in them.
fn carrying(tab: BrowserTab, tint: Int) -> List<PlaceId> {
  [north, south, ford].filter(id => tab.count(css("#stretch-{id} .tint-{tint}")) > 0)
}

test "the map follows each release down to the town and past it" {
  tab = open_with(fork())
  tab.type("Hour", "20")
  expect carrying(tab, 1) == [north] and carrying(tab, 2).is_empty()
  expect tab.count(css(".lake[height='7.8']")) == 1 and tab.count(css(".landmark.flooded")) == 0
  tab.type("Hour", "32")
  expect tab.texts(css(".landmark.flooded")) == ["Ford"]
  expect tab.texts(css(".reading.above")) == ["190.0 m³/s"]
  tab.type("Hour", "37")
  expect carrying(tab, 1) == [ford] and carrying(tab, 2) == [ford]
}

test "playing stops at the end of the week, and then starts over" {
  tab = open_with(fork())
  tab.type("Hour", "163")
  tab.click("Play the week")
  wait(1s)
  expect tab.texts(css(".player b")) == ["Sun 23:00"]
  tab.click("Play the week")
  wait(250ms)
  tab.click("Pause")
  wait(1s)
  expect tab.texts(css(".player b")) == ["Mon 03:00"]
}

// North is at x = 106.7. Ford's 190 m³/s would be 26 wide, so 100 m³/s reaches 9.4 to each side.
test "a release swells the top of its stretch first" {
  tab = open_with(fork())
  tab.type("Hour", "12")
  expect points(tab, "#stretch-{north} .tint-1").starts_with("97.2,30.0")
  tab.type("Hour", "31")
  expect points(tab, "#stretch-{north} .tint-1").starts_with("106.7,30.0")
}

test "carried water is drawn where it was before the week was moved on" {
  tab = open_with(over_midnight())
  tab.type("Hour", "28")
  then = points(tab, "#stretch-{north} .tint-1")
  tab.click("Next day")
  expect tab.texts(css(".player b")) == ["Tue 04:00"]
  expect points(tab, "#stretch-{north} .tint-1") == then
}

// A landmark's position, to the nearest pixel. The three stretches are drawn before the places.
fn landmark(tab: BrowserTab, index: Int) -> List<F64> {
  moved = tab.attribute(css(".landmark:nth-of-type({4 + index})"), "transform") else ""
  figures = moved.replace("translate(", "").replace(")", "").words().list()
  figures.map(it => (it.to_float() else panic("not a figure")).round())
}

test "each place is drawn in its own row, under the branches that feed it" {
  tab = open_with(fork())
  expect tab.texts(css(".landmark")) == ["North", "South", "Ford", "Mouth"]
  expect [0, 1, 2, 3].map(index => landmark(tab, index))
    == [[107.0, 30.0], [213.0, 90.0], [160.0, 150.0], [160.0, 210.0]]
}
