import test_tabs { css }
import ../pages { notices, open_with, point_in_dam, points }
import ../rules/fixtures { ford, fork, limited_to, north, south, through_an_empty_dam }
import ../rules/plan { Release }
import ../rules/river

with test_tabs

test "a release is a block whose height is its flow, and the level falls under it" {
  tab = open_with(fork())
  expect tab.texts(css(".day b"))[..2] == ["Mon 1 Mar", "Tue 2 Mar"]
  expect tab.texts(css("#lane-{north} .gates .axis")) == ["150 m³/s"]
  expect points(tab, "#release-0 .given") == "10.0,33.3 14.0,33.3 14.0,100.0 10.0,100.0"
  expect points(tab, "#lane-{north} .level polyline")
    == "0.0,50.0 10.0,50.0 11.0,53.6 12.0,57.2 13.0,60.8 14.0,64.4 168.0,64.4"
}

test "a town's chart stacks the releases on its own inflow" {
  tab = open_with(fork())
  expect tab.texts(css("#lane-{ford} .axis")) == ["250 m³/s"]
  total = "28.5,96.0 29.5,78.0 30.5,42.0 31.5,24.0 32.5,24.0 33.5,42.0 34.5,78.0 35.5,96.0"
  expect points(tab, "#lane-{ford} .total") == "0.0,96.0 {total} 168.0,96.0"
  expect points(tab, "#lane-{ford} .band.tint-1")
    .contains("29.5,86.0 30.5,66.0 31.5,56.0 32.5,56.0")
  expect points(tab, "#lane-{ford} .band.tint-2").contains(total)
}

test "a block is left hollow where its reservoir has run dry" {
  var small = fork()
  small.river.places[0].kind = :dam(river.Dam { capacity: 1.44, percent_full: 50, steady: 0 })
  tab = open_with(small)
  expect points(tab, "#release-0 .asked") == "10.0,33.3 14.0,33.3 14.0,100.0 10.0,100.0"
  expect points(tab, "#release-0 .given") == "10.0,33.3 12.0,33.3 12.0,100.0 10.0,100.0"
}

test "blocks that overlap are stacked" {
  var crowded = fork()
  crowded.releases[1].dam = north
  crowded.releases[1].start = 12
  tab = open_with(crowded)
  expect points(tab, "#release-1 .asked")
    == "12.0,28.0 14.0,28.0 14.0,68.0 16.0,68.0 16.0,100.0 14.0,100.0 14.0,60.0 12.0,60.0"
}

test "a release that goes over a full dam's spillway keeps its color" {
  var chain = fork()
  chain.river.places[0].flows_to = south
  chain.river.places[0].stretch.smoothing = 0
  chain.river.places[1].kind = :dam(river.Dam { capacity: 1.00, percent_full: 100, steady: 0 })
  chain.river.places[1].inflow = [20]
  chain.releases.truncate(1)
  tab = open_with(chain)
  expect points(tab, "#lane-{south} .spilled.tint-1") == "30.0,33.3 34.0,33.3 34.0,100.0 30.0,100.0"
  expect tab.count(css("#lane-{south} .spilled")) == 2
    and tab.count(css("#lane-{north} .spilled")) == 1
  expect points(tab, "#lane-{south} .spill").starts_with("0.0,86.7 30.0,86.7 30.0,20.0 34.0,20.0")
  expect tab.texts(css(".level-reading")) == ["50% full", "100% full, spilling"]
  expect tab.texts(css(".inflow-reading")) == ["Inflow 0.0 m³/s", "Inflow 20.0 m³/s"]
  tab.type("Hour", "30")
  expect tab.texts(css("#lane-{south} .inflow-reading")) == ["Inflow 120.0 m³/s"]
  expect points(tab, "#lane-{south} .arriving").contains("29.5,86.7 30.5,20.0 33.5,20.0 34.5,86.7")
}

test "a release that leaves by a dam's gates and its spillway is drawn in both, around a block" {
  // Of the 200 m³/s that arrive, the steady outflow takes 100 and the block 45. In the first hour,
  // 25 fill the reservoir and 30 spill. After that, those 25 go out first, and 55 spill.
  var small = through_an_empty_dam(100)
  small.river.places[1].kind = :dam(river.Dam { capacity: 0.09, percent_full: 0, steady: 100 })
  small.releases.push(Release { id: 1, dam: south, start: 14, length: 4, flow: 45 })
  tab = open_with(small)
  expect tab.texts(css("#lane-{south} .gates .axis")) == ["250 m³/s"]
  expect points(tab, "#lane-{south} .passing.tint-1")
    == "14.0,60.0 18.0,60.0 18.0,90.0 15.0,90.0 15.0,100.0 14.0,100.0"
  expect points(tab, "#release-1 .given") == "14.0,42.0 18.0,42.0 18.0,60.0 14.0,60.0"
  expect points(tab, "#lane-{south} .spilled.tint-1")
    == "14.0,30.0 15.0,30.0 15.0,20.0 18.0,20.0 18.0,42.0 14.0,42.0"
}

test "the threshold and the peak's marker are on the chart's own scale" {
  tab = open_with(fork())
  chart = tab.bounding_box(css("#lane-{ford} .flows"))
  line = tab.bounding_box(css("#lane-{ford} .threshold"))
  marker = tab.bounding_box(css("#lane-{ford} .peak"))
  flows = [line.y, marker.y + marker.height / 2.0].map(
    y => (250.0 - (y - chart.y) * 250.0 / chart.height).round()
  )
  expect flows == [150.0, 190.0]
  expect ((marker.x + marker.width / 2.0 - chart.x) * 168.0 / chart.width).round_to(1) == 31.5
}

test "a limit is a labeled line on its dam's own scale, and inside the chart" {
  set_time_limit(120s)
  limit = each(10, 150, 250)
  tab = open_with(limited_to(limit))
  expect tab.texts(css(".gates .axis, .limit")) == ["250 m³/s", "Limit {limit}"]
  chart = tab.bounding_box(css(".gates"))
  (line, label) = (tab.bounding_box(css(".limit")), tab.bounding_box(css(".limit span")))
  expect (250.0 - (line.y - chart.y) * 250.0 / chart.height).round() == F64(limit)
  expect chart.y <= label.y and label.y + label.height <= chart.y + chart.height
}

test "a limit that's above the scale has no line, and the scale doesn't grow for it" {
  tab = open_with(limited_to(each(none, 251)))
  expect tab.texts(css(".gates .axis, .limit")) == ["250 m³/s"]
}

test "a block can be picked up through the limit's line" {
  tab = open_with(limited_to(150))
  point_in_dam(tab, north, 12.5, 59.7)
  tab.pointer_down()
  point_in_dam(tab, north, 36.5, 59.7)
  tab.pointer_up()
  expect notices(tab)[0] == "Held to 150 m³/s for 5 h, first at Tue 10:00."
}
