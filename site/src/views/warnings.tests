import test_tabs { css }
import ../pages { open_with }
import ../rules/fixtures { ford, fork }
import ../rules/river { Dam }

with test_tabs

test "a warning lists the hours above the threshold, and not those that only reach it" {
  (threshold, listed, verdict) = each(
    (144, "Tue 06:00–10:00 (4 h)", "Ford floods for 4 hours"),
    (145, "Tue 07:00–09:00 (2 h)", "Ford floods for 2 hours"),
    (190, "Never above 190 m³/s", "No town floods this week"),
  )
  var changed = fork()
  changed.river.places[2].kind = :town(threshold)
  tab = open_with(changed)
  expect tab.texts(css(".warnings dd")) == [listed]
  expect tab.texts(css(".verdict")) == [verdict]
}

test "each of a town's floods is listed and shaded" {
  var apart = fork()
  apart.river.places[2].kind = :town(80)
  apart.river.places[3].kind = :town(100)
  apart.releases[1].start = 77
  tab = open_with(apart)
  expect tab.texts(css(".flood-hours"))
    == ["Tue 06:00–10:00 (4 h)", "Thu 12:00–14:00 (2 h)", "Tue 17:00–19:00 (2 h)"]
  expect tab.texts(css(".verdict")) == ["2 towns flood"]
  chart = tab.bounding_box(css("#lane-{ford} .flows"))
  shaded = tab.bounding_boxes(css("#lane-{ford} .spell")).map(box => {
    (((box.x - chart.x) * 168.0 / chart.width).round(), (box.width * 168.0 / chart.width).round())
  })

  expect shaded == [(30.0, 4.0), (84.0, 2.0)]
}

test "a dam that runs dry or spills gets a notice" {
  var troubled = fork()
  troubled.river.places[0].kind = :dam(Dam { capacity: 1.44, percent_full: 50, steady: 0 })

  // South takes in 30,240,000 m³, has room for 5,000,000, and releases 1,152,000.
  troubled.river.places[1].inflow = [50]
  expect open_with(troubled).texts(css(".warnings dd"))[1..] == [
    "Empty by Mon 12:00. Release A is 720,000 m³ short.",
    "Spills 24,088,000 m³, first at Tue 10:00.",
  ]
}
