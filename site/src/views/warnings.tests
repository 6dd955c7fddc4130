import test_tabs { css }
import ../pages { described, notices, open_with, warnings }
import ../rules/fixtures {
  days_later, ford, fork, held_and_then_dry, limited_to, mouth, north, over_the_limit_together,
  place, south,
}
import ../rules/forecast { Forecast }
import ../rules/plan { Plan }
import ../rules/river { Dam, River }
import ../rules/seeds { Seed }

with test_tabs

test "a warning lists the hours above the threshold, and not those that only reach it" {
  (threshold, listed, verdict) = each(
    (144, "Tue 06:00–10:00 (4 h)", "Ford floods for 4 hours"),
    (145, "Tue 07:00–09:00 (2 h)", "Ford floods for 2 hours"),
    (190, "Never above 190 m³/s", "No town floods this week"),
  )
  var changed = fork()
  changed.river.places[2].kind = :town(threshold)
  tab = open_with(changed)
  expect tab.texts(css(".warnings dd")) == [listed]
  expect tab.texts(css(".verdict")) == [verdict]
}

test "each of a town's floods is listed and shaded" {
  var apart = fork()
  apart.river.places[2].kind = :town(80)
  apart.river.places[3].kind = :town(100)
  apart.releases[1].start = 77
  tab = open_with(apart)
  expect warnings(tab)
    == ["Tue 06:00–10:00 (4 h)", "Thu 12:00–14:00 (2 h)", "Tue 17:00–19:00 (2 h)"]
  expect tab.texts(css(".verdict")) == ["2 towns flood"]
  chart = tab.bounding_box(css("#lane-{ford} .flows"))
  shaded = tab.bounding_boxes(css("#lane-{ford} .spell")).map(box => {
    (((box.x - chart.x) * 168.0 / chart.width).round(), (box.width * 168.0 / chart.width).round())
  })

  expect shaded == [(30.0, 4.0), (84.0, 2.0)]
  tab.click("Thu 12:00–14:00 (2 h)")
  expect tab.texts(css(".inspector h2")) == ["Ford, Thu 12:00–13:00"]
}

test "a river with no town says so, and a new release there is 50 m³/s" {
  places = [
    place(north, "North", fork().river.places[0].kind, to: mouth, travel: 1),
    place(mouth, "Mouth", :gauge),
  ]
  tab = open_with(Plan { ..fork(), river: River { places }, releases: [] })
  expect tab.texts(css(".warnings p")) == ["This river has no town to warn."]
  tab.click("Edit North")
  expect tab.is_visible("Water takes just 1 hour to get there.")
  tab.click("Add a release at North")
  expect described(tab, 0) == "Release A, 50 m³/s, Mon 00:00–12:00"
}

test "a dam that runs dry or spills gets a notice" {
  var troubled = fork()
  troubled.river.places[0].kind = :dam(Dam { capacity: 1.44, percent_full: 50, steady: 0 })

  // South takes in 30,240,000 m³, has room for 5,000,000, and releases 1,152,000.
  troubled.river.places[1].inflow = [50]
  expect open_with(troubled).texts(css(".warnings dd"))[1..] == [
    "Empty by Mon 12:00. Release A is 720,000 m³ short.",
    "Spills 24,088,000 m³, first at Tue 10:00.",
  ]
}

test "each of a dam's notices has its own line" {
  var dry = fork()
  dry.river.places[0].kind = :dam(Dam { capacity: 1.44, percent_full: 50, steady: 0 })
  tab = open_with(dry)
  expect notices(tab) == ["Empty by Mon 12:00.", "Release A is 720,000 m³ short."]
  lines = tab.bounding_boxes(css(".notices p"))
  expect lines[1].x == lines[0].x and lines[1].y >= lines[0].y + lines[0].height
}

test "a dam that's held to its limit gets a notice, unless it's asked for exactly that" {
  set_time_limit(120s)
  (limited, expected) = each(
    (
      limited_to(150),
      "Held to 150 m³/s for 5 h, first at Mon 10:00. Release A is 1,080,000 m³ short.",
    ),
    (
      limited_to(209),
      "Held to 209 m³/s for 5 h, first at Mon 10:00. Release A is 18,000 m³ short.",
    ),
    (limited_to(210), ""),
    (
      over_the_limit_together(),
      "Held to 150 m³/s for 2 h, first at Mon 10:00. Release B is 432,000 m³ short.",
    ),
    (
      held_and_then_dry(),
      "Held to 150 m³/s for 2 h, first at Mon 00:00. Empty by Mon 03:00. Release A is 2,200,000 m³ short.",
    ),
  )
  expect notices(open_with(limited)).join(" ") == expected
}

// Upper takes in 181,440,000 m³, and its gates let out 8,568,000.
test "a full dam spills past its limit, and the town below is warned of that" {
  var full = limited_to(150, percent_full: 100)
  full.river.places[0].inflow = [300]
  tab = open_with(full)
  expect notices(tab) == [
    "Held to 150 m³/s for 5 h, first at Mon 10:00.",
    "Spills 172,872,000 m³, first at Mon 00:00.",
    "Release A is 1,080,000 m³ short.",
  ]
  expect tab.texts(css(".verdict")) == ["Ford floods for 168 hours"]
}

test "a notice names the town that a release from that dam may not have passed" {
  var late = fork()
  late.river.places[3].kind = :town(500)
  (late.releases[0].start, late.releases[1].start) = (144, 150)
  expect open_with(late).texts(css(".warnings dd"))[2..] == [
    "Release A may still be on its way to Ford as the week ends.",
    "Release B may still be on its way to Mouth as the week ends.",
  ]
}

// Release A ends at Mon 14:00, and Wednesday's week ends 202 hours after that.
test "a release with no block has a notice just while its water may outlast the week" {
  (last_stretch, count) = each((58, 0), (59, 1))
  places = [
    place(north, "North", fork().river.places[0].kind, to: south, travel: 72),
    place(south, "Bend", :gauge, to: mouth, travel: 72),
    place(mouth, "Bridge", :gauge, to: ford, travel: last_stretch),
    place(ford, "Far", :town(500)),
  ]
  long = Plan { ..fork(), river: River { places }, releases: fork().releases[..1] }
  expect notices(open_with(days_later(long, 2)))
    == List.filled(count, "Release A may still be on its way to Far as the week ends.")
}

// Reads the hours back from a warning such as "Tue 07:00–09:00 (2 h)".
fn hours_in(warning: Str) -> List<Int> {
  words = warning.replace(":", " ").replace("(", " ").words().list()
  day = ["Mon", "Tue", "Wed", "Thu", "Fri", "Sat", "Sun"].find(words[0]) else panic("not a day")
  start = day * 24 + (words[1].to_int() else panic("not an hour"))
  List.filled_by(words[words.size - 2].to_int() else panic("not a count"), n => start + n)
}

test "on generated rivers, the warnings, the headline and the readings have the same hours" {
  set_time_limit(120s)
  (number, towns_that_flood) = each((7, 0), (8, 1), (12, 3))
  grown = Seed { number: u64(number) }.plan()
  tab = open_with(grown)
  tab.type("Hour", "90")
  var flooded = List<(Text, List<Int>)>(), towns = 0
  for at in Forecast(grown).stations {
    :town(threshold) = at.place.kind else continue
    above = List.filled_by(168, n => n).filter(hour => at.flow[hour] >= threshold * 3600 + 180)
    towns += 1
    expect tab.texts(css(".warnings dt:nth-of-type({towns})")) == [at.place.name]
    expect tab.texts(css(".warnings dd:nth-of-type({towns}) .flood-hours"))
        .flat_map(it => hours_in(it))
      == above
    expect tab.count(css("#lane-{at.place.id} .reading.above")) == Int(above.has(90))
    if not above.is_empty() { flooded.push((at.place.name, above)) }
  }

  expect flooded.size == towns_that_flood
  expect tab.count(css(".landmark.flooded")) == flooded.count(it => it.1.has(90))
  expect tab.texts(css(".verdict")) == [
    match flooded {
      [] => "No town floods this week"
      [(name, above)] => "{name} floods for {above.size.with_noun("hour", "hours")}"
      else => "{flooded.size} towns flood"
    },
  ]
}
