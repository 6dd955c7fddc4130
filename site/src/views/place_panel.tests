import json
import test_tabs { BrowserTab, css, wait }
import ../examples { two_dams }
import ../pages {
  complaints, enter, moved_on, notices, open_with, outflow_limit, river_is_fixed, warnings,
}
import ../rules/fixtures { ford, fork, largest, limited_to, monday, mouth, north, place, south }
import ../rules/plan
import ../rules/river

with test_tabs

test "a longer travel time keeps the releases apart, until the threshold is lowered" {
  tab = open_with(fork())
  tab.click("Edit North")
  enter(tab, "Travel, h", "30")
  expect tab.is_visible("Water takes from 29 to 31 hours to get there.")
  expect tab.is_visible("No town floods this week")
  tab.click("Edit Ford")
  enter(tab, "Flood threshold, m³/s", "100")
  expect warnings(tab) == ["Tue 17:00–19:00 (2 h)"]
}

test "a dam's three settings decide when it runs dry" {
  tab = open_with(fork())
  tab.click("Edit North")
  enter(tab, "Capacity, million m³", "1.8")
  enter(tab, "Percent full at the start", "10")
  enter(tab, "Steady outflow, m³/s", "10")
  expect notices(tab) == ["Empty by Mon 05:00.", "Release A is 1,440,000 m³ short."]
}

fn with_a_midnight_volume() -> plan.Plan {
  var filled = fork()
  filled.river.places[0].kind =
    :dam(Dam { capacity: 10.00, percent_full: 50, steady: 0, carried: 2_696_000 })
  filled
}

test "a midnight volume outlasts a change of capacity, and one that's too small is refused" {
  tab = open_with(with_a_midnight_volume())
  tab.click("Edit North")
  enter(tab, "Capacity, million m³", "2.69")
  expect complaints(tab) == [
    "The capacity can't be less than the 2,696,000 m³ that's carried over. Type a percent first to replace that.",
  ]
  expect tab.value("Capacity, million m³") == "10.00" and tab.is_disabled("Undo")
  enter(tab, "Capacity, million m³", "3")
  expect tab.texts(css(".carried-volume")) == [
    "It begins with the 2,696,000 m³ that's carried over, which is 90% full. Type a percent to replace that.",
  ]
}

test "any percent that's typed replaces a midnight volume, even the old one or the nearest" {
  (percent, stored) = each(("50", "10,000,000 m³"), ("27", "7,700,000 m³"), ("0", "5,000,000 m³"))
  tab = open_with(with_a_midnight_volume())
  tab.click("Edit North")
  tab.type("Hour", "0")
  expect tab.value("Percent full at the start") == ""
  expect tab.texts(css(".account dd"))[0] == "7,696,000 m³"
  enter(tab, "Percent full at the start", percent)
  expect tab.texts(css(".account dd"))[0] == stored and tab.count(css(".carried-volume")) == 0
  enter(tab, "Percent full at the start", "")
  expect tab.value("Percent full at the start") == percent
}

test "a limit can be set, changed and cleared, and each is one Undo step" {
  set_time_limit(120s)
  tab = open_with(limited_to(none))
  tab.click("Edit Upper")
  tab.type("Hour", "167")
  expect tab.value(outflow_limit) == ""
  enter(tab, outflow_limit, "150")
  expect tab.is_visible("No town floods this week")
  expect tab.texts(css(".account dd"))[0] == "7,432,000 m³"
  enter(tab, outflow_limit, "210")
  expect notices(tab).is_empty() and tab.is_visible("Peak of 210.0 m³/s at Ford, Mon 16:00")
  expect warnings(tab) == ["Mon 14:00–19:00 (5 h)"]
  enter(tab, outflow_limit, "209")
  expect notices(tab).has("Release A is 18,000 m³ short.")
  enter(tab, outflow_limit, "")
  expect tab.texts(css(".account dd"))[0] == "6,352,000 m³" and complaints(tab).is_empty()
  for earlier in ["209", "210", "150", ""] {
    tab.click("Undo")
    expect tab.value(outflow_limit) == earlier
  }

  expect tab.is_disabled("Undo")
}

test "a limit that's out of range, or below the steady outflow, is refused with a message" {
  set_time_limit(120s)
  typed = each("0", "9", "10000", "lots", "20.5")
  tab = open_with(limited_to(150))
  tab.click("Edit Upper")
  enter(tab, outflow_limit, typed)
  expect complaints(tab) == [
    if typed == "9" {
      "The outflow limit can't be less than the steady outflow."
    } else {
      "Outflow limit, m³/s: This isn't valid. Dismiss"
    },
  ]
  expect tab.value(outflow_limit) == "150" and tab.is_disabled("Undo")
}

test "a limit may equal the steady outflow, which then can't be raised" {
  tab = open_with(limited_to(150))
  tab.click("Edit Upper")
  enter(tab, outflow_limit, "10")
  expect complaints(tab).is_empty() and notices(tab).has("Release A is 3,600,000 m³ short.")
  enter(tab, "Steady outflow, m³/s", "11")
  expect complaints(tab) == ["The steady outflow can't be more than the outflow limit."]
  expect tab.value("Steady outflow, m³/s") == "10"
  expect tab.stored(:local, "plan") == json.encode(limited_to(10))
}

test "a dam's other settings leave its limit as it is" {
  tab = open_with(limited_to(150))
  tab.click("Edit Upper")
  for field in ["Capacity, million m³", "Percent full at the start", "Steady outflow, m³/s"] {
    enter(tab, field, "50")
  }

  expect tab.value(outflow_limit) == "150" and notices(tab).has("Release A is 1,800,000 m³ short.")
}

test "a lower steady outflow leaves more of the same limit for each release" {
  var twice = limited_to(150)
  twice.releases = [
    plan.Release { id: 0, dam: north, start: 10, length: 2, flow: 200 },
    plan.Release { id: 1, dam: north, start: 40, length: 3, flow: 200 },
  ]
  held = "Held to 150 m³/s for 5 h, first at Mon 10:00."
  tab = open_with(twice)
  expect notices(tab) == [held, "Release A is 432,000 m³ short.", "Release B is 648,000 m³ short."]
  tab.click("Edit Upper")
  enter(tab, "Steady outflow, m³/s", "5")
  expect tab.value(outflow_limit) == "150"
  expect notices(tab) == [held, "Release A is 396,000 m³ short.", "Release B is 594,000 m³ short."]
}

test "a limit at Heron Dam lowers the first example's flood" {
  tab = open_with(two_dams(monday))
  tab.click("Edit Heron Dam")
  enter(tab, outflow_limit, "160")
  expect notices(tab)
    == ["Held to 160 m³/s for 14 h, first at Tue 18:00.", "Release B is 957,600 m³ short."]
  expect tab.is_visible("Peak of 383.8 m³/s at Kingsbridge, Wed 07:00")
  expect warnings(tab) == ["Wed 03:00–13:00 (10 h)"]
}

// The steady outflow takes all of the limit, and the last of the 26 blocks ends in hour 165.
test "the largest plan takes the largest limit" {
  set_time_limit(120s)
  tab = open_with(largest())
  tab.click("Edit Place 0")
  enter(tab, outflow_limit, "9999")
  expect notices(tab)[0] == "Held to 9,999 m³/s for 165 h, first at Mon 00:00."
  expect notices(tab).count(it => it.ends_with("is 5,039,496,000 m³ short.")) == 26
}

test "smoothing is held to the travel time, and a blank name is turned down" {
  tab = open_with(fork())
  tab.click("Edit South")
  enter(tab, "Smoothing, h", "9")
  expect tab.value("Smoothing, h") == "6"
  expect tab.is_visible("Smoothing can't be more than the travel time, so it's now 6 h.")
  enter(tab, "Name", "  ")
  expect tab.texts(css(".place-name"))[1] == "South"
}

test "a name that's half typed goes to its own place" {
  tab = open_with(fork())
  tab.click("Edit South")
  tab.type("Name", " Sud")
  tab.click("Edit North")
  expect tab.texts(css(".place-name")) == ["North", "Sud", "Ford", "Mouth"]
  expect tab.value("Name") == "North"
}

test "a branch can be added, named and rerouted" {
  tab = open_with(fork())
  tab.click("Edit Ford")
  tab.click("Branch above")
  tab.click("A dam")
  expect tab.is_focused("Name")
  enter(tab, "Name", "East")
  tab.type("Flows to", "Mouth")
  expect tab.texts(css(".place-name")) == ["East", "North", "South", "Ford", "Mouth"]
  expect tab.texts(css(".onward"))
    == ["↓ 8 h to Mouth", "↓ 20 h to Ford", "↓ 6 h to Ford", "↓ 10 h to Mouth", "The last gauge"]
}

test "a place can be removed and brought back, unless the branches end there" {
  tab = open_with(fork())
  for name in ["Mouth", "Ford", "North"] {
    tab.click("Edit {name}")
    tab.click("Remove {name}")
  }

  expect tab.is_visible("The river has to end at one place, so Ford can't be removed.")
  expect tab.texts(css(".place-name")) == ["South", "Ford"] and tab.count(css(".block")) == 1
  tab.click("Undo")
  expect tab.count(css(".block")) == 2
}

// Upper flows to the gauge Mid, and Mid to Ford. A second branch, Beck, may flow to Mid too.
fn through_a_gauge(above: Int, below: Int, branch: Int? = none) -> plan.Plan {
  upper = Kind.dam(Dam { capacity: 20.00, percent_full: 80, steady: 0 })
  var places: List<Place> = [
    place(north, "Upper", upper, to: mouth, travel: above),
    place(mouth, "Mid", :gauge, to: ford, travel: below),
    place(ford, "Ford", :town(180)),
  ]

  if branch is some(travel) {
    places.insert(1, place(south, "Beck", :gauge, to: mouth, travel: travel))
  }

  plan.Plan {
    first_day: monday,
    river: river.River { places },
    releases: [plan.Release { id: 0, dam: north, start: 10, length: 4, flow: 200 }],
  }
}

test "a place isn't removed if a joined stretch would take more than 72 hours" {
  set_time_limit(120s)
  (opened, total, warning) = each(
    (through_a_gauge(48, 48), 96, "Fri 10:00–14:00 (4 h)"),
    (through_a_gauge(37, 36), 73, "Thu 11:00–15:00 (4 h)"),
    (through_a_gauge(36, 36, branch: 37), 73, "Thu 10:00–14:00 (4 h)"),
  )
  tab = open_with(opened)
  for label in ["Edit Mid", "Remove Mid"] { tab.click(label) }
  expect warnings(tab) == [warning] and tab.is_disabled("Undo")
  expect complaints(tab) == [
    "Mid can't be removed, since a joined stretch would take {total} hours, and the most is 72 hours.",
  ]
}

test "stretches that add up to just 72 hours are joined, and the warning stays" {
  tab = open_with(through_a_gauge(36, 36))
  expect warnings(tab) == ["Thu 10:00–14:00 (4 h)"]
  for label in ["Edit Mid", "Remove Mid"] { tab.click(label) }
  expect tab.texts(css(".onward")) == ["↓ 72 h to Ford", "The last gauge"]
  expect warnings(tab) == ["Thu 10:00–14:00 (4 h)"] and complaints(tab).is_empty()
}

test "a full river says so" {
  tab = open_with(largest())
  tab.click("Edit Place 0")
  tab.click("Add below")
  tab.click("A town")
  expect tab.is_visible("A river can have up to 12 places.")
}

// Every message that's showing, after its kind.
fn messages(tab: BrowserTab) -> List<Text> {
  ["info", "warning", "error"].flat_map(kind => {
    tab.texts(css("[data-kind={kind}]")).map(it => "{kind}: {it.trim_suffix(" ×")}")
  })
}

fn without_saltmarsh() -> plan.Plan {
  var shorter = two_dams(monday)
  shorter.river = river.River {
    places: shorter.river.places[..3] + [Place { ..shorter.river.places[3], flows_to: none }],
  }

  shorter
}

test "carried water is the only reason given for a refusal, and any other follows starting afresh" {
  set_time_limit(120s)
  (opened, labels, other_reason) = each(
    (
      through_a_gauge(48, 48),
      "Edit Mid|Remove Mid",
      "error: Mid can't be removed, since a joined stretch would take 96 hours, and the most is 72 hours.",
    ),
    (largest(), "Edit Place 0|Add below|A town", "info: A river can have up to 12 places."),
    (
      without_saltmarsh(),
      "Edit Kingsbridge|Remove Kingsbridge",
      "info: The river has to end at one place, so Kingsbridge can't be removed.",
    ),
  )
  tab = moved_on(opened, 1)
  for label in labels.split('|') { tab.click(label) }
  expect messages(tab) == ["error: {river_is_fixed}"]

  tab.click("Start afresh")
  wait(30s)
  for label in labels.split('|') { tab.click(label) }
  expect messages(tab) == [other_reason]
}

test "carried water refuses a smoothing even if the travel time would hold it to what it is now" {
  var smoothest = fork()
  smoothest.river.places[1].stretch.smoothing = 6
  tab = moved_on(smoothest, 1)
  tab.click("Edit South")
  enter(tab, "Smoothing, h", "9")
  expect messages(tab) == ["error: {river_is_fixed}"] and tab.value("Smoothing, h") == "6"
}
