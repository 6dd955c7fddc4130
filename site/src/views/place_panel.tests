import test_tabs { css }
import ../pages { complaints, enter, open_with }
import ../rules/fixtures { fork, largest }
import ../rules/plan

with test_tabs

test "a longer travel time keeps the releases apart, until the threshold is lowered" {
  tab = open_with(fork())
  tab.click("Edit North")
  enter(tab, "Travel, h", "30")
  expect tab.is_visible("Water takes from 29 to 31 hours to get there.")
  expect tab.is_visible("No town floods this week")
  tab.click("Edit Ford")
  enter(tab, "Flood threshold, m³/s", "100")
  expect tab.texts(css(".flood-hours")) == ["Tue 17:00–19:00 (2 h)"]
}

test "a dam's three settings decide when it runs dry" {
  tab = open_with(fork())
  tab.click("Edit North")
  enter(tab, "Capacity, million m³", "1.8")
  enter(tab, "Percent full at the start", "10")
  enter(tab, "Steady outflow, m³/s", "10")
  expect tab.texts(css(".notices p")) == ["Empty by Mon 05:00.", "Release A is 1,440,000 m³ short."]
}

fn with_carried_volume() -> plan.Plan {
  var carrying = fork()
  carrying.river.places[0].kind =
    :dam(Dam { capacity: 10.00, percent_full: 50, steady: 0, carried: 2_696_000 })
  carrying
}

test "a carried volume outlasts a change of capacity, and one that's too small is refused" {
  tab = open_with(with_carried_volume())
  tab.click("Edit North")
  enter(tab, "Capacity, million m³", "2.69")
  expect complaints(tab) == [
    "The capacity can't be less than the 2,696,000 m³ that's carried over. Type a percent first to replace that.",
  ]
  expect tab.value("Capacity, million m³") == "10.00" and tab.is_disabled("Undo")
  enter(tab, "Capacity, million m³", "3")
  expect tab.texts(css(".carried-volume")) == [
    "It begins with the 2,696,000 m³ that's carried over, which is 90% full. Type a percent to replace that.",
  ]
}

test "any percent that's typed replaces a carried volume, even the old one or the nearest" {
  (percent, stored) = each(("50", "10,000,000 m³"), ("27", "7,700,000 m³"), ("0", "5,000,000 m³"))
  tab = open_with(with_carried_volume())
  tab.click("Edit North")
  tab.type("Hour", "0")
  expect tab.value("Percent full at the start") == ""
  expect tab.texts(css(".account dd"))[0] == "7,696,000 m³"
  enter(tab, "Percent full at the start", percent)
  expect tab.texts(css(".account dd"))[0] == stored and tab.count(css(".carried-volume")) == 0
  enter(tab, "Percent full at the start", "")
  expect tab.value("Percent full at the start") == percent
}

test "smoothing is held to the travel time, and a blank name is turned down" {
  tab = open_with(fork())
  tab.click("Edit South")
  enter(tab, "Smoothing, h", "9")
  expect tab.value("Smoothing, h") == "6"
  expect tab.is_visible("Smoothing can't be more than the travel time, so it's now 6 h.")
  enter(tab, "Name", "  ")
  expect tab.texts(css(".place-name"))[1] == "South"
}

test "a name that's half typed goes to its own place" {
  tab = open_with(fork())
  tab.click("Edit South")
  tab.type("Name", " Sud")
  tab.click("Edit North")
  expect tab.texts(css(".place-name")) == ["North", "Sud", "Ford", "Mouth"]
  expect tab.value("Name") == "North"
}

test "a branch can be added, named and rerouted" {
  tab = open_with(fork())
  tab.click("Edit Ford")
  tab.click("Branch above")
  tab.click("A dam")
  expect tab.is_focused("Name")
  enter(tab, "Name", "East")
  tab.type("Flows to", "Mouth")
  expect tab.texts(css(".place-name")) == ["East", "North", "South", "Ford", "Mouth"]
  expect tab.texts(css(".onward"))
    == ["↓ 8 h to Mouth", "↓ 20 h to Ford", "↓ 6 h to Ford", "↓ 10 h to Mouth", "The last gauge"]
}

test "a place can be removed and brought back, unless the branches end there" {
  tab = open_with(fork())
  for name in ["Mouth", "Ford", "North"] {
    tab.click("Edit {name}")
    tab.click("Remove {name}")
  }

  expect tab.is_visible("The river has to end at one place, so Ford can't be removed.")
  expect tab.texts(css(".place-name")) == ["South", "Ford"] and tab.count(css(".block")) == 1
  tab.click("Undo")
  expect tab.count(css(".block")) == 2
}

test "a full river says so" {
  tab = open_with(largest())
  tab.click("Edit Place 0")
  tab.click("Add below")
  tab.click("A town")
  expect tab.is_visible("A river can have up to 12 places.")
}
