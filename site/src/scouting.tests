import test_tabs { css, wait }
import ./pages { open_with }
import ./rules/fixtures { fork, little_to_spare, over_the_limit_together, south }
import ./rules/river { Dam }

with test_tabs

// Two hours apart, the releases bring Ford to 170 m³/s. Three hours apart, they bring it to 145.
test "the nearest safe start is offered, and clears the flood" {
  tab = open_with(fork())
  tab.click(css("#release-1"))
  wait(1s)
  expect tab.count(css("#lane-{south} .starts rect")) == 165
    and tab.count(css(".starts .start-floods")) == 5
  expect tab.attribute(css(".starts .start-safe + .start-floods"), "x") == "21.5"
  expect tab.is_visible("The nearest safe start is 3 h earlier.")
  tab.click("Move to Mon 21:00")
  expect tab.is_visible("No town floods this week")
  expect tab.is_visible("With this start, no town floods.")
}

test "advice is withdrawn as soon as the release changes size" {
  tab = open_with(fork())
  tab.click(css("#release-1"))
  wait(1s)
  tab.type("Flow, m³/s", "200")
  tab.press("enter")
  expect tab.texts(css(".advice")) == ["Trying every start in the week…"]
  wait(1s)
  expect tab.count(css(".starts .start-floods")) == 162
}

test "a flood that would come just after the week doesn't make a start safe" {
  var late = fork()
  (late.releases[1].start, late.releases[1].flow) = (164, 200)
  tab = open_with(late)
  expect tab.is_visible("Release B may still be on its way to Ford as the week ends.")
  tab.focus(css("#release-1"))
  wait(1s)
  expect tab.count(css(".starts .start-too_late")) == 3
    and tab.count(css(".starts .start-safe")) == 0
  expect tab.is_visible("No start this week is safe. Try changing its size, or another release.")
}

test "a start isn't safe until the reservoir has the water" {
  var empty = fork()
  empty.river.places[1].kind = :dam(Dam { capacity: 10.00, percent_full: 0, steady: 0 })
  empty.river.places[1].inflow = [5]
  tab = open_with(empty)
  tab.click(css("#release-1"))
  wait(1s)

  // Four hours of 80 m³/s is 64 hours of inflow, so the release can start in hour 60.
  expect tab.is_visible("Move to Wed 12:00")
}

test "a start isn't safe if it leaves the reservoir too little for its steady outflow" {
  tab = open_with(little_to_spare(100))
  tab.click(css("#release-0"))
  wait(1s)
  expect tab.count(css(".starts .start-safe")) == 0
  expect tab.count(css(".starts .start-cuts_steady")) == 140
  expect tab.count(css(".starts .start-falls_short")) == 24
  expect tab.attribute(css(".starts .start-cuts_steady + .start-falls_short"), "x") == "139.5"
  expect tab.is_visible("No start this week is safe. Try changing its size, or another release.")
  expect tab.texts(css(".advice span")) == [
    "safe",
    "a town floods",
    "a release runs dry",
    "cuts the steady outflow",
    "too late to tell",
  ]
}

test "a start isn't safe while its block and another add up to more than the limit" {
  tab = open_with(over_the_limit_together())
  tab.focus(css("#release-1"))
  wait(1s)
  expect tab.count(css(".starts .start-falls_short")) == 7
  expect tab.attribute(css(".starts .start-safe + .start-falls_short"), "x") == "6.5"
  expect tab.attribute(css(".starts .start-falls_short + .start-safe"), "x") == "13.5"
  tab.click("Move to Mon 06:00")
  expect tab.count(css(".notices")) == 0
}
