import json
import test_tabs { css, wait }
import ./pages { open_with }
import ./rules/fixtures { days_later, fork }

test "a plan that an example replaced comes back, even after its arrow keys have been held down"
    with test_tabs {
  set_time_limit(120s)
  tab = open_with(fork())
  tab.click("New")
  tab.click("Two releases that meet")
  tab.focus(css("#release-0"))
  for key in ["right", "left"] {
    for _ in 0..100 { tab.press(key) }
  }

  for _ in 0..201 { tab.press("ctrl+z") }
  expect tab.stored(:local, "plan") == json.encode(fork())
}

test "the page says so for as long as the browser can't keep the plan, and loses no change"
    with test_tabs {
  tab = open_with(fork())
  tab.set_storage_full(true)
  for _ in 0..2 { tab.click("Next day") }
  expect tab.is_visible("Your changes couldn't be saved on this device.")
  tab.click("Dismiss")
  wait(1m)
  expect tab.value("Week of") == "2027-03-03"
    and tab.texts(css("main > .alert")) == [
      "This browser couldn't keep the plan, so a reload would lose your changes. Save it to a file.",
    ]
  tab.set_storage_full(false)
  tab.click("Next day")
  expect tab.count(css("main > .alert")) == 0
  expect tab.stored(:local, "plan") == json.encode(days_later(fork(), 3))
}

// The most is an arrow key that's held down for five minutes.
type StepCount = Int where 0 <= it <= 10_000

test "every change can be undone, in order, however many there have been" (count: StepCount) {
  var changes = new_history(), plan = fork()
  for step in 0..count {
    changes.record(plan)
    plan.releases[0].start = step % 100
  }

  for step in reverse 0..count {
    expect plan.releases[0].start == step % 100 and changes.undo(edit plan)
  }

  expect plan == fork() and not changes.can_undo()
}
