import json
import test_tabs { css }
import ./pages { open_with }
import ./rules/fixtures { fork }

with test_tabs

test "a plan that an example replaced comes back, even after its arrow keys have been held down" {
  set_time_limit(120s)
  tab = open_with(fork())
  tab.click("New")
  tab.click("Two releases that meet")
  tab.focus(css("#release-0"))
  for key in ["right", "left"] {
    for _ in 0..100 { tab.press(key) }
  }

  for _ in 0..201 { tab.press("ctrl+z") }
  expect tab.stored(:local, "plan") == json.encode(fork())
}
