import test_tabs { css }
import ./pages { open_with }
import ./rules/fixtures { ford, fork }

with test_tabs

test "a threshold that's being typed is kept when a finger taps the town's chart" {
  tab = open_with(fork())
  tab.tap("Edit Ford")
  tab.type("Flood threshold, m³/s", "120")
  tab.tap(css("#lane-{ford} .flows"))
  expect tab.texts(css(".flood-hours")) == ["Tue 06:00–10:00 (4 h)"]
}
