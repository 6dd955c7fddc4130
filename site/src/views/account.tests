import test_tabs { css }
import ../pages { open_with, point_in_dam }
import ../rules/fixtures { fork, north }

with test_tabs

test "the readings and the account follow the pointer" {
  tab = open_with(fork())
  point_in_dam(tab, north, 12.5, 90.0)
  expect tab.texts(css(".corner")) == ["Mon 12:00–13:00"]
  expect tab.texts(css(".reading")) == ["100.0 m³/s", "0.0 m³/s", "10.0 m³/s", "10.0 m³/s"]
  expect tab.texts(css(".level-reading")) == ["39% full", "50% full"]
  expect tab.texts(css(".account h2")) == ["Where the water is at Mon 13:00"]
  expect tab.texts(css(".account dd")) == ["8,920,000 m³", "1,440,000 m³", "468,000 m³"]
  expect tab.texts(css(".account p"))
    == ["That makes 10,828,000 m³: the 10,360,000 that the week began with, and 468,000 of inflow."]
}

test "the bar is divided as the account is" {
  tab = open_with(fork())
  tab.type("Hour", "167")
  expect [".stored", ".moving", ".gone"].map(
    part => tab.attribute(css(".split-bar {part}"), "style") else ""
  ) == ["width: 45.15%;", "width: 2.19%;", "width: 52.66%;"]
}
