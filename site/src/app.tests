import test_tabs { css, open_tab }

with test_tabs

test "the page opens on the example river" {
  tab = open_tab("/")
  expect tab.texts(css(".place-name"))
    == ["Alder Dam", "Millbrook", "Heron Dam", "Kingsbridge", "Saltmarsh"]
}

test "the guide shows once nothing is selected, and the help lists the keys" {
  tab = open_tab("/")
  expect not tab.is_visible("Plan the week's releases")
  tab.press("escape")
  expect tab.is_visible("Plan the week's releases")
  tab.click("Help")
  expect tab.is_visible("Start an hour earlier")
}

test "the page fits a phone" {
  tab = open_tab("/")
  tab.resize(390, 800)
  tab.click("Edit Alder Dam")
  expect not tab.overflows_horizontally(css("html"))
  expect not tab.overflows_horizontally(css(".inspector"))
}

test "the keys reach a selection's fields without passing the other blocks" {
  (opener, field) = each((css("#release-0"), "Starts"), (css("#lane-0 .place-name"), "Name"))
  tab = open_tab("/")
  tab.press_in(opener, "enter")
  for _ in 0..2 { tab.press("tab") }
  expect tab.is_focused(field)
}

test "the page survives being used at random" {
  set_time_limit(120s)
  tab = open_tab("/")
  tab.run_random_steps(80)
  expect tab.count(css(".lane")) > 0
}
