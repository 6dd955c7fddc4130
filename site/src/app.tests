import test_tabs { css, open_tab, wait }
import ./pages { described, enter }

with test_tabs

test "the page opens on the example river" {
  tab = open_tab("/")
  expect tab.texts(css(".place-name"))
    == ["Alder Dam", "Millbrook", "Heron Dam", "Kingsbridge", "Saltmarsh"]
}

// README.md walks through this.
test "the first example's flood is traced to its two releases, and cleared by moving one" {
  tab = open_tab("/")
  for label in ["New", "Two releases that meet"] { tab.click(label) }
  enter(tab, "Week of", "2027-03-01")
  expect tab.texts(css(".verdict")) == ["Kingsbridge floods for 11 hours"]
  tab.click("Peak of 402.8 m³/s at Kingsbridge, Wed 07:00")
  expect tab.texts(css(".traced .share > span:not(.muted)"))
    == ["Release A", "189.8", "Release B", "170.0"]

  tab.click(css("#release-1"))
  wait(1s)
  expect tab.is_visible("The nearest safe start is 10 h later.")
  tab.click("Move to Wed 04:00")
  expect described(tab, 1) == "Release B, 170 m³/s, Wed 04:00–18:00"
  expect tab.texts(css("#lane-3 .peak")).max_by(it => it.to_float() else panic("not a figure"))
    == "312.2"
  expect tab.texts(css(".verdict")) == ["No town floods this week"]
}

test "the guide shows once nothing is selected, and the help lists the keys" {
  tab = open_tab("/")
  expect not tab.is_visible("Plan the week's releases")
  tab.press("escape")
  expect tab.is_visible("Plan the week's releases")
  tab.click("Help")
  expect tab.is_visible("Start an hour earlier")
}

test "the page fits a phone" {
  tab = open_tab("/")
  tab.resize(390, 800)
  tab.click("Edit Alder Dam")
  expect not tab.overflows_horizontally(css("html"))
  expect not tab.overflows_horizontally(css(".inspector"))
}

test "the keys reach a selection's fields without passing the other blocks" {
  (opener, field) = each((css("#release-0"), "Starts"), (css("#lane-0 .place-name"), "Name"))
  tab = open_tab("/")
  tab.press_in(opener, "enter")
  for _ in 0..2 { tab.press("tab") }
  expect tab.is_focused(field)
}

test "the page survives being used at random" {
  set_time_limit(120s)
  tab = open_tab("/")
  tab.run_random_steps(80)
  expect tab.count(css(".lane")) > 0
}
