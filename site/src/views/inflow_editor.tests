import test_tabs { BrowserTab, css, open_blank_tab }
import ../examples { blank }
import ../pages { complaints, enter, figures, open_with, points, warnings }
import ../rules/fixtures { fork, monday }

with test_tabs

test "a typed storm floods the town, and a mistake is explained and kept" {
  tab = open_with(fork())
  tab.click("Edit Ford")
  enter(tab, figures, "0 24O 0")
  expect complaints(tab) == ["Ford's inflow wasn't changed. “24O” isn't a flow from 0 to 9999."]
  expect tab.value(figures) == "0 24O 0" and tab.is_disabled("Undo")
  tab.click("Dismiss")

  // The hours average 20, 60, 100, 140, 180 and 220 m³/s, and then fall in the same way.
  enter(tab, figures, "0 240 0")
  expect complaints(tab).is_empty() and tab.attribute(figures, "aria-invalid") == "false"
  expect tab.texts(css(".sketch .axis")) == ["400 m³/s"]
  expect points(tab, ".sketch .total").starts_with("0.0,95.0 0.5,95.0 1.5,85.0 2.5,75.0")
  expect warnings(tab) == ["Mon 04:00–08:00 (4 h)", "Tue 07:00–09:00 (2 h)"]
}

test "the reason for a refusal doesn't cover the panel, on a laptop or a phone" {
  (width, height) = each((1280, 720), (390, 800))
  tab = open_with(fork())
  tab.resize(width, height)
  tab.click("Edit North")
  enter(tab, figures, "lots")
  (toast, panel) = (tab.bounding_box(css(".toast")), tab.bounding_box(css(".inspector")))
  expect toast.x >= 0.0 and (toast.x + toast.width <= panel.x or toast.y + toast.height <= panel.y)
}

test "a sketch is one step, and keeps a figure that was being typed" {
  tab = open_with(fork())
  tab.click("Edit Ford")
  tab.type("Flood threshold, m³/s", "400")
  tab.point_at(css(".sketch svg"), 6.0, 80.0)
  tab.pointer_down()
  tab.point_at(css(".sketch svg"), 24.0, 20.0)
  tab.pointer_up()
  expect tab.value(figures) == "10 20 40 60 80 10" and tab.value("Flood threshold, m³/s") == "400"
  tab.click("Undo")
  expect tab.value(figures) == "10"
}

test "Escape drops a sketch" {
  tab = open_with(fork())
  tab.click("Edit Ford")
  tab.point_at(css(".sketch svg"), 30.0, 50.0)
  tab.pointer_down()
  expect tab.is_visible("Ford floods for 4 hours")
  tab.press("escape")
  tab.pointer_up()
  expect tab.is_visible("Ford floods for 2 hours") and tab.is_disabled("Undo")
}

test "the field shows the figures as they were taken, even if the plan didn't change" {
  tab = open_with(fork())
  tab.click("Edit Ford")
  enter(tab, figures, "10.2")
  expect tab.value(figures) == "10"
}

test "a pasted row with a gap in it doesn't bring its storm forward" {
  tab = open_with(fork())
  tab.click("Edit Ford")
  tab.type(figures, "")
  tab.paste(figures, "10\t10\t\t\t200\t10")
  tab.press("tab")
  expect warnings(tab) == ["Tue 07:00–09:00 (2 h)"] and tab.is_disabled("Undo")
  expect complaints(tab)
    == ["Ford's inflow wasn't changed. Figure 3 is missing. Fill it in, or close the gap."]
}

test "an inflow can have 29 figures, and no more" {
  tab = open_with(blank(monday))
  tab.click("Edit Town")
  enter(tab, figures, List.filled_by(29, n => "{n}").join(" "))
  taken = tab.stored(:local, "plan") else panic("a plan is kept")
  expect taken.contains(",27,28]") and complaints(tab).is_empty()
  enter(tab, figures, List.filled_by(30, n => "{n}").join(" "))
  expect tab.stored(:local, "plan") == taken
  expect complaints(tab)
    == ["Town's inflow wasn't changed. That's 30 figures, and a week has room for 29."]
}

fn with_a_threshold_of_1000() -> BrowserTab {
  tab = open_with(blank(monday))
  tab.click("Edit Town")
  enter(tab, "Flood threshold, m³/s", "1000")
  tab
}

fn paste(tab: BrowserTab, list: Str) {
  tab.type(figures, "")
  tab.paste(figures, list)
  tab.press("enter")
}

test "spaces in the thousands, or two columns, are refused with a reason and left in the field" {
  set_time_limit(120s)
  tab = with_a_threshold_of_1000()
  before = tab.stored(:local, "plan")
  for (list, kinds) in [
    ("800\t1 200\t1 500\t800", "tabs and spaces"),
    ("800\n1 200\n1 500\n800", "line breaks and spaces"),
    ("800;1 200;1 500;800", "semicolons and spaces"),
    ("800, 1 200, 1 500, 800", "commas and spaces"),
    ("0\t800\n6\t1200\n12\t1500\n18\t800", "tabs and line breaks"),
    ("0 800\n6 1200\n12 1500\n18 800", "line breaks and spaces"),
  ] {
    paste(tab, list)
    expect tab.value(figures) == list and tab.stored(:local, "plan") == before
    expect complaints(tab).first()
      == "Town's inflow wasn't changed. It has both {kinds} between figures. Use one row or column, with one kind of divider, and write thousands with no space."
  }
}

test "a list with any one kind of divider is taken" {
  set_time_limit(120s)
  tab = with_a_threshold_of_1000()
  for divider in ["\t", "\n", ";", ", ", " ", " ; "] {
    for ending in ["", "\n"] {
      paste(tab, ["800", "1200", "1500", "800"].join(divider) + ending)
      expect warnings(tab) == ["Mon 03:00–16:00 (13 h)"]
      tab.click("Undo")
    }
  }

  paste(tab, "800 1 200")
  expect (tab.stored(:local, "plan") else "").contains(`"inflow":[800,1,200]`)
  expect complaints(tab).is_empty()
}

fn edit_a_town_in(language: Str) -> BrowserTab {
  tab = open_blank_tab()
  tab.set_language(language)
  tab.visit("/")
  tab.click("Edit Saltmarsh")
  tab
}

test "1.200 from a German spreadsheet isn't taken for 1" {
  tab = edit_a_town_in("de")
  enter(tab, figures, "6 1.200 6")
  expect tab.is_disabled("Undo")
  expect complaints(tab) == [
    "Saltmarsh's inflow wasn't changed. “1.200” could be two numbers. Write thousands with no dot.",
  ]
}

test "a figure that's written as the reader's language has it is read rightly, or refused" {
  set_time_limit(120s)
  (language, group, point) = each(
    ("en", ",", "."),
    ("de", ".", ","),
    ("pt-BR", ".", ","),
    ("fr", "\u{202f}", ","),
    ("de-CH", "’", "."),
  )
  tab = edit_a_town_in(language)
  for (written, meant) in [
    ("1200", 1200),
    ("2{group}500", 2500),
    ("3{point}750", 4),
    ("9{group}000{point}2", 9000),
    ("12{point}5", 13),
  ] {
    enter(tab, figures, written)
    is_plain = not written.contains(group) and not written.has(',')
    expect tab.value(figures) == if is_plain { "{meant}" } else { written }
    expect (tab.attribute(figures, "aria-invalid") == "true") != is_plain
  }

  // These dots can't be marking thousands in any language.
  enter(tab, figures, "12.5 0.750 1.2500")
  expect tab.value(figures) == "13 1 1"
}
