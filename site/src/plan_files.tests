import test_tabs { css, open_tab }
import time
import ./examples { two_dams }
import ./pages {
  another_browser, complaints, download_figures, download_plan, enter, moved_on, open_with, upload,
  warnings,
}
import ./rules/fixtures { fork, limited_to, monday }

with test_tabs

test "an example replaces the plan, until that's undone" {
  tab = open_with(fork())
  tab.click("New")
  tab.click("A chain of dams")
  expect tab.texts(css(".verdict"))[0].starts_with("Stanford floods")
  tab.click("New")
  tab.click("A river of your own")
  expect tab.is_visible("Drag here to draw a release")
  for _ in 0..2 { tab.click("Undo") }
  expect tab.is_visible("Ford floods for 2 hours")
}

test "a saved plan opens again, and another file changes nothing" {
  tab = open_with(fork())
  other = another_browser()
  upload(other, `{"river": 3}`)
  expect other.is_visible("That file isn't a plan from this page.") and other.is_disabled("Undo")
  upload(other, download_plan(tab))
  expect other.is_visible("Ford floods for 2 hours")
}

test "a file whose limit is below its steady outflow is refused" {
  tab = open_with(fork())
  text = json.encode(limited_to(150)).replace(`"limit":150`, `"limit":9`)
  upload(tab, text)
  expect complaints(tab) == ["That file isn't a plan from this page."] and tab.is_disabled("Undo")
}

test "the week can begin on any day, and a blank date changes nothing" {
  tab = open_with(fork())
  enter(tab, "Week of", "2027-12-31")
  enter(tab, "Week of", "")
  expect tab.texts(css(".day b"))[..2] == ["Fri 31 Dec", "Sat 1 Jan"]
  expect warnings(tab) == ["Sat 07:00–09:00 (2 h)"]
}

test "the last week that can be chosen begins on 24 December 9999" {
  tab = open_with(fork())
  enter(tab, "Week of", "9999-12-25")
  expect complaints(tab) == ["A week can't begin after 24 December 9999."]
  expect tab.texts(css(".day b"))[0] == "Mon 1 Mar"
  tab.click("Edit Ford")
  expect tab.value("Week of") == "2027-03-01"
  enter(tab, "Week of", "9999-12-24")
  expect tab.texts(css(".day b")).join(", ")
    == "Fri 24 Dec, Sat 25 Dec, Sun 26 Dec, Mon 27 Dec, Tue 28 Dec, Wed 29 Dec, Thu 30 Dec"
}

test "a refused date takes back the parts of it that were typed, but not an earlier entry" {
  tab = open_with(fork())
  enter(tab, "Week of", "2028-06-05")
  tab.click("Edit Ford")
  tab.focus("Week of")

  // The parts are the month, the day and the year.
  for digit in each("12319999", "010110000").chars { tab.press("{digit}") }
  expect complaints(tab) == ["A week can't begin after 24 December 9999."]
  tab.click("Edit Mouth")
  expect tab.value("Week of") == "2028-06-05"
}

type WayIn = field | file | browser

test "however a late date comes in, no plan is lost, and no day is mislabeled without a word" {
  set_time_limit(180s)
  way = each(WayIn.field, WayIn.file, WayIn.browser)
  day = each(23, 24, 25, 26, 31)
  late = Plan { ..fork(), first_day: time.Date { year: 9999, month: 12, day } }
  tab = open_with(if way == :browser { late } else { fork() })
  if way == :field {
    enter(tab, "Week of", "{late.first_day}")
    tab.click("Edit Ford")
  }

  if way == :file { upload(tab, json.encode(late)) }

  // A plan that the browser already has is never refused, since there may be no other copy.
  kept = if day <= 24 or way == :browser { late } else { fork() }
  expect tab.stored(:local, "plan") == json.encode(kept)
  expect tab.value("Week of") == "{kept.first_day}" and tab.is_visible("Ford floods for 2 hours")
  expect complaints(tab).count(it => it.contains("24 December 9999")) == Int(day > 24)
  if day <= 24 or way != :browser {
    expect tab.texts(css(".day b")).map(it => it.split(' ').list()[1].to_int() else 0)
      == List.filled_by(7, n => kept.first_day.day + n)
  }
}

test "a damaged plan in the browser is reported" {
  tab = open_tab("/")
  tab.store(:local, "plan", "[")
  tab.reload()
  expect tab.is_visible("The plan that this browser kept couldn't be read, so this is the example.")
}

test "the spreadsheet has each hour's flows, levels and warnings" {
  tab = open_with(fork())
  rows = download_figures(tab).lines().map(line => "{line}")
  expect rows.size == 169 and rows[0].contains("Ford flow (m3/s),Ford warning,Mouth flow (m3/s)")
  expect rows[32] == "2027-03-02 07:00,0.0,3560000,0.0,3848000,190.0,yes,10.0,2952000,1152000"
}

test "the files of a week that has been moved on have its own dates and figures" {
  tab = moved_on(two_dams(monday), 2)
  _ = download_plan(tab)
  sheet = download_figures(tab)
  expect tab.downloads().map(it => it.name)
    == ["releases-2027-03-03.json", "forecast-2027-03-03.csv"]

  rows = sheet.lines().map(line => line.split(',').list())
  expect rows.size == 169
    and rows[1][0] == "2027-03-03 00:00"
    and rows[168][0] == "2027-03-09 23:00"
  expect rows[8][0] == "2027-03-03 07:00"
  for (heading, cell) in [
    ("Alder Dam stored (m3)", "16806000"),
    ("Heron Dam stored (m3)", "7113600"),
    ("Kingsbridge flow (m3/s)", "402.8"),
    ("Kingsbridge warning", "yes"),
  ] {
    expect rows[8][rows[0].find(heading) else panic("there's no {heading}")] == cell
  }
}
