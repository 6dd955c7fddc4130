import json
import test_tabs { BrowserTab, css }
import ../examples { two_dams }
import ../pages { complaints, enter, moved_on, open_with, upload, warnings }
import ../rules/fixtures { days_later, fork, limited_to, monday, over_midnight }
import ../rules/plan { Plan }

with test_tabs

const date_is_fixed = "The date can't be changed while the week carries water from earlier days. Press “Next day” to move the week on, or “Start afresh” first."

test "the week can begin on any day, and a blank date changes nothing" {
  tab = open_with(fork())
  enter(tab, "Week of", "2027-12-31")
  enter(tab, "Week of", "")
  expect tab.texts(css(".day b"))[..2] == ["Fri 31 Dec", "Sat 1 Jan"]
  expect warnings(tab) == ["Sat 07:00–09:00 (2 h)"]
}

test "the last week that can be chosen begins on 24 December 9999" {
  tab = open_with(fork())
  enter(tab, "Week of", "9999-12-25")
  expect complaints(tab) == ["A week can't begin after 24 December 9999."]
  expect tab.texts(css(".day b"))[0] == "Mon 1 Mar"
  tab.click("Edit Ford")
  expect tab.value("Week of") == "2027-03-01"
  enter(tab, "Week of", "9999-12-24")
  expect tab.texts(css(".day b")).join(", ")
    == "Fri 24 Dec, Sat 25 Dec, Sun 26 Dec, Mon 27 Dec, Tue 28 Dec, Wed 29 Dec, Thu 30 Dec"
}

test "a refused date takes back the parts of it that were typed, but not an earlier entry" {
  tab = open_with(fork())
  enter(tab, "Week of", "2028-06-05")
  tab.click("Edit Ford")
  tab.focus("Week of")

  // The parts are the month, the day and the year.
  for digit in each("12319999", "010110000").chars { tab.press("{digit}") }
  expect complaints(tab) == ["A week can't begin after 24 December 9999."]
  tab.click("Edit Mouth")
  expect tab.value("Week of") == "2028-06-05"
}

test "a refused date goes back even to a late one that the browser had kept" {
  late = Plan { ..fork(), first_day: time.Date { year: 9999, month: 12, day: 26 } }
  tab = open_with(late)
  tab.focus("Week of")
  tab.press("down")
  expect tab.value("Week of") == "9999-11-26"
  tab.press("up")
  expect tab.stored(:local, "plan") == json.encode(late)
}

type WayIn = field | file | browser

test "however a late date comes in, no plan is lost, and no day is mislabeled without a word" {
  set_time_limit(180s)
  way = each(WayIn.field, WayIn.file, WayIn.browser)
  day = each(23, 24, 25, 26, 31)
  late = Plan { ..fork(), first_day: time.Date { year: 9999, month: 12, day } }
  tab = open_with(if way == :browser { late } else { fork() })
  if way == :field {
    enter(tab, "Week of", "{late.first_day}")
    tab.click("Edit Ford")
  }

  if way == :file { upload(tab, json.encode(late)) }

  // A plan that the browser already has is never refused, since there may be no other copy.
  kept = if day <= 24 or way == :browser { late } else { fork() }
  expect tab.stored(:local, "plan") == json.encode(kept)
  expect tab.value("Week of") == "{kept.first_day}" and tab.is_visible("Ford floods for 2 hours")
  expect complaints(tab).count(it => it.contains("24 December 9999")) == Int(day > 24)
  if day <= 24 or way != :browser {
    expect tab.texts(css(".day b")).map(it => it.split(' ').list()[1].to_int() else 0)
      == List.filled_by(7, n => kept.first_day.day + n)
  }
}

// There's one message, however many keys were refused. Its button's label comes after it.
fn refuses_the_date(tab: BrowserTab) -> Bool {
  complaints(tab) is [only] and only.starts_with("{date_is_fixed} OK")
}

test "a new date is refused while the week carries water, and taken after starting afresh" {
  set_time_limit(120s)
  tab = moved_on(two_dams(monday), 2)
  for date in ["2027-03-04", "2027-03-02", "2027-03-04"] {
    enter(tab, "Week of", date)
    expect warnings(tab) == ["Wed 03:00–14:00 (11 h)"]
    expect refuses_the_date(tab) and tab.value("Week of") == "2027-03-03"
    tab.reload()
  }

  tab.click("Start afresh")
  enter(tab, "Week of", "2027-03-04")
  expect tab.texts(css(".day b"))[0] == "Thu 4 Mar" and complaints(tab).is_empty()
}

test "a week that has been moved on refuses a new date even if its river has no water at all" {
  tab = moved_on(Plan { ..limited_to(150, percent_full: 0, steady: 0), releases: [] }, 1)
  expect tab.texts(css(".account dd")) == ["0 m³", "0 m³", "0 m³"]
  enter(tab, "Week of", "2027-03-05")
  expect refuses_the_date(tab) and tab.value("Week of") == "2027-03-02"
}

// The field's parts are the month, the day and the year.
test "no keys in the date's field move carried water, or leave another date showing" {
  set_time_limit(180s)
  keys = each(
    "up",
    "right down",
    "right right up",
    "right right 9",
    "0 6 0 4",
    "1 2 3 1 9 9 9 9 9",
    "backspace",
  )
  tab = moved_on(over_midnight(), 1)
  tuesday = tab.stored(:local, "plan")
  tab.focus("Week of")
  for key in keys.words() { tab.press(key) }
  expect tab.stored(:local, "plan") == tuesday
  expect refuses_the_date(tab) and tab.value("Week of") == "2027-03-02"
}

test "taking back a half-typed date doesn't move the water that another tab has just carried over" {
  tab = open_with(over_midnight())
  tab.press_in("Week of", "up")
  tuesday = json.encode(days_later(over_midnight(), 1))
  tab.store(:local, "plan", tuesday)
  tab.type("Week of", "9999-12-31")
  expect tab.stored(:local, "plan") == tuesday and refuses_the_date(tab)
}
