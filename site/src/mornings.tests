import json
import test_tabs { BrowserTab, css, open_tab }
import time
import ./examples { two_dams }
import ./pages {
  another_browser, complaints, described, download_plan, enter, figures, moved_on, notices,
  open_with, outflow_limit, river_is_fixed, upload, warnings,
}
import ./rules/fixtures {
  days_later, fork, limited_to, monday, over_midnight, through_an_empty_dam,
}
import ./rules/plan { Plan }
import ./rules/river { Dam }

with test_tabs

const carrying = "This week carries water from earlier days."

// The figure that follows "the" in a sentence about what something begins with.
fn beginning(tab: BrowserTab, selector: Str) -> Text {
  words = tab.texts(css(selector))[0].words().list()
  words[(words.find("the") else panic("there's no such figure")) + 1]
}

fn midnight_volume(tab: BrowserTab, dam: Str) -> Text {
  tab.click("Edit {dam}")
  beginning(tab, ".carried-volume")
}

fn traced(tab: BrowserTab) -> Text {
  tab.texts(css(".traced .share > span:not(.muted), .departures p:not(.muted)")).join(" | ")
}

fn expect_wednesdays_example(tab: BrowserTab) {
  days = tab.texts(css(".day b"))
  expect days[0] == "Wed 3 Mar" and days[6] == "Tue 9 Mar" and tab.is_visible(carrying)
  expect midnight_volume(tab, "Alder Dam") == "16,747,200"
    and midnight_volume(tab, "Heron Dam") == "11,980,800"
  expect beginning(tab, ".account p") == "49,245,688"
  expect tab.count(css(".block")) == 1
    and described(tab, 1) == "Release B, 170 m³/s, Wed 00:00–08:00"
  expect warnings(tab) == ["Wed 03:00–14:00 (11 h)"]
  tab.click("Peak of 402.8 m³/s at Kingsbridge, Wed 07:00")
  expect traced(tab)
    == "Release A | 189.8 | Left Alder Dam 1 Mar 20:00 – 2 Mar 14:00 | Release B | 170.0 | Left Heron Dam 2 Mar 18:00 – Wed 05:00"
  tab.click("Edit Millbrook")
  expect tab.value(figures) == "8 8 8 8 9 16 30 36 27 18 12 9"
  tab.click("Edit Saltmarsh")
  expect tab.value(figures) == "6"
}

test "the first example's flood is still there on Wednesday, and after a reload or in a file" {
  set_time_limit(120s)
  tab = moved_on(two_dams(monday), 2)
  expect tab.texts(css(".inspector h2")) == ["Kingsbridge, Wed 07:00–08:00"]
  expect_wednesdays_example(tab)
  tab.reload()
  expect_wednesdays_example(tab)

  other = another_browser()
  upload(other, download_plan(tab))
  expect_wednesdays_example(other)
}

test "two Undos give back Monday's plan, which carries nothing" {
  tab = moved_on(two_dams(monday), 2)
  for _ in 0..2 { tab.click("Undo") }
  expect tab.stored(:local, "plan") == json.encode(two_dams(monday)) and tab.is_disabled("Undo")
  expect not tab.is_visible(carrying) and not tab.is_visible("Start afresh")
}

test "deleting a block stops only the water that hasn't left, and its letter stays taken" {
  tab = moved_on(two_dams(monday), 2)
  tab.press_in(css("#release-1"), "delete")
  expect tab.count(css(".block")) == 0 and warnings(tab) == ["Wed 03:00–08:00 (5 h)"]
  tab.click("Peak of 359.3 m³/s at Kingsbridge, Wed 05:00")
  expect traced(tab).contains("Release B | 127.5")
  tab.click("Add a release at Heron Dam")
  expect tab.texts(css(".inspector h2")) == ["Release C from Heron Dam"]
}

test "the rest of a release can be slid away from the part that has left" {
  tab = moved_on(over_midnight(), 1)
  expect midnight_volume(tab, "Upper") == "2,696,000"
    and beginning(tab, ".account p") == "5,216,000"
  expect described(tab, 0) == "Release A, 200 m³/s, Tue 00:00–02:00"
  expect warnings(tab) == ["Wed 04:00–08:00 (4 h)"]
  tab.focus(css("#release-0"))
  tab.type("Starts", "Tue 10:00")
  expect warnings(tab) == ["Wed 04:00–06:00 (2 h)", "Wed 16:00–18:00 (2 h)"]
  tab.click("Wed 04:00–06:00 (2 h)")
  expect traced(tab) == "Release A | 200.0 | Left Upper 1 Mar 22:00–23:00"
  tab.click("Wed 16:00–18:00 (2 h)")
  expect traced(tab) == "Release A | 200.0 | Left Upper Tue 10:00–11:00"
}

fn fords_readings(tab: BrowserTab, hours: [Int]) -> Text {
  hours
    .map(hour => {
      tab.type("Hour", "{hour}")
      tab.texts(css(".reading"))[1].replace(" m³/s", "")
    })
    .join(" ")
}

test "a new steady outflow applies from the week's first hour" {
  tab = moved_on(over_midnight(), 1)
  tab.click("Edit Upper")
  enter(tab, "Steady outflow, m³/s", "0")
  expect fords_readings(tab, [0, 27, 28, 29, 30, 31, 32, 167])
    == "10.0 10.0 210.0 210.0 200.0 200.0 0.0 0.0"
}

test "a measured level replaces the midnight volume, and a new capacity doesn't" {
  tab = moved_on(over_midnight(), 1)
  tab.click("Edit Upper")
  enter(tab, "Percent full at the start", "40")
  expect beginning(tab, ".account p") == "6,520,000"
  tab.click("Undo")
  enter(tab, "Capacity, million m³", "2.5")
  expect complaints(tab).size == 1 and tab.value("Capacity, million m³") == "10.00"
  enter(tab, "Capacity, million m³", "3")
  expect midnight_volume(tab, "Upper") == "2,696,000"
    and tab.has_text(css(".carried-volume"), "90% full")
}

fn limited_over_midnight() -> Plan {
  var limited = over_midnight()
  limited.river.places[0].kind = limited_to(150).river.places[0].kind
  limited.river.places[1].kind = :town(180)
  limited
}

test "a limit outlasts the next day, a reload, a file and starting afresh" {
  set_time_limit(120s)
  tab = moved_on(limited_over_midnight(), 1)
  expect midnight_volume(tab, "Upper") == "14,128,000"
  expect notices(tab)
    == ["Held to 150 m³/s for 2 h, first at Tue 00:00.", "Release A is 432,000 m³ short."]
  expect fords_readings(tab, [27, 28, 29, 30, 31, 32]) == "10.0 150.0 150.0 150.0 150.0 10.0"
  tab.reload()
  tab.click("Edit Upper")
  expect tab.value(outflow_limit) == "150"

  other = another_browser()
  upload(other, download_plan(tab))
  other.click("Edit Upper")
  expect other.value(outflow_limit) == "150"
  other.click("Start afresh")
  expect other.value(outflow_limit) == "150" and not other.is_visible(carrying)
}

test "a new limit applies from the week's first hour, and not to water that has left" {
  tab = moved_on(limited_over_midnight(), 1)
  tab.click("Edit Upper")
  enter(tab, outflow_limit, "60")
  expect fords_readings(tab, [27, 28, 29, 30, 31, 32]) == "10.0 150.0 150.0 60.0 60.0 10.0"
  expect complaints(tab).is_empty() and midnight_volume(tab, "Upper") == "14,128,000"
}

type Alteration = travel | smoothing | reroute | branch | divide | remove

test "each change to the river is refused while it carries water, and the field goes back" {
  set_time_limit(120s)
  tab = moved_on(fork(), 1)
  tuesday = tab.stored(:local, "plan")
  tab.click("Edit South")
  match each(Alteration.travel, :smoothing, :reroute, :branch, :divide, :remove) {
    :travel => enter(tab, "Travel, h", "5")
    :smoothing => enter(tab, "Smoothing, h", "9")
    :reroute => tab.type("Flows to", "Mouth")
    :branch => for label in ["Branch above", "A dam"] { tab.click(label) }
    :divide => for label in ["Add below", "A gauge"] { tab.click(label) }
    :remove => tab.click("Remove South")
  }

  expect complaints(tab) == [river_is_fixed] and tab.count(css("[data-kind]")) == 1
  expect tab.stored(:local, "plan") == tuesday
  expect ["Travel, h", "Smoothing, h", "Flows to"].map(field => tab.value(field)) == ["6", "1", "0"]
}

test "starting afresh names the town that loses hours, frees the river, and can be undone" {
  tab = moved_on(over_midnight(), 1)
  tab.click("Edit Upper")
  enter(tab, "Travel, h", "5")
  for label in ["Add below", "A gauge"] { tab.click(label) }
  expect complaints(tab).has(river_is_fixed) and tab.count(css(".lane")) == 2

  tab.click("Start afresh")
  expect midnight_volume(tab, "Upper") == "2,696,000"
    and beginning(tab, ".account p") == "3,776,000"
  expect warnings(tab) == ["Wed 06:00–08:00 (2 h)"] and not tab.is_visible(carrying)
  expect tab.is_visible(
    "Started afresh, with a steady past. Warning hours were lost at Ford. Undo brings them back."
  )
  enter(tab, "Travel, h", "5")
  expect warnings(tab) == ["Tue 05:00–07:00 (2 h)"]
  for _ in 0..2 { tab.click("Undo") }
  expect warnings(tab) == ["Wed 04:00–08:00 (4 h)"] and tab.is_visible(carrying)
}

test "the keyboard can undo starting afresh, though its button has gone" {
  tab = moved_on(over_midnight(), 1)
  tab.press_in("Start afresh", "enter")
  expect not tab.is_visible(carrying)
  tab.press("ctrl+z")
  expect tab.is_visible(carrying)
}

test "two tabs take turns moving one plan on, and neither's Undo erases the other's day" {
  first = moved_on(over_midnight(), 1)
  second = open_tab("/")
  second.click("Next day")
  expect first.value("Week of") == "2027-03-03" and first.is_disabled("Undo")
  expect warnings(first) == ["Wed 04:00–08:00 (4 h)"]
}

test "starting afresh says so if no town loses any hours" {
  tab = moved_on(over_midnight(), 3)
  tab.click("Start afresh")
  expect tab.is_visible("Started afresh, with a steady past. No town lost any warning hours.")
}

test "a letter is free again once its water has arrived" {
  (days, letter) = each((2, "B"), (3, "A"))
  tab = moved_on(over_midnight(), days)
  tab.click("Add a release at Upper")
  expect tab.texts(css(".inspector h2")) == ["Release {letter} from Upper"]
}

test "letters with no block count among the 26" {
  var busy = over_midnight()
  busy.releases =
    List.filled_by(26, id => plan.Release { ..busy.releases[0], id, start: 0, flow: 1 })
  tab = moved_on(busy, 1)
  tab.click("Add a release at Upper")
  expect tab.count(css(".block")) == 0
  expect tab.is_visible(
    "A plan can have up to 26 releases, counting those whose water is still on its way."
  )
}

test "a release that has ended is traced back over a lower dam, to the day before the week" {
  var chain = through_an_empty_dam(0)
  chain.river.places[1].kind = :dam(Dam { capacity: 1.00, percent_full: 100, steady: 0 })
  chain.releases[0].start = 19
  tab = moved_on(chain, 1)
  expect tab.count(css(".block")) == 0 and warnings(tab) == ["Tue 01:00–05:00 (4 h)"]
  tab.type("Hour", "1")
  expect tab.texts(css(".inspector h2, .headline b")) == ["Ford, Tue 01:00–02:00", "200.0 m³/s"]
  expect traced(tab) == "Release A | 200.0 | Left Upper 1 Mar 19:00–20:00"
}

test "the week can be moved on to 24 December 9999, and no further" {
  tab = moved_on(Plan { ..fork(), first_day: time.Date { year: 9999, month: 12, day: 23 } }, 1)
  last = tab.stored(:local, "plan")
  expect tab.value("Week of") == "9999-12-24" and complaints(tab).is_empty()
  tab.click("Next day")
  expect complaints(tab) == ["A week can't begin after 24 December 9999."]
  expect tab.stored(:local, "plan") == last
}

test "a file whose carried water doesn't fit its river is refused" {
  tab = open_with(fork())
  text = json.encode(days_later(over_midnight(), 1)).replace(`"origin":3`, `"origin":0`)
  upload(tab, text)
  expect complaints(tab) == ["That file isn't a plan from this page."] and tab.is_disabled("Undo")
}
