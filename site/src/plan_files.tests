import test_tabs { css, open_tab }
import ./examples { two_dams }
import ./pages {
  another_browser, complaints, download_figures, download_plan, moved_on, open_with, upload,
}
import ./rules/fixtures { fork, limited_to, monday }

with test_tabs

test "an example replaces the plan, until that's undone" {
  tab = open_with(fork())
  tab.click("New")
  tab.click("A chain of dams")
  expect tab.texts(css(".verdict"))[0].starts_with("Stanford floods")
  tab.click("New")
  tab.click("A river of your own")
  expect tab.is_visible("Drag here to draw a release")
  for _ in 0..2 { tab.click("Undo") }
  expect tab.is_visible("Ford floods for 2 hours")
}

test "a saved plan opens again, and another file changes nothing" {
  tab = open_with(fork())
  other = another_browser()
  upload(other, `{"river": 3}`)
  expect other.is_visible("That file isn't a plan from this page.") and other.is_disabled("Undo")
  upload(other, download_plan(tab))
  expect other.is_visible("Ford floods for 2 hours")
}

test "a file whose limit is below its steady outflow is refused" {
  tab = open_with(fork())
  text = json.encode(limited_to(150)).replace(`"limit":150`, `"limit":9`)
  upload(tab, text)
  expect complaints(tab) == ["That file isn't a plan from this page."] and tab.is_disabled("Undo")
}

test "a damaged plan in the browser is reported" {
  tab = open_tab("/")
  tab.store(:local, "plan", "[")
  tab.reload()
  expect tab.is_visible("The plan that this browser kept couldn't be read, so this is the example.")
}

test "the spreadsheet has each hour's flows, levels and warnings" {
  tab = open_with(fork())
  rows = download_figures(tab).lines().map(line => "{line}")
  expect rows.size == 169 and rows[0].contains("Ford flow (m3/s),Ford warning,Mouth flow (m3/s)")
  expect rows[32] == "2027-03-02 07:00,0.0,3560000,0.0,3848000,190.0,yes,10.0,2952000,1152000"
}

test "the files of a week that has been moved on have its own dates and figures" {
  tab = moved_on(two_dams(monday), 2)
  _ = download_plan(tab)
  sheet = download_figures(tab)
  expect tab.downloads().map(it => it.name)
    == ["releases-2027-03-03.json", "forecast-2027-03-03.csv"]

  rows = sheet.lines().map(line => line.split(',').list())
  expect rows.size == 169
    and rows[1][0] == "2027-03-03 00:00"
    and rows[168][0] == "2027-03-09 23:00"
  expect rows[8][0] == "2027-03-03 07:00"
  for (heading, cell) in [
    ("Alder Dam stored (m3)", "16806000"),
    ("Heron Dam stored (m3)", "7113600"),
    ("Kingsbridge flow (m3/s)", "402.8"),
    ("Kingsbridge warning", "yes"),
  ] {
    expect rows[8][rows[0].find(heading) else panic("there's no {heading}")] == cell
  }
}
