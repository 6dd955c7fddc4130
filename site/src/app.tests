import test_tabs { css, open_tab }

with test_tabs

test "the page opens on the example river" {
  tab = open_tab("/")
  expect tab.texts(css(".place-name"))
    == ["Alder Dam", "Millbrook", "Heron Dam", "Kingsbridge", "Saltmarsh"]
}
