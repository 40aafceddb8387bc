// Working this sheet backward takes seconds, so a test runs out of time if that's done at each key.
import json
import test_tabs { BrowserTab, css, open_tab }
import ./rules/fixtures { vats_in_a_row }

with test_tabs

// The last of its five vats is short.
fn open_large_sheet() -> BrowserTab {
  tab = open_tab("/")
  tab.store_file("sheets/large", json.encode(vats_in_a_row([1.5, 1.5, 1.5, 1.5, 1.5])).bytes)
  expect tab.count(css(".kind-vat")) == 5 and tab.count(css(".lacking")) == 1
  tab
}

test "a note can be typed on a large sheet" {
  set_time_limit(90s)
  note = "Slow to set this morning, so the curd was cut ten minutes late."
  tab = open_large_sheet()
  tab.type("Notes", note)
  expect tab.value("Notes") == note
}
