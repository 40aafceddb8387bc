// Working this sheet backward takes seconds, so a test runs out of time if that's done at each key.
import test_tabs { BrowserTab, css, open_tab }
import ./helpers { enter, fill, open_sheet, store }
import ./rules/fixtures { first, vats_in_a_row }

with test_tabs

// The last of its five vats is short.
fn open_large_sheet() -> BrowserTab {
  tab = open_sheet(vats_in_a_row([1.5, 1.5, 1.5, 1.5, 1.5]))
  expect tab.count(css(".kind-vat")) == 5 and tab.count(css(".lacking")) == 1
  tab
}

test "a note can be typed on a large sheet" {
  set_time_limit(90s)
  note = "Slow to set this morning, so the curd was cut ten minutes late."
  tab = open_large_sheet()
  tab.type("Notes", note)
  expect tab.value("Notes") == note
}

test "no change that leaves the predictions alone has to wait for them" {
  set_time_limit(90s)
  tab = open_large_sheet()
  tab.press_in(css(".kind-tank"), "enter")
  for day in 1..=6 {
    tab.press_in(css(".kind-tank"), "down")
    enter(tab, "Date", "2027-01-{day.zero_pad(2)}")
    for field in ["Title", "Name"] { enter(tab, field, "Day {day}") }
  }

  for weight in 995..=1000 { enter(tab, "Actual kg of Milk from Day 6", "{weight}") }
  expect tab.texts(css(".mark")) == ["✓"]
}

test "past makes with the same milk and settings are worked backward just once" {
  set_time_limit(180s)
  var sheet = vats_in_a_row([1.5, 1.5, 1.5, 1.5, 1.5])
  sheet.weigh(first(fixtures.named(sheet, "Separator")), 80)
  tab = open_tab("/")
  for number in 1..=31 {
    sheet.day = fixtures.day(number)
    store(tab, "{number}", sheet)
  }

  tab.click("Past makes")
  expect tab.count(css(".past-makes tbody button")) == 30 and tab.is_visible("Use 50.00%")
}

test "filling in a large sheet doesn't work it backward again" {
  set_time_limit(90s)
  tab = open_large_sheet()
  for _ in 0..8 {
    tab.click(fill)
    expect tab.count(css(".blank.penciled")) == 29
    tab.click("Undo")
  }
}
