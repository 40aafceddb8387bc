// Past makes, as the book changes under it.
import json
import test_tabs { BrowserTab, css, open_tab }
import ./helpers { enter, restore, save_backup, store, tag }
import ./rules/fixtures { tomme_on }
import ./rules/process { Supply }
import ./rules/units { Hundredths }

with test_tabs

const vat = "Tomme vat"

fn weights(tab: BrowserTab) -> List<Text> { tab.texts(css(".past-makes .handwritten")) }

test "sheets of one day keep the order that they were started in, through a backup too" {
  tab = open_tab("/")
  for started in [3, 1, 6, 2, 5, 4] {
    store(tab, "{started}", tomme_on(1, [(vat, Hundredths(60 + started))]))
  }

  store(tab, "7", tomme_on(2))
  newest_first: List<Text> = ["66.00", "65.00", "64.00", "63.00", "62.00", "61.00"]
  tab.click("Past makes")
  expect weights(tab) == newest_first
  tab.click("Close")
  backup = save_backup(tab)

  phone = open_tab("/", browser: "phone")
  restore(phone, backup)
  phone.click("Past makes")
  expect weights(phone) == newest_first
}

test "a deleted sheet stops counting, and one from a backup counts" {
  tab = open_tab("/")
  restore(tab, json.encode([tomme_on(1, [(vat, 64.6)]), tomme_on(2, [(vat, 63.6)])]).bytes)
  tab.click("Next morning")
  restore(tab, json.encode([tomme_on(3, [(vat, 64.1)])]).bytes)
  tab.click("Past makes")
  expect weights(tab) == ["64.10", "63.60", "64.60"] and tab.is_visible("Use 44.03%")
  tab.click("Close")
  tab.click("Make book")
  tab.click("Delete Tomme, butter and ricotta, Jan 2, 2027")
  tab.click("Delete it")
  tab.click("Close")
  tab.click("Past makes")
  expect weights(tab) == ["64.10", "64.60"] and not tab.is_visible("Use 44.03%")
}

test "it follows another tab's changes while it's open, and saves nothing itself" {
  tab = open_tab("/")
  for day in 1..=4 { store(tab, "{day}", tomme_on(day, [(vat, 64.1)])) }
  tab.click("Past makes")
  expect tab.is_visible("Use 44.03%")
  expect ["1", "2", "3", "4"].map(key => tab.stored_file("sheets/{key}")?.text() else "")
    == [1, 2, 3, 4].map(day => json.encode(tomme_on(day, [(vat, 64.1)])))

  store(tab, "1", tomme_on(1, [(vat, 64.6)]))
  store(tab, "2", tomme_on(2, [(vat, 60), ("Morning milk", 560)]))
  expect weights(tab) == ["64.10", "60.00", "64.60"] and tab.is_visible("Use 44.19%")

  // The other tab changes the open sheet's recovery just before she presses the button.
  other = open_tab("/")
  other.click(css(".kind-vat"))
  enter(other, "Fat recovered", "88")
  tab.click(css(".offer button"))
  expect other.value("Moisture in the curd") == "45.19"
  expect tag(other, "Curd from Tomme vat").starts_with("64.28 kg")

  other.click("Remove this box")
  expect tab.count(css("[role=tab]")) == 4 and weights(tab).is_empty()
}

// No two days have the same milk, so each has to be worked backward for itself.
test "a year of sheets lists the latest 30" {
  set_time_limit(120s)
  year = List.filled_by(365, day => {
    var sheet = tomme_on(day - 364, [(vat, 64.1)])
    sheet.adjust(0, :tank(Supply { weight: Hundredths(236 + day), fat: 4.2, protein: 3.35 }))
    sheet
  })

  tab = open_tab("/")
  restore(tab, json.encode(year).bytes)
  tab.click("Next morning")
  tab.click("Past makes")
  rows = tab.texts(css(".past-makes tbody tr:has(button)"))
  expect rows.size == 30 and tab.count(css(".chart circle")) == 30
  expect rows[0] == "Dec 31, 2026 586.29 64.10 10.93 44.03%"
  expect rows[29] == "Dec 2, 2026 557.95 64.10 11.49 46.73%"
}
