import test_tabs { BrowserTab, css, open_tab, role }
import ./reading { box, enter, tag }

with test_tabs

const curd = "Actual kg of Curd from Tomme vat"
const cream = "Actual kg of Cream from Separator"

fn next_morning(tab: BrowserTab) { tab.click("Next morning") }

// Writes each weight on a day of its own, and leaves the next day's sheet open.
fn weigh_daily(tab: BrowserTab, blank: Str, weights: [Str]) {
  for weight in weights {
    enter(tab, blank, weight)
    next_morning(tab)
  }
}

fn three_days() -> BrowserTab {
  tab = open_tab("/")
  weigh_daily(tab, curd, ["64.60", "63.60", "64.10"])
  tab
}

fn choose(tab: BrowserTab, name: Str) { tab.click(css("[role=tab]", showing: name)) }
fn counts(tab: BrowserTab) -> List<Text> { tab.texts(role(:tab)) }
fn rows(tab: BrowserTab) -> List<Text> { tab.texts(css(".past-makes tbody tr:has(button)")) }

const three_rows: List<Text> = [
  "Mar 3, 2027 586.29 64.10 10.93 44.03%",
  "Mar 2, 2027 586.29 63.60 10.85 43.59%",
  "Mar 1, 2027 586.29 64.60 11.02 44.46%",
]

test "three days of curd are listed for the vat, and for no other box" {
  tab = three_days()
  tab.click("Past makes")
  expect counts(tab) == ["Separator 0", "Tomme vat 3", "Cave 0", "Churn 0", "Whey kettle 0"]
  expect rows(tab) == three_rows
  choose(tab, "Churn")
  expect rows(tab).is_empty() and tab.has_text(css(".history"), "Churn has no past makes.")
}

test "a day opens its sheet, which lists only the days before it" {
  tab = three_days()
  tab.click("Past makes")
  tab.click("Open Mar 3, 2027")
  expect tab.value(curd) == "64.10" and tab.count(css("dialog")) == 0
  tab.click("Past makes")
  expect rows(tab) == three_rows[1..]
}

test "a box's card opens its own makes, which go by its other rates as they are now" {
  tab = three_days()
  tab.click(box("Cave"))
  tab.click("Past makes of Cave")
  expect tab.has_text(css(".history"), "Cave has no past makes.")
  tab.click("Close")
  tab.click(box("Tomme vat"))
  enter(tab, "Fat recovered", "88")
  tab.click("Past makes of Tomme vat")
  expect rows(tab).map(row => row.cut_last(' ').1 else "") == ["45.03%", "44.60%", "45.46%"]
  tab.click("Close")
  tab.click(box("Milk to skim"))
  expect not tab.has_text(css(".inspector"), "Past makes")
}

test "each box is judged by what really reached it that day" {
  tab = open_tab("/")
  enter(tab, "Actual kg of Milk from Morning milk", "560")
  enter(tab, curd, "60.00")
  weigh_daily(tab, "Actual kg of Cheese from Cave", ["54.00"])
  weigh_daily(tab, "Actual kg of Whey from Tomme vat", ["510"])
  tab.click("Past makes")
  expect counts(tab) == ["Separator 0", "Tomme vat 1", "Cave 1", "Churn 0", "Whey kettle 0"]
  expect rows(tab) == ["Mar 1, 2027 547.20 60.00 10.96 44.19%"]
  choose(tab, "Cave")
  expect rows(tab) == ["Mar 1, 2027 60.00 54.00 90.00 10.00%"]
}

test "the churn doesn't learn the separator's difference again" {
  tab = open_tab("/")
  enter(tab, cream, "12.00")
  weigh_daily(tab, "Actual kg of Butter from Churn", ["6.45"])
  tab.click("Past makes")
  expect rows(tab) == ["Mar 1, 2027 130.31 12.00 9.21 44.83%"]
  choose(tab, "Churn")
  expect rows(tab) == ["Mar 1, 2027 12.00 6.45 53.75 81.75%"]
  tab.click("Open Mar 1, 2027")
  expect tab.has_text(css(".slip"), "The yield slipped most at Separator.")
  expect tab.texts(css(".mark.under")) == ["−1.45"]
}

test "a sheet with no such box says so" {
  tab = open_tab("/")
  tab.click("New sheet")
  tab.click("Blank sheet")
  tab.click("Past makes")
  expect tab.is_visible("This sheet has no separator, vat, kettle, churn or cave.")
}

test "looking at past makes changes nothing, whatever keys are pressed there" {
  tab = three_days()
  tab.click(box("Tomme vat"))
  enter(tab, "Fat recovered", "88")
  tab.click(each("Past makes of Tomme vat", "Past makes"))
  choose(tab, "Cave")
  for key in ["delete", "backspace", "right", "escape"] { tab.press(key) }
  expect tab.count(css("dialog")) == 0
  expect tag(tab, "Curd from Tomme vat").starts_with("65.25 kg")
  tab.click("Undo")
  expect tag(tab, "Curd from Tomme vat").starts_with("66.44 kg") and tab.is_disabled("Undo")
}
