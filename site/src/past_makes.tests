import test_tabs { BrowserTab, css, open_blank_tab, open_tab, role }
import ./helpers {
  box, brie_and_wheel, butter, cheese, cream, curd, enter, milk, open_recipe, start_recipe, tag,
  whey,
}

with test_tabs

fn next_morning(tab: BrowserTab) { tab.click("Next morning") }

// Writes each weight on a day of its own, and leaves the next day's sheet open.
fn weigh_daily(tab: BrowserTab, blank: Str, weights: [Str]) {
  for weight in weights {
    enter(tab, blank, weight)
    next_morning(tab)
  }
}

fn three_days() -> BrowserTab {
  tab = open_tab("/")
  weigh_daily(tab, curd, ["64.60", "63.60", "64.10"])
  tab
}

fn choose(tab: BrowserTab, name: Str) { tab.click(css("[role=tab]", showing: name)) }
fn counts(tab: BrowserTab) -> List<Text> { tab.texts(role(:tab)) }
fn rows(tab: BrowserTab) -> List<Text> { tab.texts(css(".past-makes tbody tr:has(button)")) }

fn own_rates(tab: BrowserTab) -> List<Text> {
  tab.texts(css(".past-makes tr:has(button) > :last-child"))
}

fn offer(tab: BrowserTab) -> Text { tab.texts(css(".offer > *")).join(" ") }

fn turn_to(tab: BrowserTab, day: Str) {
  tab.click("Make book")
  tab.click("Open Tomme, butter and ricotta, {day}, 2027")
}

const three_rows: List<Text> = [
  "Mar 3, 2027 586.29 64.10 10.93 44.03%",
  "Mar 2, 2027 586.29 63.60 10.85 43.59%",
  "Mar 1, 2027 586.29 64.60 11.02 44.46%",
]

test "three days of curd are listed for the vat, and for no other box" {
  tab = three_days()
  tab.click("Past makes")
  expect counts(tab) == ["Separator 0", "Tomme vat 3", "Cave 0", "Churn 0", "Whey kettle 0"]
  expect rows(tab) == three_rows
  choose(tab, "Churn")
  expect rows(tab).is_empty() and tab.has_text(css(".history"), "Churn has no past makes.")
}

test "three days of ricotta open at the kettle, and its offer predicts the middle one" {
  tab = open_tab("/")
  weigh_daily(tab, "Actual kg of Ricotta from Whey kettle", ["15.50", "16.00", "15.00"])
  tab.click("Past makes")
  expect tab.texts(css("[role=tab][aria-selected=true]")) == ["Whey kettle 3"]
  expect tab.texts(css(".history h3")) == ["Moisture in the ricotta"]
  expect rows(tab) == [
    "Mar 3, 2027 516.92 15.00 2.90 71.86%",
    "Mar 2, 2027 516.92 16.00 3.10 73.62%",
    "Mar 1, 2027 516.92 15.50 3.00 72.76%",
  ]
  tab.click("Use 72.76%")
  tab.click("Close")
  expect tag(tab, "Ricotta from Whey kettle").starts_with("15.50 kg")
}

test "light whey doesn't teach the cave that it dries more" {
  tab = open_tab("/")
  for _ in 0..3 {
    enter(tab, whey, "500")
    weigh_daily(tab, cheese, ["61.13"])
  }

  tab.click("Past makes")
  choose(tab, "Cave")
  expect rows(tab) == [3, 2, 1].map(day => "Mar {day}, 2027 66.44 61.13 92.01 7.99%")
  expect tab.is_visible("Use 7.99%")
}

test "a day opens its sheet, which lists only the days before it" {
  tab = three_days()
  tab.click("Past makes")
  tab.click("Open Mar 3, 2027")
  expect tab.value(curd) == "64.10" and tab.count(css("dialog")) == 0
  tab.click("Past makes")
  expect rows(tab) == three_rows[1..]
  expect offer(tab) == "It needs 1 more make with an own rate before one is offered."
}

test "a box's card opens its own makes, which go by its other rates as they are now" {
  tab = three_days()
  tab.click(box("Cave"))
  tab.click("Past makes of Cave")
  expect tab.has_text(css(".history"), "Cave has no past makes.")
  tab.click("Close")
  tab.click(box("Tomme vat"))
  enter(tab, "Fat recovered", "88")
  tab.click("Past makes of Tomme vat")
  expect own_rates(tab) == ["45.03%", "44.60%", "45.46%"] and tab.is_visible("Use 45.03%")
  tab.click("Close")
  tab.click(box("Milk to skim"))
  expect not tab.has_text(css(".inspector"), "Past makes")
}

test "each box is judged by what really reached it that day" {
  tab = open_tab("/")
  enter(tab, milk, "560")
  enter(tab, curd, "60.00")
  weigh_daily(tab, cheese, ["54.00"])
  weigh_daily(tab, whey, ["510"])
  tab.click("Past makes")
  expect counts(tab) == ["Separator 0", "Tomme vat 1", "Cave 1", "Churn 0", "Whey kettle 0"]
  expect rows(tab) == ["Mar 1, 2027 547.20 60.00 10.96 44.19%"]
  expect offer(tab).starts_with("It needs 2 more makes")
  choose(tab, "Cave")
  expect rows(tab) == ["Mar 1, 2027 60.00 54.00 90.00 10.00%"]
  expect offer(tab).starts_with("It needs 2 more makes")
}

test "the churn doesn't learn the separator's difference again" {
  tab = open_tab("/")
  enter(tab, cream, "12.00")
  weigh_daily(tab, butter, ["6.45"])
  tab.click("Past makes")
  expect rows(tab) == ["Mar 1, 2027 130.31 12.00 9.21 44.83%"]
  choose(tab, "Churn")
  expect rows(tab) == ["Mar 1, 2027 12.00 6.45 53.75 81.75%"]
  tab.click("Open Mar 1, 2027")
  expect tab.has_text(css(".slip"), "The yield slipped most at Separator.")
  expect tab.texts(css(".mark.under")) == ["−1.45"]
}

test "a sheet with no such box says so" {
  tab = open_recipe("Blank sheet")
  tab.click("Past makes")
  expect tab.is_visible("This sheet has no separator, vat, kettle, churn or cave.")
}

test "looking at past makes changes nothing, whatever keys are pressed there" {
  tab = three_days()
  tab.click(box("Tomme vat"))
  enter(tab, "Fat recovered", "88")
  tab.click(each("Past makes of Tomme vat", "Past makes"))
  choose(tab, "Cave")
  for key in ["delete", "backspace", "right", "escape"] { tab.press(key) }
  expect tab.count(css("dialog")) == 0
  expect tag(tab, "Curd from Tomme vat").starts_with("65.25 kg")
  tab.click("Undo")
  expect tag(tab, "Curd from Tomme vat").starts_with("66.44 kg") and tab.is_disabled("Undo")
}

test "using the offer sets that rate on the open sheet alone, until one Undo" {
  tab = three_days()
  tab.click("Past makes")
  expect offer(tab) == "The median of the 3 marked makes is 44.03%. Use 44.03%"
  tab.click("Use 44.03%")
  expect rows(tab) == three_rows
  expect offer(tab) == "Tomme vat already has 44.03%, the median of the 3 marked makes."
  tab.click("Close")
  expect tag(tab, "Curd from Tomme vat").starts_with("64.10 kg")
  expect tab.texts(css(".kind-product"))[0] == "Tomme 58.97 kg"
  expect tab.texts(css(".answer")) == ["Skim 130.31 kg of the 600.00 kg of milk."]
  tab.click("Undo")
  expect tag(tab, "Curd from Tomme vat").starts_with("66.44 kg") and tab.is_disabled("Undo")
  tab.click("Redo")
  next_morning(tab)
  expect tag(tab, "Curd from Tomme vat").starts_with("64.10 kg")
  for (day, weight) in [("Mar 1", "64.60"), ("Mar 2", "63.60"), ("Mar 3", "64.10")] {
    turn_to(tab, day)
    expect tag(tab, "Curd from Tomme vat").starts_with("66.44 kg") and tab.value(curd) == weight
  }
}

test "using the offer from a box's card fills its field, and keeps the focus in the dialog" {
  tab = three_days()
  tab.click(box("Tomme vat"))
  tab.click("Past makes of Tomme vat")
  tab.press_in("Use 44.03%", "enter")
  expect tab.is_focused(css("#offer"))
  tab.press("backspace")
  tab.click("Close")
  expect tab.value("Moisture in the curd") == "44.03" and tab.value("Fat recovered") == "91.00"
}

test "a weight that doesn't fit is left out of the offer, until it's corrected" {
  set_time_limit(120s)
  tab = three_days()
  weigh_daily(tab, curd, ["6.45", "645"])
  tab.click("Spring")
  enter(tab, "Weight of Morning milk", "500")
  weigh_daily(tab, curd, ["48.00"])
  tab.click("Past makes")
  expect rows(tab)[..3] == [
    "Mar 6, 2027 493.28 48.00 9.73 40.14%",
    "Mar 5, 2027 586.29 645.00 110.01 Weight doesn’t fit",
    "Mar 4, 2027 586.29 6.45 1.10 Weight doesn’t fit",
  ]
  expect rows(tab)[3..] == three_rows and tab.count(css(".past-makes .marked")) == 4
  expect tab.is_visible("Use 43.81%")
  tab.click("Open Mar 4, 2027")
  enter(tab, curd, "64.60")
  turn_to(tab, "Mar 7")
  tab.click("Past makes")
  expect tab.is_visible("Use 44.03%")
}

test "a separator's new rate has the targets worked out again, and leaves today's weight" {
  tab = open_recipe(brie_and_wheel)
  weigh_daily(tab, cream, ["17.95", "17.50", "18.40"])
  enter(tab, cream, "19.00")
  tab.click("Past makes")
  expect own_rates(tab) == ["43.91%", "46.17%", "45.01%"]
  tab.click("Use 45.01%")
  tab.click("Close")
  expect tab.texts(css(".answer"))
    == ["Skim 193.90 kg of the 650.00 kg of milk.", "Draw off 11.01 kg of the 17.79 kg of cream."]
  expect tab.count(css(".lacking")) == 0 and tab.value(cream) == "19.00"

  start_recipe(tab, "Tomme, butter and ricotta")
  enter(tab, "Date", "2027-03-09")
  tab.click("Past makes")
  expect counts(tab)[0] == "Separator 0"
}

test "the latest ten are marked, and a renamed box starts afresh" {
  set_time_limit(120s)
  tab = open_tab("/")
  for day in 1..=12 {
    weigh_daily(tab, curd, [if day <= 7 { "66.44" } else { "64.10" }])
  }

  tab.click("Past makes")
  expect own_rates(tab) == List<Text>.filled(5, "44.03%") + List<Text>.filled(7, "46.00%")
  expect tab.texts(css(".past-makes tr:has(.marked) button"))
    == List.filled_by(10, at => "Mar {12 - at}, 2027")
  expect tab.is_visible("Use 45.02%")
  tab.click("Close")

  tab.click(box("Tomme vat"))
  enter(tab, "Name", "Big vat")
  tab.click("Past makes of Big vat")
  expect counts(tab)[1] == "Big vat 0" and rows(tab).is_empty()
  tab.click("Close")
  tab.click("Undo")
  tab.click("Past makes")
  expect rows(tab).size == 12
  tab.click("Open Mar 8, 2027")
  tab.click("Past makes")
  expect rows(tab).size == 7
  expect offer(tab) == "Tomme vat already has 46.00%, the median of the 7 marked makes."
}

fn plotted(tab: BrowserTab, place: Int) -> Text {
  dot = css(".chart circle:nth-of-type({place})")
  ["cx", "cy"].map(name => tab.attribute(dot, name) else "").join(" ")
}

test "the chart has each own rate at its day, and a line at the open sheet's rate" {
  tab = three_days()
  weigh_daily(tab, curd, ["6.45", "64.10"])
  tab.click("Past makes")

  // The scale runs from 46% at the top to 43%.
  expect tab.texts(css(".chart text")) == ["46%", "43%"] and tab.count(css(".chart circle")) == 4
  expect [1, 2, 3, 4].map(at => plotted(tab, at))
    == ["100.0% 65.7%", "50.0% 65.7%", "25.0% 80.3%", "0.0% 51.3%"]
  expect tab.attribute(css(".chart .current"), "y1") == "0.0%"
  tab.click("Use 44.03%")
  expect tab.texts(css(".chart text")) == ["45%", "43%"]
  expect tab.attribute(css(".chart .current"), "y1") == "48.5%"
  expect tab.texts(css(".chart figcaption")) == ["This sheet has 44.03%"]
}

fn expect_all_in_view(tab: BrowserTab, width: Int) {
  tab.resize(width, 800)
  for part in ["[role=tab]", ".offer > *", ".chart", ".chart :is(circle, text)", ".past-makes td"] {
    expect tab.bounding_boxes(css(part)).all(it => it.x >= 0.0 and it.x + it.width <= F64(width))
  }

  for part in ["dialog", "[role=tablist]", ".past-makes", ".past-makes :is(td, th)"] {
    expect not tab.overflows_horizontally(css(part))
  }
}

test "on a phone, the rows' numbers, the chart and the offer are all in view" {
  set_time_limit(120s)
  tab = open_blank_tab()
  tab.add_touch_screen()
  tab.resize(390, 800)
  tab.visit("/")
  weigh_daily(tab, curd, ["64.60", "63.60", "64.10", "645"])
  tab.click("Past makes")
  expect rows(tab)[1..] == three_rows and tab.is_visible("Use 44.03%")
  for width in [320, 360, 600, 769, 390] { expect_all_in_view(tab, width) }

  tab.click("Close")
  enter(tab, "Weight of Morning milk", "100000")
  weigh_daily(tab, curd, ["10700", "100000"])
  tab.click("Past makes")
  expect_all_in_view(tab, 390)
}
