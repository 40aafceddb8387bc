import test_tabs { BrowserTab, css, open_tab }
import ./helpers {
  cheese, curd, enter, fill, left, milk, open_recipe, restore, save_backup, tag, whey,
}

with test_tabs

const lines: List<Text> = [
  "Milk from Morning milk",
  "Milk drawn off from Milk to skim",
  "Milk left from Milk to skim",
  "Cream from Separator",
  "Skim milk from Separator",
  "Butter from Churn",
  "Buttermilk from Churn",
  "Curd from Tomme vat",
  "Whey from Tomme vat",
  "Cheese from Cave",
  "Ricotta from Whey kettle",
  "Spent whey from Whey kettle",
]

const above_the_vat = "600.00 130.31 469.69 13.45 116.60 6.43 6.89"
const as_predicted = "{above_the_vat} 66.44 516.92 61.13 16.89 489.69"
const with_light_curd = "{above_the_vat} 64.10 519.26 58.97 16.96 491.91"

// What's in the twelve blanks, with a dash for an empty one.
fn blanks(tab: BrowserTab) -> Text {
  values = lines.map(line => tab.value("Actual kg of {line}"))
  values.map(value => if value.is_empty() { "-" } else { value }).join(" ")
}

fn filled_after(blank: Str, weight: Str) -> BrowserTab {
  tab = open_tab("/")
  enter(tab, blank, weight)
  tab.click(fill)
  tab
}

test "an empty sheet gets twelve figures, and no prediction changes" {
  set_time_limit(120s)
  tab = open_tab("/")
  predictions = tab.texts(css(".predicted, .makeup, .accounts td"))
  tab.click(fill)
  expect tab.is_visible("Filled 12 blanks.") and blanks(tab) == as_predicted
  expect tab.count(css(".short, .unaccounted")) == 0 and tab.is_disabled(fill)
  expect tab.texts(css(".answer")) == ["Skim 130.31 kg of the 600.00 kg of milk."]
  expect tab.texts(css(".predicted, .makeup, .accounts td")) == predictions
}

test "light curd is still the slip, and one Undo takes back the other eleven" {
  set_time_limit(120s)
  tab = filled_after(curd, "64.10")
  expect tab.is_visible("Filled 11 blanks.") and blanks(tab) == with_light_curd
  expect tab.texts(css(".slip")) == [
    "The yield slipped most at Tomme vat. Curd is 2.34 kg (3.52%) under the 66.44 kg predicted.",
  ]

  if each(false, true) { tab.click("Undo") } else { tab.press("ctrl+z") }
  expect blanks(tab) == "- - - - - - - 64.10 - - - -" and tab.is_enabled(fill)
  tab.click("Redo")
  expect blanks(tab) == with_light_curd
}

test "the figures follow the tank's weight, and the predictions don't" {
  tab = filled_after(milk, "560")
  expect blanks(tab) == "560 121.62 438.38 12.55 108.82 6.00 6.43 62.01 482.46 57.05 15.76 457.05"
  expect tag(tab, "Curd from Tomme vat").starts_with("66.44 kg")
}

test "what wasn't left was drawn off" {
  tab = filled_after(left, "480")
  expect blanks(tab).starts_with("600.00 120.00 480 12.39 107.37 ")
  expect tab.value(curd) == "67.26"
}

test "light whey leaves the curd as it should be, and heavy curd leaves no whey" {
  set_time_limit(120s)
  tab = filled_after(whey, "500")
  expect blanks(tab) == "{above_the_vat} 66.44 500 61.12 16.33 473.67"
  tab.click("Next morning")
  enter(tab, curd, "645")
  tab.click(fill)
  expect blanks(tab) == "{above_the_vat} 645 0.00 593.40 0.00 0.00"
}

test "light spent whey leaves the ricotta as it should be, and is the kettle's slip" {
  tab = filled_after("Actual kg of Spent whey from Whey kettle", "480")
  expect tab.value("Actual kg of Ricotta from Whey kettle") == "16.89"
  expect tab.texts(css(".slip")) == [
    "The yield slipped most at Whey kettle. "
      + "Spent whey is 9.69 kg (1.98%) under the 489.69 kg predicted.",
  ]
  expect tab.texts(css(".unaccounted")) == ["Unaccounted loss at Whey kettle: 9.69 kg."]
}

test "the figures stay put, and one that's cleared is filled again" {
  set_time_limit(120s)
  tab = open_tab("/")
  tab.click(fill)
  enter(tab, curd, "64.10")
  expect blanks(tab) == "{above_the_vat} 64.10 516.92 61.13 16.89 489.69"
  enter(tab, whey, "")
  tab.click(fill)
  refilled = "{above_the_vat} 64.10 519.26 61.13 16.89 489.69"
  expect tab.is_visible("Filled 1 blank.") and blanks(tab) == refilled
  enter(tab, "Weight of Morning milk", "650")
  tab.click(css(".kind-vat"))
  enter(tab, "Moisture in the curd", "40")
  expect blanks(tab) == refilled
}

test "the figures are saved and backed up, and the next morning has none" {
  set_time_limit(120s)
  tab = filled_after(curd, "64.10")
  tab.reload()
  expect blanks(tab) == with_light_curd
  backup = save_backup(tab)

  phone = open_tab("/", browser: "phone")
  restore(phone, backup)
  expect blanks(phone) == with_light_curd and phone.count(css(".mark")) == 1
  phone.click("Next morning")
  expect blanks(phone) == "- - - - - - - - - - - -"
}

test "only the open sheet is filled, and a weight from another tab is kept" {
  set_time_limit(120s)
  office = open_tab("/")
  office.click("Next morning")
  dairy = open_tab("/")
  office.focus(fill)
  enter(dairy, curd, "64.10")
  office.press("enter")
  expect blanks(office) == with_light_curd and blanks(dairy) == with_light_curd
  expect dairy.is_disabled(fill)
  office.click("Make book")
  office.click("Open Tomme, butter and ricotta, Mar 1, 2027")
  expect blanks(office) == "- - - - - - - - - - - -"
}

test "an entry counts without Enter, even one that empties the only blank to fill" {
  tab = open_tab("/")
  tab.type(curd, "64.10")
  tab.click(fill)
  expect blanks(tab) == with_light_curd
  tab.type(whey, "")
  tab.point_at(css(".weigh-in .row"), 20.0, 10.0)  // The button is still disabled.
  tab.pointer_down()
  tab.pointer_up()
  expect blanks(tab) == with_light_curd
}

test "a blank sheet has nothing to fill" {
  tab = open_recipe("Blank sheet")
  expect tab.is_disabled(fill)
}

test "on a phone the button is in view, and the printed sheet has the figures without it" {
  tab = open_tab("/")
  tab.resize(390, 800)
  area = tab.bounding_box(fill)
  expect 0.0 <= area.x and area.x + area.width <= 390.0
  tab.click(fill)
  expect tab.is_visible("Filled 12 blanks.") and not tab.overflows_horizontally(css("html"))
  tab.set_printing(true)
  expect lines.all(line => tab.is_visible("Actual kg of {line}")) and blanks(tab) == as_predicted
  expect not tab.is_visible(fill) and not tab.is_visible("Filled 12 blanks.")
}

fn listed(tab: BrowserTab) -> List<Text> { tab.texts(css(".weigh-in tbody tr:has(b)")) }

test "a figure is penciled in and listed, but only a weight is judged" {
  tab = filled_after(curd, "64.10")
  expect tab.count(css(".blank.penciled")) == 11 and tab.texts(css(".mark")) == ["−2.34"]
  expect listed(tab).size == 12 and tab.count(css(".weigh-in .penciled")) == 11
  expect listed(tab).has("Curd from Tomme vat 66.44 64.10 0.00 −2.34")
  expect listed(tab).has("Cheese from Cave 61.13 58.97 – filled in")
  enter(tab, cheese, "59")
  expect tab.count(css(".blank.penciled")) == 10
  expect listed(tab).has("Cheese from Cave 61.13 59.00 −2.16 +0.03")
}

test "figures that are out of date are never blamed, and don't move the blame" {
  tab = open_tab("/")
  tab.click(fill)
  enter(tab, "Weight of Morning milk", "650")
  expect tab.count(css(".mark, .short")) == 0
  enter(tab, curd, "70")
  expect tab.texts(css(".mark, .unaccounted")) == ["−1.98"]
  expect tab.texts(css(".slip strong")) == ["The yield slipped most at Tomme vat."]
}

test "Past makes learns from her weights alone" {
  set_time_limit(120s)
  tab = open_tab("/")
  for weight in ["64.60", "63.60", "64.10"] {
    // Once the milk is put right, the figures above the vat are out of date.
    enter(tab, "Weight of Morning milk", "500")
    tab.click(fill)
    enter(tab, "Weight of Morning milk", "600")
    enter(tab, curd, weight)
    tab.click("Next morning")
    tab.click(fill)
    tab.click("Next morning")
  }

  tab.click("Past makes")
  expect tab.texts(test_tabs.role(:tab))
    == ["Separator 0", "Tomme vat 3", "Cave 0", "Churn 0", "Whey kettle 0"]
  expect tab.texts(css(".past-makes tbody tr:has(button)")) == [
    "Mar 5, 2027 586.29 64.10 10.93 44.03%",
    "Mar 3, 2027 586.29 63.60 10.85 43.59%",
    "Mar 1, 2027 586.29 64.60 11.02 44.46%",
  ]
  expect tab.is_visible("Use 44.03%")
}

test "a weight that's typed over a figure counts, even if it's the same number" {
  tab = open_tab("/")
  tab.click(fill)
  tab.reload()  // This moves the test to Chromium, which has no change event for the same text.
  enter(tab, milk, "600")
  enter(tab, curd, "66.44")
  tab.type(whey, "516.92")
  tab.press("tab")
  expect tab.texts(css(".mark")) == ["✓", "✓", "✓"] and tab.count(css(".blank.penciled")) == 9
  tab.click("Undo")
  expect tab.count(css(".blank.penciled")) == 10
    and blanks(tab).ends_with("516.92 61.13 16.89 489.69")
}

test "a figure stays a figure if she passes through it, or slips with the pen" {
  tab = open_tab("/")
  tab.click(fill)
  tab.reload()
  tab.press_in(milk, "enter")
  tab.press_in(curd, "end")
  for key in ["5", "backspace", "tab"] { tab.press(key) }
  tab.type(whey, "516.92")
  for key in ["x", "tab"] { tab.press(key) }
  expect tab.count(css(".blank.penciled")) == 12 and tab.is_disabled("Undo")
}
