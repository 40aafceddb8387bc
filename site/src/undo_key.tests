// The browser has an undo of its own for text. The page's tests run in Chromium, so these keys are
// real ones, and would reach it.
import test_tabs { BrowserTab, css, open_tab, role }
import ./reading { enter }

with test_tabs

const fill = "Fill in the rest"
const curd = "Actual kg of Curd from Tomme vat"
const whey = "Actual kg of Whey from Tomme vat"
const fat = "Fat in Morning milk"

fn press_all(tab: BrowserTab, keys: [Str]) {
  for key in keys { tab.press(key) }
}

fn figures(tab: BrowserTab) -> Int { tab.count(css(".blank.penciled")) }

test "in a field that she hasn't typed in, the key takes back the filling and not her weight" {
  set_time_limit(120s)
  tab = open_tab("/")
  enter(tab, curd, "64.10")
  tab.click(fill)
  tab.click(each(whey, "Notes", "Weight of Morning milk"))
  press_all(tab, ["ctrl+z", "tab"])
  expect figures(tab) == 0 and tab.value(curd) == "64.10" and tab.value(whey) == ""
  tab.reload()
  expect figures(tab) == 0 and tab.value(curd) == "64.10"
}

test "in a blank, the keys take back the winter milk and bring it again" {
  tab = open_tab("/")
  enter(tab, curd, "70.00")
  tab.click("Winter")
  tab.click(whey)
  tab.press("ctrl+z")
  expect tab.value(fat) == "4.20" and tab.value(curd) == "70.00"
  tab.press("ctrl+shift+z")
  expect tab.value(fat) == "4.50" and tab.value(curd) == "70.00"
}

test "taking back what was entered over a figure leaves it a figure" {
  set_time_limit(120s)
  tab = open_tab("/")
  tab.click(fill)
  enter(tab, curd, each("64.10", "", "66.44"))
  press_all(tab, ["ctrl+z", "tab"])
  expect figures(tab) == 12 and tab.value(curd) == "66.44" and tab.count(css(".mark")) == 0
  tab.click("Next morning")
  tab.click("Past makes")
  expect tab.texts(role(:tab)).has("Tomme vat 0")
}

test "taking back what's still being typed over a figure leaves all the figures" {
  set_time_limit(120s)
  tab = open_tab("/")
  tab.click(fill)
  tab.type(curd, each("64.10", "", "66.44"))
  press_all(tab, ["ctrl+z", "tab"])
  expect figures(tab) == 12 and tab.value(curd) == "66.44" and tab.count(css(".mark")) == 0
}
