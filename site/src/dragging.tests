import test_tabs { BrowserTab, css, open_tab, role }
import ./helpers { tag, total_in }

with test_tabs

const paper = css("#paper")
const separator = css(".kind-separator")

// Where a box is on the paper, however the window has scrolled.
fn spot_of(tab: BrowserTab, target: Str) -> (F64, F64) {
  (area, origin) = (tab.bounding_box(target), tab.bounding_box(paper))
  (area.x - origin.x, area.y - origin.y)
}

// Presses on the cream's knob, and moves to a point of the paper without letting go.
fn pull_cream(tab: BrowserTab, x: F64, y: F64) {
  tab.hover("Send Cream from Separator")
  tab.pointer_down()
  tab.point_at(paper, x, y)
}

test "a box is dragged to the grid, with its lines, as one step" {
  tab = open_tab("/")
  tab.point_at(paper, 300.0, 430.0)
  tab.pointer_down()
  tab.point_at(paper, 280.0, 440.0)
  tab.point_at(paper, 238.0, 451.0)
  tab.pointer_up()
  expect spot_of(tab, separator) == (50.0, 420.0)
  route = tab.attribute(css(".ribbon[data-substance=cream] .liquid"), "d") else ""
  expect route.starts_with("M130 480") and route.ends_with(" 190 590")
  expect tab.is_visible("This morning")
  tab.click("Undo")
  expect spot_of(tab, separator) == (110.0, 400.0) and tab.is_disabled("Undo")
}

test "a line is dragged to another box" {
  tab = open_tab("/")
  pull_cream(tab, 600.0, 610.0)
  expect tab.texts(css(".aimed-at strong")) == ["Tomme vat"]
  tab.pointer_up()
  expect tag(tab, "Butter from Churn").starts_with("0.00 kg") and tab.count(role(:menu)) == 0
}

test "a line that's dragged back to its tank is refused" {
  tab = open_tab("/")
  pull_cream(tab, 460.0, 50.0)
  tab.pointer_up()
  expect tab.has_text(css(".toast"), "Morning milk → Milk to skim → Separator → Morning milk")
  expect tag(tab, "Butter from Churn").starts_with("6.43 kg")
}

test "a line that's let go on bare paper offers a new box there" {
  tab = open_tab("/")
  pull_cream(tab, 800.0, 100.0)
  tab.pointer_up()
  tab.click(role(:menuitem, "Product"))
  expect spot_of(tab, css(".kind-product", text: "Cream 13.45 kg")) == (720.0, 100.0)
}

test "whey that's dragged to a new tank is still just whey, and one Undo puts it back" {
  tab = open_tab("/")
  tab.hover("Send Whey from Tomme vat")
  tab.pointer_down()
  tab.point_at(paper, 820.0, 450.0)
  tab.pointer_up()
  tab.click(role(:menuitem, "Tank"))
  expect tag(tab, "Whey from Tank") == "516.92 kg, 0.34% fat · 0.92% protein"
  expect total_in(tab) == "600.00"
  tab.click("Undo")
  expect tab.texts(css(".kind-kettle .summary")) == ["516.92 kg in"]
  expect tab.count(css(".kind-tank")) == 1 and tab.is_disabled("Undo")
}

test "Escape abandons a drag" {
  tab = open_tab("/")
  pull_cream(tab, 600.0, 610.0)
  expect tab.count(css(".pencil")) == 1
  tab.press("escape")
  tab.pointer_up()
  expect tab.count(css(".pencil")) == 0 and tab.count(role(:menu)) == 0 and tab.is_disabled("Undo")
}

test "a touch that's interrupted puts the box back" {
  tab = open_tab("/")
  tab.tap(separator)
  tab.finger_down(paper, 300.0, 430.0)
  tab.finger_move(paper, 240.0, 430.0)
  expect spot_of(tab, separator) == (50.0, 400.0)
  tab.cancel_touch()
  expect spot_of(tab, separator) == (110.0, 400.0) and tab.is_disabled("Undo")
}

test "the keyboard alone moves a box, and opens a line's menu" {
  tab = open_tab("/")
  for key in ["left", "left", "down"] { tab.press_in(separator, key) }
  expect spot_of(tab, separator) == (90.0, 410.0)
  tab.press("ctrl+z")
  expect spot_of(tab, separator) == (110.0, 400.0)
  tab.press_in("Send Cream from Separator", "enter")
  expect tab.is_visible("Split this line")
}
