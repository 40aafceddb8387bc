import test_tabs { css, open_tab, role }
import ./helpers { box, butter, cheese, enter, tag }
import ./state/commands

with test_tabs

test "a new box is picked, in view and clear of the others" {
  tab = open_tab("/")
  tab.click("Add Tank")
  tab.click("Add Tank")
  expect tab.value("Name") == "Tank 2"
  added = tab.bounding_box(css(".box[aria-pressed=true]"))
  expect 0.0 < added.y < 740.0
  expect tab.bounding_boxes(css(".box, .tag")).count(other => other.overlaps(added)) == 1
}

test "removing the churn leaves its cream standing, and Undo brings back its weight" {
  tab = open_tab("/")
  enter(tab, butter, "6.10")
  tab.click(box("Churn"))
  tab.click("Remove this box")
  expect tab.texts(css(".yield")).has("Cream from Separator 13.45 kg 21%")
  tab.click("Undo")
  expect tab.value(butter) == "6.10"
  expect tag(tab, "Butter from Churn").starts_with("6.43 kg")
  tab.click("Redo")
  expect tab.count(box("Churn")) == 0
}

test "Delete removes the picked box, but not from inside a field" {
  tab = open_tab("/")
  tab.click(box("Cave"))
  tab.press_in("Name", "delete")
  expect tab.count(css(".kind-cave")) == 1
  tab.press_in(css(".kind-cave"), "delete")
  expect tab.count(css(".kind-cave")) == 0
  tab.press("ctrl+z")
  expect tab.count(css(".kind-cave")) == 1
}

test "each use of the slider is one step to undo" {
  tab = open_tab("/")
  for ratio in ["0.9", "0.7"] { tab.type("Slide the target for Tomme vat", ratio) }
  tab.click("Undo")
  expect tab.value("Target for Tomme vat") == "0.90"
  tab.click("Undo")
  expect tab.value("Target for Tomme vat") == "1.00" and tab.is_disabled("Undo")
}

test "Undo can't erase a weight that was written in another tab" {
  office = open_tab("/")
  office.click("Winter")
  expect office.is_enabled("Undo")
  enter(open_tab("/"), butter, "6.10")
  expect office.is_disabled("Undo")
}

test "rubbing out a digit in a blank or the date doesn't remove the picked box" {
  tab = open_tab("/")
  tab.click(box("Cave"))
  for field in [cheese, "Date"] { tab.press_in(field, "backspace") }
  expect tab.count(css(".kind-cave")) == 1
}

test "undoing a box's removal doesn't bring back its line's menu" {
  tab = open_tab("/")
  tab.click(box("Cave"))
  tab.click("Send Cheese from Cave")
  expect tab.count(role(:menu)) == 1
  tab.press("delete")
  tab.press("ctrl+z")
  expect tab.count(css(".kind-cave")) == 1 and tab.count(role(:menu)) == 0
}

test "every shortcut puts away a line's menu" {
  set_time_limit(120s)
  tab = open_tab("/")
  for command in commands.all {
    tab.click("Send Cheese from Cave")
    expect tab.count(role(:menu)) == 1
    tab.press(command.keys.replace("mod", "ctrl"))
    expect tab.count(role(:menu)) == 0
  }
}
