// The browser has an undo of its own for text. The page's tests run in Chromium, so these keys are
// real ones, and would reach it.
import random
import test_tabs { BrowserTab, css, open_tab, role }
import ./helpers { box, brie_and_wheel, curd, enter, fill, labels_of, open_recipe, whey }

with test_tabs

const fat = "Fat in Morning milk"

fn press_all(tab: BrowserTab, keys: [Str]) {
  for key in keys { tab.press(key) }
}

fn figures(tab: BrowserTab) -> Int { tab.count(css(".blank.penciled")) }

test "in a field that she hasn't typed in, the key takes back the filling and not her weight" {
  set_time_limit(120s)
  tab = open_tab("/")
  enter(tab, curd, "64.10")
  tab.click(fill)
  tab.click(each(whey, "Notes", "Weight of Morning milk"))
  press_all(tab, ["ctrl+z", "tab"])
  expect figures(tab) == 0 and tab.value(curd) == "64.10" and tab.value(whey) == ""
  tab.reload()
  expect figures(tab) == 0 and tab.value(curd) == "64.10"
}

test "in a blank, the keys take back the winter milk and bring it again" {
  tab = open_tab("/")
  enter(tab, curd, "70.00")
  tab.click("Winter")
  tab.click(whey)
  tab.press("ctrl+z")
  expect tab.value(fat) == "4.20" and tab.value(curd) == "70.00"
  tab.press("ctrl+shift+z")
  expect tab.value(fat) == "4.50" and tab.value(curd) == "70.00"
}

test "taking back what was entered over a figure leaves it a figure" {
  set_time_limit(120s)
  tab = open_tab("/")
  tab.click(fill)
  enter(tab, curd, each("64.10", "", "66.44"))
  press_all(tab, ["ctrl+z", "tab"])
  expect figures(tab) == 12 and tab.value(curd) == "66.44" and tab.count(css(".mark")) == 0
  tab.click("Next morning")
  tab.click("Past makes")
  expect tab.texts(role(:tab)).has("Tomme vat 0")
}

test "taking back what's still being typed over a figure leaves all the figures" {
  set_time_limit(120s)
  tab = open_tab("/")
  tab.click(fill)
  tab.type(curd, each("64.10", "", "66.44"))
  press_all(tab, ["ctrl+z", "tab"])
  expect figures(tab) == 12 and tab.value(curd) == "66.44" and tab.count(css(".mark")) == 0
}

const milk_weight = "Weight of Morning milk"
const drawn_fields: List<Text> = [curd, curd, whey, milk_weight, "Title"]

// One is the curd's own figure, one empties a field, and one is refused by all but the title.
const drawn_texts: List<Text> = ["64.10", "500.00", "66.44", "", "6o"]

// She works one page with the keys. The other is given only what she enters, and has its buttons
// pressed for her keys.
type Pair {
  keys: BrowserTab,
  buttons: BrowserTab,
  field: Text = curd,
  typed: Text? = none,
  taken_back: Text? = none,
}

fn Pair.write(edit self, text: Str) {
  if text == @keys.value(@field) and text.is_empty() { return }
  @keys.type(@field, text)
  (@typed, @taken_back) = (text, none)
}

// A refused entry stays in its field, and is still only typing.
fn Pair.finish(edit self, key: Str) {
  @keys.press(key)
  is_refused = @keys.count(css("input:invalid")) > 0
  if @typed is some(text) and not is_refused {
    @buttons.type(@field, text)
    @buttons.press("tab")
    @typed = none
  }

  if key == "tab" { @taken_back = none }
}

fn Pair.go_to(edit self, field: Str, button: Str? = none) {
  @finish("tab")
  if button is some(label) and @buttons.is_enabled(label) {
    for tab in [@keys, @buttons] { tab.press_in(label, "enter") }
  }

  @keys.focus(field)
  @field = field
}

fn Pair.undo(edit self) {
  @keys.press("ctrl+z")
  if @typed is none and @buttons.is_enabled("Undo") { @buttons.press_in("Undo", "enter") }
  @taken_back = if @typed == @buttons.value(@field) { none } else { @typed }
  @typed = none
}

fn Pair.redo(edit self) {
  @keys.press("ctrl+shift+z")
  if @typed is not none { return }
  @typed = @taken_back.take()
  if @typed is none and @buttons.is_enabled("Redo") { @buttons.press_in("Redo", "enter") }
}

fn Pair.expect_alike(self) {
  for field in [curd, whey, milk_weight, fat, "Title"] {
    typed: Text? = if field == @field { @typed } else { none }
    expect @keys.value(field) == (typed else @buttons.value(field))
  }

  // This table says which are weights and which are figures.
  expect @keys.texts(css(".weigh-in tbody tr")) == @buttons.texts(css(".weigh-in tbody tr"))
}

test "the keys take back what's being typed, and otherwise do just what the buttons do" {
  set_time_limit(180s)
  var chance = random.new(each(0..4))
  var pair = Pair { keys: open_tab("/"), buttons: open_tab("/", browser: "other") }
  pair.go_to(curd, button: fill)
  for _ in 0..40 {
    field = drawn_fields[chance.below(drawn_fields.size)]
    match chance.below(16) {
      0..=3 => pair.write(drawn_texts[chance.below(drawn_texts.size)])
      4..=6 => pair.finish("enter")
      7 => pair.go_to(field)
      8 => pair.go_to(field, button: if chance.below(2) == 0 { fill } else { "Winter" })
      9..=12 => pair.undo()
      else => pair.redo()
    }

    pair.expect_alike()
  }

  pair.go_to(curd)
  pair.expect_alike()
}

test "in any field, the keys take back and bring back her typing, and nothing else" {
  set_time_limit(180s)
  (name, count) = each(("Milk for brie", 2), ("Morning milk", 4), ("Brie vat", 6), ("Separator", 4))
  tab = open_recipe(brie_and_wheel)
  enter(tab, "Actual kg of Curd from Brie vat", "40.00")
  tab.click(box(name))
  settings = ".inspector input:not([type])"
  fields = labels_of(tab, settings).map(label => css("{settings}[aria-label='{label}']"))
  expect fields.size == count
  for field in fields + ["Title", "Notes"] {
    before = tab.value(field)
    tab.type(field, "12.34")
    tab.press("ctrl+z")
    expect tab.value(field) == before and tab.is_focused(field)
    tab.press(if field == "Title" { "ctrl+y" } else { "ctrl+shift+z" })
    expect tab.value(field) == "12.34"
    press_all(tab, ["ctrl+z", "tab"])
    expect tab.value(field) == before and tab.value("Actual kg of Curd from Brie vat") == "40.00"
  }
}

test "a date that's half rubbed out is typing too" {
  tab = open_tab("/")
  enter(tab, curd, "70.00")
  tab.press_in("Date", "backspace")
  tab.press("ctrl+z")
  expect tab.value("Date") == "2027-03-01" and tab.value(curd) == "70.00"
  tab.press("ctrl+z")
  expect tab.value(curd) == ""
}

test "entering a weight a second time doesn't make the figure under it a weight" {
  tab = open_tab("/")
  tab.click(fill)
  for _ in 0..2 { enter(tab, curd, "64.10") }
  press_all(tab, ["ctrl+z", "tab"])
  expect figures(tab) == 12 and tab.value(curd) == "66.44"
}

test "typing a figure's number over a weight doesn't make that figure a weight once it's back" {
  tab = open_tab("/")
  tab.click(fill)
  enter(tab, curd, "64.10")
  tab.type(curd, "66.44")
  press_all(tab, ["shift+enter", "ctrl+z", "ctrl+z", "tab"])
  expect figures(tab) == 12 and tab.value(curd) == "66.44"
}

test "with a dialog open, the key leaves the sheet alone" {
  tab = open_tab("/")
  enter(tab, curd, "70.00")
  tab.click("Help")
  tab.press("ctrl+z")
  tab.click("Close")
  expect tab.value(curd) == "70.00" and tab.texts(css(".mark")) == ["+3.56"]
}

test "sliding a target isn't typing, even if it's let go where it began" {
  slider = "Slide the target for Tomme vat"
  tab = open_tab("/")
  tab.point_at(slider, 70.0, 8.0)
  tab.pointer_down()
  tab.pointer_up()
  before = tab.value("Target for Tomme vat")
  enter(tab, curd, "70.00")
  tab.point_at(slider, 70.0, 8.0)
  tab.pointer_down()
  for x in [120.0, 70.0] { tab.point_at(slider, x, 8.0) }
  tab.pointer_up()
  expect tab.value("Target for Tomme vat") == before

  // The slide is one step, and the weight is the step before it.
  press_all(tab, ["ctrl+z", "ctrl+z"])
  expect tab.value(curd) == ""
}
