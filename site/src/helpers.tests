// What the page tests share: the names of controls, and ways to read the page and to work it.
import json
import test_tabs { BrowserTab, css, open_tab, role }
import ./rules/sheet { Sheet }

// The tomme's blanks.
pub const milk = "Actual kg of Milk from Morning milk"
pub const drawn_off = "Actual kg of Milk drawn off from Milk to skim"
pub const left = "Actual kg of Milk left from Milk to skim"
pub const cream = "Actual kg of Cream from Separator"
pub const skim = "Actual kg of Skim milk from Separator"
pub const butter = "Actual kg of Butter from Churn"
pub const curd = "Actual kg of Curd from Tomme vat"
pub const whey = "Actual kg of Whey from Tomme vat"
pub const cheese = "Actual kg of Cheese from Cave"

pub const fill = "Fill in the rest"

// Its Wheel vat was drawn before its Brie vat.
pub const brie_and_wheel = "Brie and a lean wheel"

// The predicted weight and the make-up on a line's tag.
pub fn tag(tab: BrowserTab, line: Str) -> Text {
  tab.texts(css(".tag[aria-label='{line}'] :is(.predicted, .makeup)")).join(", ")
}

pub fn box(name: Str) -> Text { css(".box strong", text: name) }

// The weight in the first total of "Where the milk goes".
pub fn total_in(tab: BrowserTab) -> Text {
  tab.texts(css(".accounts tr:has(.total) > :nth-child(3)"))[0]
}

// The label of each field that this selector matches. A tab has no way to list them, but its screen
// shows a field as <label: "value">.
pub fn labels_of(tab: BrowserTab, selector: Str) -> List<Text> {
  labels: List<Text> = tab.screen().split('<').list()[1..].map(field => "{field.cut(':').0}")
  labels.filter(label => tab.count(css("{selector}[aria-label='{label}']")) == 1)
}

// Writes in a field, and presses Enter.
pub fn enter(tab: BrowserTab, field: Str, text: Str) {
  tab.type(field, text)
  tab.press("enter")
}

pub fn pour(tab: BrowserTab, line: Str, into: Str) {
  tab.click("Send {line}")
  tab.click("Pour into")
  tab.click(role(:menuitemradio, into))
}

pub fn pour_into_new(tab: BrowserTab, line: Str, kind: Str) {
  tab.click("Send {line}")
  tab.click("Pour into a new")
  tab.click(role(:menuitem, kind))
}

pub fn split_line(tab: BrowserTab, line: Str) {
  tab.click("Send {line}")
  tab.click("Split this line")
}

pub fn start_recipe(tab: BrowserTab, title: Str) {
  tab.click("New sheet")
  tab.click(title)
}

pub fn open_recipe(title: Str) -> BrowserTab {
  tab = open_tab("/")
  start_recipe(tab, title)
  tab
}

// Puts a sheet in the book, as another tab would.
pub fn store(tab: BrowserTab, key: Str, sheet: Sheet) {
  tab.store_file("sheets/{key}", json.encode(sheet).bytes)
}

pub fn open_sheet(sheet: Sheet) -> BrowserTab {
  tab = open_tab("/")
  store(tab, "drawn", sheet)
  tab
}

// Leaves the make book open.
pub fn save_backup(tab: BrowserTab) -> List<u8> {
  tab.click("Make book")
  tab.click("Save a backup")
  tab.downloads()[0].body
}

// Gives a file to the make book, which has to be open, and returns what it says of that.
pub fn add_backup(tab: BrowserTab, name: Str, contents: [u8]) -> List<Text> {
  tab.add_file(name, "application/json", contents)
  tab.type(css("input[type=file]"), name)
  tab.texts(css(".report"))
}

pub fn restore(tab: BrowserTab, backup: [u8]) {
  tab.click("Make book")
  _ = add_backup(tab, "book.json", backup)
  tab.click("Close")
}
