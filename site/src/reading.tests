// Ways for the page tests to read the diagram and to work it.
import test_tabs { BrowserTab, css, role }

// The predicted weight and the make-up on a line's tag.
pub fn tag(tab: BrowserTab, line: Str) -> Text {
  tab.texts(css(".tag[aria-label='{line}'] :is(.predicted, .makeup)")).join(", ")
}

pub fn box(name: Str) -> Text { css(".box strong", text: name) }

// The weight in the first total of "Where the milk goes".
pub fn total_in(tab: BrowserTab) -> Text {
  tab.texts(css(".accounts tr:has(.total) > :nth-child(3)"))[0]
}

// Writes in a field, and presses Enter.
pub fn enter(tab: BrowserTab, field: Str, text: Str) {
  tab.type(field, text)
  tab.press("enter")
}

pub fn pour(tab: BrowserTab, line: Str, into: Str) {
  tab.click("Send {line}")
  tab.click("Pour into")
  tab.click(role(:menuitemradio, into))
}

pub fn pour_into_new(tab: BrowserTab, line: Str, kind: Str) {
  tab.click("Send {line}")
  tab.click("Pour into a new")
  tab.click(role(:menuitem, kind))
}
