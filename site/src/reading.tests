// Ways for the page tests to read the diagram.
import test_tabs { BrowserTab, css }

// The predicted weight and the make-up on a line's tag.
pub fn tag(tab: BrowserTab, line: Str) -> Text {
  tab.texts(css(".tag[aria-label='{line}'] :is(.predicted, .makeup)")).join(", ")
}

pub fn box(name: Str) -> Text { css(".box strong", text: name) }

// Writes in a field, and presses Enter.
pub fn enter(tab: BrowserTab, field: Str, text: Str) {
  tab.type(field, text)
  tab.press("enter")
}
