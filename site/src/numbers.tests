import test_tabs { BrowserTab, css, open_blank_tab, open_tab, role }
import ./helpers { box, butter, enter, labels_of, tag }
import ./rules/units { Hundredths }

with test_tabs

test "a refused weight is told what the blank takes, and the old weight is kept" {
  set_time_limit(120s)
  tab = open_tab("/")
  enter(tab, butter, "6.10")
  tab.type(butter, each("6.125", "-1"))
  tab.press(each("enter", "tab"))
  expect tab.texts(role(:alert))
    == ["{butter}: Write a weight from 0 to 100,000 kg, with two decimals at most. Dismiss"]
  tab.reload()
  expect tab.value(butter) == "6.10"
}

test "a field isn't left red once its refused entry has gone" {
  tab = open_tab("/")
  enter(tab, "Fat in Morning milk", "4.125")
  expect tab.count(css("input:invalid")) == 1
  tab.press("tab")
  expect tab.value("Fat in Morning milk") == "4.20" and tab.count(css("input:invalid")) == 0
  expect tab.has_text(role(:alert), "Write a percentage from 0 to 50, with two decimals at most.")
}

test "a number may be written as it is in the reader's language" {
  (language, typed) = each(("en", "1,200.5"), ("fr", "1200,5"))
  tab = open_blank_tab()
  tab.set_language(language)
  tab.visit("/")
  enter(tab, "Weight of Morning milk", typed)
  expect tag(tab, "Milk from Morning milk").starts_with("1,200.50 kg")
}

fn refusal(tab: BrowserTab, field: Str, text: Str) -> Text? {
  enter(tab, field, text)
  if tab.count(css("[aria-label='{field}']:invalid")) == 0 { return none }
  tab.texts(role(:alert)).join(" ")
}

// Each number field in this part of the page has to give, in its refusal, the very range that it
// keeps to. Returns how many there are.
fn try_fields(tab: BrowserTab, part: Str) -> Int {
  fields = labels_of(tab, "{part} [inputmode]")
  for field in fields {
    sentence = refusal(tab, field, "1.234") else "It was accepted."
    expect sentence.starts_with("{field}: ") and sentence.contains("two decimals at most")
    words = sentence.replace(",", "").split(' ').list().map(word => Hundredths.read(word))
    [least, most] = words.filter_map(number => number) else panic("the refusal gives no range")
    expect refusal(tab, field, "{least - 0.01}") == sentence
    expect refusal(tab, field, "{least}") is none
    expect refusal(tab, field, "{most + 0.01}") == sentence
    expect refusal(tab, field, "{most}") is none
  }

  fields.size
}

test "each of the morning's fields and each blank says what it takes" {
  set_time_limit(120s)
  (part, count) = each(("aside", 4), (".sheet", 12))
  expect try_fields(open_tab("/"), part) == count
}

test "each of a box's settings says what it takes" {
  set_time_limit(5m)
  (name, count) = each(
    ("Morning milk", 3),
    ("Separator", 3),
    ("Tomme vat", 5),
    ("Whey kettle", 4),
    ("Churn", 3),
    ("Cave", 1),
  )
  tab = open_tab("/")
  tab.click(box(name))
  expect try_fields(tab, ".inspector") == count
}

test "a split's share or weight says what it takes" {
  tab = open_tab("/")
  tab.click(box("Milk to skim"))
  tab.click(each("Draw off a share", "Draw off a weight"))
  expect try_fields(tab, ".inspector") == 1
}
