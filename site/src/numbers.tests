import test_tabs { open_blank_tab, open_tab, role }
import ./reading { enter, tag }

with test_tabs

test "a refused weight is told what the blank takes, and the old weight is kept" {
  butter = "Actual kg of Butter from Churn"
  tab = open_tab("/")
  enter(tab, butter, "6.10")
  tab.type(butter, each("6.125", "-1"))
  tab.press(each("enter", "tab"))
  expect tab.texts(role(:alert))
    == ["{butter}: Write a weight from 0 to 100,000 kg, with two decimals at most. Dismiss"]
  tab.reload()
  expect tab.value(butter) == "6.10"
}

test "a number may be written as it is in the reader's language" {
  (language, typed) = each(("en", "1,200.5"), ("fr", "1200,5"))
  tab = open_blank_tab()
  tab.set_language(language)
  tab.visit("/")
  enter(tab, "Weight of Morning milk", typed)
  expect tag(tab, "Milk from Morning milk").starts_with("1,200.50 kg")
}
