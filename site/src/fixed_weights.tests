// A split that draws off a weight, on the page.
import test_tabs { BrowserTab, css, open_tab }
import ./helpers { curd, drawn_off, enter, fill, open_sheet, split_line, tag }
import ./rules/fixtures { batch_sheet, empty_sheet, first, put, second, tank, tank_of }
import ./rules/units { Hundredths }

with test_tabs

fn predicted(tab: BrowserTab, line: Str) -> Hundredths {
  Hundredths.read(tag(tab, line).cut(' ').0) else panic("the tag has no weight")
}

fn vat(tab: BrowserTab) -> Text { tab.texts(css(".kind-vat .summary")).join(" ") }
fn shortages(tab: BrowserTab) -> List<Text> { tab.texts(css(".lacking .summary")) }

test "a batch of 500 is drawn from the cream and skim milk that are standing" {
  tab = open_sheet(batch_sheet(500))
  expect vat(tab) == "500.00 kg at 1.00 fat : protein" and shortages(tab).is_empty()
  expect tab.texts(css(".answer strong")) == [
    "Draw off 41.43 kg of the 61.93 kg of cream.",
    "Draw off 458.57 kg of the 536.87 kg of skim milk.",
  ]
}

test "a batch of 700 gets all that the target allows, and is short by the rest" {
  tab = open_sheet(batch_sheet(700))
  batch = predicted(tab, "Milk drawn off from Batch")
  expect 584 <= batch <= 586 and vat(tab) == "{batch} kg at 1.00 fat : protein"
  expect shortages(tab) == ["Short of {700 - batch} kg of milk"]
}

test "a batch of 300 moves nothing" {
  expect open_sheet(batch_sheet(300)).texts(css(".answer strong")) == [
    "Draw off 27.20 kg of the 61.93 kg of cream.",
    "Draw off 301.08 kg of the 536.87 kg of skim milk.",
  ]
}

// Splits each of these lines of the tomme, and has the last split draw off a weight.
fn tomme_selling(lines: [Str], weight: Str) -> BrowserTab {
  tab = open_tab("/")
  for line in lines { split_line(tab, "{line} from Separator") }
  tab.click("Draw off a weight")
  enter(tab, "Weight to draw off", weight)
  tab.click("Done")
  tab
}

test "more is skimmed for 30 kg of cream, and the vat keeps its target" {
  tab = tomme_selling(["Skim milk", "Cream"], "30")
  expect predicted(tab, "Cream drawn off from Split 2") == 30 and shortages(tab).is_empty()
  expect vat(tab).ends_with("at 1.00 fat : protein")
  [skimming, drawing] = tab.texts(css(".answer strong")) else panic("two splits have moved")
  expect skimming.starts_with("Skim {predicted(tab, "Milk drawn off from Milk to skim")} kg")
  expect drawing.starts_with("Draw off {predicted(tab, "Skim milk drawn off from Split")} kg")
}

test "the figures and the past makes go by the splits that were set for a weight" {
  set_time_limit(120s)
  tab = tomme_selling(["Skim milk", "Cream"], "30")
  expect tab.texts(css(".answer strong"))[0] == "Skim 290.65 kg of the 600.00 kg of milk."
  expect vat(tab) == "386.15 kg at 1.00 fat : protein"
  tab.click(fill)
  expect tab.value(drawn_off) == "290.65"
  expect tab.value("Actual kg of Cream drawn off from Split 2") == "30.00"
  expect tab.value("Actual kg of Cream left from Split 2") == "0.00" and tab.value(curd) == "43.76"
  enter(tab, curd, "42")
  tab.click("Next morning")
  tab.click("Past makes")
  expect tab.texts(css("[role=tab][aria-selected=true]")) == ["Tomme vat 1"]
  expect tab.texts(css(".past-makes tbody tr:has(button)"))
    == ["Mar 1, 2027 386.15 42.00 10.88 43.74%"]
}

test "the vat keeps its half from 60 kg of cream" {
  tab = tomme_selling(["Skim milk", "Cream"], "60")
  cream = predicted(tab, "Cream drawn off from Split 2")
  expect 42 <= cream <= 44 and shortages(tab) == ["Short of {60 - cream} kg of cream"]
  expect vat(tab).ends_with("at 1.00 fat : protein")
  expect Hundredths.read(vat(tab).cut(' ').0) is some(weight) and weight >= 229.96
}

test "cream that only a leaner vat could spare is short" {
  tab = tomme_selling(["Cream"], "30")
  expect shortages(tab) == ["Short of 16.55 kg of cream"]
  expect tab.texts(css(".answer")) == ["Skim 130.31 kg of the 600.00 kg of milk."]
}

test "she's told how to set a split that moves just for a weight" {
  var sheet = empty_sheet()
  put(edit sheet, tank_of(1000))
  free = put(edit sheet, :split(:for_target), from: [first(tank)])
  sheet.rename(put(edit sheet, :split(:weight(700)), from: [second(free)]), "Bottling")
  tab = open_sheet(sheet)
  expect tab.texts(css("[aria-label='This morning'] :is(h3, .answer)")) == [
    "Tank",
    "Bottling",
    "Draw off 300.00 kg of the 1,000.00 kg of milk, and use the 700.00 kg that’s left.",
  ]
  expect tab.texts(css(".kind-split .summary"))
    == ["Worked out for Bottling", "Draws off 700.00 kg"]

  tab.press_in(css(".kind-split", showing: "Draws off"), "enter")
  enter(tab, "Weight to draw off", "1200")
  expect tab.texts(css(".inspector .answer > *")) == [
    "Short of 200.00 kg of milk.",
    "Draw off 0.00 kg of the 1,000.00 kg of milk, and use the 1,000.00 kg that’s left.",
  ]
  enter(tab, "Weight to draw off", "400")
  expect tab.count(css(".answer")) == 0
  expect tab.texts(css(".kind-split .summary"))[0] == "Half each way, until a target needs it"
}
