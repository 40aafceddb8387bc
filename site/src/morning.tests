import test_tabs { BrowserTab, css, open_tab }
import ./helpers { box, brie_and_wheel, enter, open_recipe, pour, split_line, tag }
import ./rules/units { Hundredths }

with test_tabs

test "a leaner target skims more, and leaves more for butter" {
  tab = open_tab("/")
  expect tab.texts(css(".answer")) == ["Skim 130.31 kg of the 600.00 kg of milk."]
  enter(tab, "Target for Tomme vat", "0.8")
  expect tab.texts(css(".answer")) == ["Skim 230.39 kg of the 600.00 kg of milk."]
  expect tag(tab, "Butter from Churn") == "11.37 kg, 82.00% fat · 0.63% protein"
}

test "the morning's milk changes the answer, and is still there after a reload" {
  tab = open_tab("/")
  enter(tab, "Weight of Morning milk", "800")
  enter(tab, "Fat in Morning milk", "4.7")
  enter(tab, "Protein in Morning milk", "3.7")
  tab.reload()
  expect tab.texts(css(".answer")) == ["Skim 183.77 kg of the 800.00 kg of milk."]
  expect tab.attribute("Autumn", "aria-pressed") == "true"
  tab.click("Spring")
  expect tag(tab, "Milk from Morning milk") == "800.00 kg, 3.70% fat · 3.20% protein"
}

test "a target that's out of reach says what's short, on the vat too" {
  // 20.1 kg of protein needs 30.15 of fat, and has 25.2. Cream nets 0.40 − 1.5 × 0.02 a kilogram.
  tab = open_tab("/")
  tab.type("Slide the target for Tomme vat", "1.5")
  expect tab.texts(css(".answer > *")) == [
    "Short of 4.95 kg of fat.",
    "The vat gets 1.25, not 1.50. It would take about 13.38 kg more of 40% cream.",
    "Skim 0.00 kg of the 600.00 kg of milk.",
  ]
  expect tab.texts(css(".kind-vat .summary")) == ["Short of 4.95 kg of fat"]
  expect tag(tab, "Cream from Separator") == "0.00 kg, Nothing flows here"
  expect tab.texts(css(".yield")).has("Butter 0.00 kg 0%")
}

test "a small shortage is given in grams, and no cream is suggested for a target as rich as it" {
  tab = open_recipe("Kitchen feta")
  tab.click("Fix the fat to protein in Stock pot")
  enter(tab, "Target for Stock pot", "1.40")
  expect tab.texts(css(".missed strong")) == ["Short of 65 g of fat."]
  expect tab.has_text(css(".missed p"), "It would take about 0.17 kg more of 40% cream.")
  enter(tab, "Target for Stock pot", "20")
  expect tab.texts(css(".missed strong")) == ["Short of 6.98 kg of fat."]
  expect tab.texts(css(".missed p"))[0]
    .starts_with("The vat gets 1.23, not 20.00. No split is free")
}

test "an empty tank leaves the vat short of milk" {
  tab = open_tab("/")
  enter(tab, "Weight of Morning milk", "0")
  expect tab.texts(css(".answer strong")) == ["Short of milk."]
}

test "a slip of the pen changes nothing" {
  tab = open_tab("/")
  for slip in ["", "lots", "-4", "420"] { enter(tab, "Fat in Morning milk", slip) }
  enter(tab, "Target for Tomme vat", "0")
  expect tab.texts(css(".answer")) == ["Skim 130.31 kg of the 600.00 kg of milk."]
}

test "without a target, the split goes half each way" {
  tab = open_tab("/")
  tab.click("Fix the fat to protein in Tomme vat")
  expect tab.count(css(".answer")) == 0
  expect tab.texts(css(".kind-split .summary")) == ["Half each way, until a target needs it"]
  tab.click("Fix the fat to protein in Tomme vat")
  expect tab.value("Target for Tomme vat") == "0.66"
}

test "splitting both the cream and the skim milk doesn't put a target out of reach" {
  // With all the milk skimmed, the vat could have any ratio from 0.02 to 19.07.
  tab = open_tab("/")
  pour(tab, "Cream from Separator", into: "Tomme vat")
  for line in ["Cream", "Skim milk"] { split_line(tab, "{line} from Separator") }
  tab.click("Done")
  enter(tab, "Target for Tomme vat", "0.5")
  expect tab.texts(css(".kind-vat .summary"))[0].ends_with("at 0.50 fat : protein")
  expect tab.texts(css(".answer strong"))[0].starts_with("Skim ")
}

test "the cream from the wheel's milk goes into the brie" {
  // The brie's 250 kg needs 1.8 × 8.375 − 10.5 more fat, and cream nets 0.4 − 1.8 × 0.02098.
  expect open_recipe(brie_and_wheel).texts(css(".answer"))
    == ["Skim 195.68 kg of the 650.00 kg of milk.", "Draw off 12.63 kg of the 20.20 kg of cream."]
}

test "the brie's target leaves the wheel at least half of its milk" {
  tab = open_recipe(brie_and_wheel)
  tab.click(box("Milk for brie"))
  tab.click("Work it out for a vat’s target")
  tab.click("Done")
  tab.click("Fix the fat to protein in Brie vat")
  expect tab.texts(css(".kind-vat .summary"))[0] == "435.75 kg at 0.90 fat : protein"
  tab.click("Fix the fat to protein in Brie vat")
  for target in ["1.25", "1.26"] {
    enter(tab, "Target for Brie vat", target)
    [wheel, brie] = tab.texts(css(".kind-vat .summary")) else panic("there are two vats")
    expect wheel.ends_with("at 0.90 fat : protein") and brie.ends_with("at {target} fat : protein")
    expect Hundredths.read(wheel.cut(' ').0) is some(weight) and weight >= 217.87
  }
}

test "a first vat that's short of fat isn't skimmed for the second" {
  // The wheel lacks 1.2 × 20.8 − 24.05 kg of fat, and the brie 1.8 × 8 − 9.25.
  tab = open_recipe(brie_and_wheel)
  tab.click("Spring")
  enter(tab, "Target for Wheel vat", "1.20")
  expect tag(tab, "Milk drawn off from Milk to skim").starts_with("0.00 kg")
  expect tab.texts(css(".kind-vat .summary"))
    == ["Short of 0.91 kg of fat", "Short of 5.15 kg of fat"]
  expect tab.texts(css(".answer p")) == [
    "The vat gets 1.16, not 1.20. It would take about 2.42 kg more of 40% cream.",
    "The vat gets 1.16, not 1.80. It would take about 14.15 kg more of 40% cream.",
  ]
}

test "a first vat that's short of protein is skimmed outright, and the second is still served" {
  tab = open_recipe(brie_and_wheel)
  enter(tab, "Target for Wheel vat", "0.01")
  expect tag(tab, "Milk drawn off from Milk to skim").starts_with("650.00 kg")
  expect tab.texts(css(".kind-vat .summary"))
    == ["Short of 20.54 kg of protein", "262.63 kg at 1.80 fat : protein"]
  expect tab.has_text(css(".missed"), "The vat gets 0.02, not 0.01.")
}

test "a vat that's short of fat still says how much cream to pour in" {
  // 8.799 kg of protein needs 21.997 of fat, and has 18.58. Cream nets 0.40 − 2.5 × 0.02.
  tab = open_recipe(brie_and_wheel)
  enter(tab, "Target for Brie vat", "2.50")
  expect tab.texts(css(".answer:not(.missed)")) == ["Skim 195.68 kg of the 650.00 kg of milk."]
  expect tab.texts(css(".missed > *")) == [
    "Short of 3.42 kg of fat.",
    "The vat gets 2.11, not 2.50. It would take about 9.76 kg more of 40% cream.",
    "Draw off 20.20 kg of the 20.20 kg of cream.",
  ]
}

test "a vat that's short of protein still says how much to skim" {
  tab = open_recipe(brie_and_wheel)
  enter(tab, "Target for Wheel vat", "0.01")
  expect tab.texts(css(".missed strong"))
    == ["Short of 20.54 kg of protein.", "Skim 650.00 kg of the 650.00 kg of milk."]
  expect tab.texts(css(".answer:not(.missed)")) == ["Draw off 12.63 kg of the 67.09 kg of cream."]
}

test "whatever the targets, the morning gives the weight at each split that's worked out" {
  set_time_limit(120s)
  tab = open_recipe(brie_and_wheel)
  targets = ["0.01", "0.90", "1.80", "50"]
  for wheel in targets {
    enter(tab, "Target for Wheel vat", wheel)
    for brie in targets {
      enter(tab, "Target for Brie vat", brie)
      milk = tag(tab, "Milk drawn off from Milk to skim")
      cream = tag(tab, "Cream drawn off from Cream to pour back")
      [for_wheel, for_brie] = tab.texts(css(".answer")) else panic("a vat has no answer")
      expect for_wheel.contains("Skim {milk.cut(',').0} of")
      expect for_brie.contains("Draw off {cream.cut(',').0} of")
    }
  }
}

test "a vat whose free splits get nothing is told so, and not to leave one free" {
  tab = open_recipe(brie_and_wheel)
  enter(tab, "Weight of Morning milk", "200")
  expect tab.texts(css(".missed"))[1]
    == "Short of 3.66 kg of fat. The vat gets 1.25, not 1.80. "
      + "It would take about 10.05 kg more of 40% cream. "
      + "Nothing reaches Milk to skim or Cream to pour back."
}

test "a vat with no free split is told to leave one" {
  tab = open_recipe("Kitchen feta")
  tab.click("Fix the fat to protein in Stock pot")
  enter(tab, "Target for Stock pot", "1.50")
  expect tab.texts(css(".missed p"))[0].ends_with(
    "cream. No split is free to change that. "
      + "Leave one for the sheet to work out, before a separator or on a cream line."
  )
}
