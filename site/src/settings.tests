import test_tabs { css, open_tab }
import ./helpers { box, enter, tag }

with test_tabs

test "a vat's rates each change the curd" {
  // 19.809 kg each of fat and protein: 0.98 × 19.809 × (0.80 + 0.70) × 1.09 / 0.5 is 63.48.
  tab = open_tab("/")
  tab.click(box("Tomme vat"))
  enter(tab, "Fat recovered", "80")
  enter(tab, "Protein recovered", "70")
  enter(tab, "Moisture in the curd", "50")
  enter(tab, "Fines and spills", "2")
  expect tag(tab, "Curd from Tomme vat") == "63.48 kg, 24.46% fat · 21.41% protein"
  expect tab.texts(css(".input-total")) == ["In: 586.29 kg · 3.38% fat · 3.38% protein"]
}

test "a churn's rates each change the butter" {
  // 5.38 kg of fat: 0.95 × 5.38 × 0.9 / 0.8 is 5.75.
  tab = open_tab("/")
  tab.click(box("Churn"))
  enter(tab, "Fat in the butter", "80")
  enter(tab, "Fat recovered", "90")
  enter(tab, "Rinsings", "5")
  expect tag(tab, "Butter from Churn") == "5.75 kg, 80.00% fat · 0.70% protein"
}

test "the cave, the kettle and the separator have rates too" {
  tab = open_tab("/")
  tab.click(box("Cave"))
  enter(tab, "Weight lost by drying", "50")
  expect tag(tab, "Cheese from Cave").starts_with("33.22 kg")
  tab.click(box("Whey kettle"))
  enter(tab, "Moisture in the ricotta", "50")
  expect tag(tab, "Ricotta from Whey kettle").starts_with("8.44 kg")
  tab.click(box("Separator"))
  enter(tab, "Fat in the cream", "30")
  expect tag(tab, "Cream from Separator").contains(" 30.00% fat")
}

test "a split that's set by hand can leave the vat short, or be short itself" {
  tab = open_tab("/")
  tab.click(box("Milk to skim"))
  tab.click("Draw off a share")
  expect tab.value("Share to draw off") == "21.72"
  enter(tab, "Share to draw off", "0")
  expect tab.texts(css(".lacking .summary")) == ["Short of 5.10 kg of protein"]
  tab.click("Done")
  expect tab.has_text(css(".answer"), "about 145.71 kg more of skim milk. No split is free")

  tab.click(box("Milk to skim"))
  tab.click("Draw off a weight")
  enter(tab, "Weight to draw off", "650")
  expect tab.texts(css(".kind-split .summary")) == ["Short of 50.00 kg of milk"]
  expect tag(tab, "Milk drawn off from Milk to skim").starts_with("600.00 kg")
}

test "a split's card says what it's set for, what it's short of, or that nothing needs it" {
  tab = open_tab("/")
  tab.click(box("Milk to skim"))
  card = css(".inspector")
  expect tab.has_text(card, "For Tomme vat: Skim 130.31 kg of the 600.00 kg of milk.")
  tab.click("Draw off a weight")
  enter(tab, "Weight to draw off", "650")
  expect tab.has_text(card, "Short of 50.00 kg of milk. All that arrives is drawn off.")
  tab.click("Work it out for a vat’s target")
  tab.click("Done")
  tab.click("Fix the fat to protein in Tomme vat")
  tab.click(box("Milk to skim"))
  expect tab.has_text(card, "No vat’s target depends on this split yet, so half goes each way.")
}

test "a name that's left half typed goes to its own box, and not the next one picked" {
  tab = open_tab("/")
  tab.click(box("Cave"))
  tab.type("Name", "Cellar")
  tab.click(box("Churn"))
  expect tab.texts(css(".kind-cave strong")) == ["Cellar"] and tab.value("Name") == "Churn"
  enter(tab, "Name", " ")
  expect tab.value("Name") == "Churn"
}

test "fixing a split's weight starts from what was worked out" {
  tab = open_tab("/")
  tab.click(box("Milk to skim"))
  tab.click("Draw off a weight")
  expect tab.value("Weight to draw off") == "130.31"
}
