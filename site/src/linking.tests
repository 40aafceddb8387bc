import test_tabs { css, open_tab, wait }
import ./helpers {
  brie_and_wheel, cream, enter, open_recipe, pour, pour_into_new, split_line, tag, total_in,
}

with test_tabs

test "a loop is refused by name, and the diagram is left intact" {
  tab = open_tab("/")
  before = tab.texts(css(".station"))
  pour(tab, "Whey from Tomme vat", into: "Separator")
  expect tab.has_text(css(".toast"), "That would make a loop: Separator → Tomme vat → Separator.")
  expect tab.texts(css(".looped strong")) == ["Separator", "Tomme vat"]
  expect tab.texts(css(".station")) == before and tab.is_disabled("Undo")
  wait(5s)
  expect tab.count(css(".looped")) == 0
}

test "cream that's poured into the vat leaves the churn empty" {
  tab = open_tab("/")
  enter(tab, cream, "12.00")
  pour(tab, "Cream from Separator", into: "Tomme vat")
  expect tab.has_text(css(".toast"), "Cream now goes to Tomme vat instead of Churn.")
  expect tag(tab, "Butter from Churn") == "0.00 kg, Nothing flows here"
  expect tab.texts(css(".answer strong"))[0].ends_with("kg of protein.")
  expect tab.value(cream) == "12.00"
}

test "a split shares the cream between the churn and a new product" {
  tab = open_tab("/")
  split_line(tab, "Cream from Separator")
  tab.click("Draw off a weight")
  enter(tab, "Weight to draw off", "3.45")
  pour_into_new(tab, "Cream drawn off from Split", "Product")
  expect tab.texts(css(".yield")).has("Cream 3.45 kg 5%")

  // 10 kg of cream: 4 × 0.99 × 0.99 / 0.82
  expect tag(tab, "Butter from Churn").starts_with("4.78 kg")
}

test "unlinked whey is left standing until it's sent to a new kettle" {
  tab = open_tab("/")
  tab.click("Send Whey from Tomme vat")
  tab.click("Unlink")
  expect tab.texts(css(".yield")).has("Whey from Tomme vat 516.92 kg 7%")
  pour_into_new(tab, "Whey from Tomme vat", "Whey kettle")
  expect tag(tab, "Ricotta from Whey kettle 2").starts_with("16.89 kg")
  expect tag(tab, "Ricotta from Whey kettle").starts_with("0.00 kg")
}

test "a tank that's made to hold the cream has no milk of its own until she writes some in" {
  tab = open_tab("/")
  pour_into_new(tab, "Cream from Separator", "Tank")
  expect tag(tab, "Cream from Tank").starts_with("13.45 kg, 40.00% fat")
  expect total_in(tab) == "600.00"
  enter(tab, "Weight of Tank", "50")
  expect tag(tab, "Milk from Tank").starts_with("63.45 kg") and total_in(tab) == "650.00"
  tab.reload()
  expect total_in(tab) == "650.00"
  tab.click("Add Tank")
  expect total_in(tab) == "750.00"
}

test "cream that's poured into a new vat makes curd by the same formula as milk" {
  tab = open_tab("/")
  pour_into_new(tab, "Cream from Separator", "Vat")
  expect tag(tab, "Curd from Vat") == "9.90 kg, 49.22% fat · 2.16% protein"
  expect tag(tab, "Whey from Vat").starts_with("3.49 kg")
}

test "the amount to skim is right when it's the split's other line that's skimmed" {
  tab = open_tab("/")
  pour(tab, "Milk drawn off from Milk to skim", into: "Tomme vat")
  pour(tab, "Milk left from Milk to skim", into: "Separator")
  expect tag(tab, "Milk drawn off from Milk to skim").starts_with("469.69 kg")
  expect tab.texts(css(".answer")) == ["Skim 130.31 kg of the 600.00 kg of milk."]
}

test "a vat that gets what's left at a split is told how much that is" {
  tab = open_recipe(brie_and_wheel)
  pour(tab, "Cream drawn off from Cream to pour back", into: "Table cream")
  pour(tab, "Cream left from Cream to pour back", into: "Brie vat")
  expect tab.texts(css(".answer"))[1]
    == "Draw off 7.57 kg of the 20.20 kg of cream, and use the 12.63 kg that’s left."
}
