// The numbers in the page tests were worked out apart from this program, in floating point.
import test_tabs { css, open_tab }
import ./helpers { cheese, curd, enter, open_recipe, tag }

with test_tabs

test "the first sheet follows the milk to tomme, butter and ricotta" {
  tab = open_tab("/")
  expect tag(tab, "Milk from Morning milk") == "600.00 kg, 4.20% fat · 3.35% protein"
  expect tag(tab, "Milk drawn off from Milk to skim") == "130.31 kg, 4.20% fat · 3.35% protein"
  expect tag(tab, "Milk left from Milk to skim") == "469.69 kg, 4.20% fat · 3.35% protein"
  expect tag(tab, "Cream from Separator") == "13.45 kg, 40.00% fat · 2.10% protein"
  expect tag(tab, "Skim milk from Separator") == "116.60 kg, 0.07% fat · 3.49% protein"
  expect tag(tab, "Butter from Churn") == "6.43 kg, 82.00% fat · 0.63% protein"
  expect tag(tab, "Curd from Tomme vat") == "66.44 kg, 27.00% fat · 22.55% protein"
  expect tag(tab, "Whey from Tomme vat") == "516.92 kg, 0.34% fat · 0.92% protein"
  expect tag(tab, "Cheese from Cave") == "61.13 kg, 29.34% fat · 24.51% protein"
  expect tag(tab, "Ricotta from Whey kettle") == "16.89 kg, 8.93% fat · 14.01% protein"
  expect tab.texts(css(".box .lost"))
    == ["Bowl sludge 0.26 kg", "Fines and spills 2.93 kg", "Rinsings 0.13 kg", "Steam 10.34 kg"]
  expect tab.texts(css(".kind-vat .summary")) == ["586.29 kg at 1.00 fat : protein"]
  expect tab.texts(css(".kind-cave .summary")) == ["Drying 5.32 kg"]
  expect tab.texts(css(".kind-product"))
    == ["Tomme 61.13 kg", "Butter 6.43 kg", "Buttermilk 6.89 kg", "Ricotta 16.89 kg"]
}

test "the balance lists every product and named loss, and its totals agree" {
  expect open_tab("/").texts(css(".accounts tbody tr:has(span)")) == [
    "Morning milk Milk in 600.00 25.20 20.10",
    "Total in 600.00 25.20 20.10",
    "Tomme Product 61.13 17.94 14.98",
    "Butter Product 6.43 5.27 0.04",
    "Buttermilk Product 6.89 0.05 0.24",
    "Ricotta Product 16.89 1.51 2.37",
    "Bowl sludge at Separator Loss 0.26 0.01 0.01",
    "Fines and spills at Tomme vat Loss 2.93 0.10 0.10",
    "Drying at Cave Loss 5.32 0.00 0.00",
    "Rinsings at Churn Loss 0.13 0.05 0.00",
    "Steam at Whey kettle Loss 10.34 0.00 0.00",
    "Pigs’ trough Loss 489.69 0.27 2.37",
    "Total out 600.00 25.20 20.10",
  ]
}

test "the grana's two milkings make cheese, and butter from two creams" {
  tab = open_recipe("Grana and whey butter")
  expect tab.texts(css(".answer")) == ["Skim 322.53 kg of the 520.00 kg of milk."]
  expect tab.texts(css(".kind-vat .summary")) == ["1,048.44 kg at 0.80 fat : protein"]
  expect tab.texts(css(".kind-product"))
    == ["Grana 81.52 kg", "Butter 18.96 kg", "Buttermilk 23.19 kg"]
  expect tab.texts(css(".accounts tr:has(.total)"))
    == ["Total in 1,080.00 41.00 36.44", "Total out 1,080.00 41.00 36.44"]
}

test "the morning's make in README.md runs as it's shown" {
  tab = open_tab("/")
  enter(tab, "Weight of Morning milk", "500")
  enter(tab, "Fat in Morning milk", "4.50")
  enter(tab, "Protein in Morning milk", "3.40")
  enter(tab, "Target for Tomme vat", "1.10")
  expect tab.texts(css(".answer")) == ["Skim 91.23 kg of the 500.00 kg of milk."]
  expect tag(tab, "Curd from Tomme vat").starts_with("59.34 kg")
  expect tab.texts(css(".kind-product"))[..2] == ["Tomme 54.59 kg", "Butter 4.82 kg"]
  slip: List<Text> = [
    "The yield slipped most at Tomme vat. Curd is 2.34 kg (3.94%) under the 59.34 kg predicted.",
  ]
  enter(tab, curd, "57")
  expect tab.texts(css(".slip")) == slip
  enter(tab, cheese, "52.44")
  expect tab.texts(css(".mark")) == ["−2.34", "−2.15 upstream"] and tab.texts(css(".slip")) == slip
}
