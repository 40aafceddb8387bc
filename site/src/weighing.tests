import test_tabs { css, open_tab, role, wait }
import ./helpers {
  butter, cheese, cream, curd, drawn_off, enter, fill, left, milk, open_recipe, skim, tag, whey,
}

with test_tabs

test "the yields list each product with its share of the 25.2 kg of fat" {
  expect open_tab("/").texts(css(".yield")) == [
    "Tomme 61.13 kg 71%",
    "Butter 6.43 kg 21%",
    "Buttermilk 6.89 kg 0%",
    "Ricotta 16.89 kg 6%",
    "All losses 508.67 kg 2%",
  ]
}

test "light butter from light cream is put down to the separator" {
  tab = open_tab("/")
  enter(tab, butter, "5.74")
  expect tab.texts(css(".slip"))
    == ["The yield slipped most at Churn. Butter is 0.69 kg (10.73%) under the 6.43 kg predicted."]
  enter(tab, cream, "12")
  expect tab.texts(css(".mark")) == ["−1.45", "−0.69 upstream"]
  expect tab.texts(css(".slip")) == [
    "The yield slipped most at Separator. Cream is 1.45 kg (10.78%) under the 13.45 kg predicted.",
  ]
}

test "a heavy weight is marked, and isn't called a slip" {
  tab = open_tab("/")
  enter(tab, curd, "66")
  expect tab.texts(css(".mark")) == ["✓"]
  enter(tab, curd, "70")
  expect tab.texts(css(".mark")) == ["+3.56"]
  expect tab.texts(css(".slip")) == ["Nothing that you’ve weighed has slipped."]
}

test "recalculating never overwrites a measured weight" {
  tab = open_tab("/")
  enter(tab, butter, "6.10")
  enter(tab, "Target for Tomme vat", "0.8")
  expect tag(tab, "Butter from Churn").starts_with("11.37 kg") and tab.value(butter) == "6.10"
  tab.click("Winter")
  enter(tab, "Weight of Morning milk", "0")
  tab.reload()
  expect tab.value(butter) == "6.10"
}

test "a slip of the pen keeps the weight, and an emptied blank rubs it out" {
  tab = open_tab("/")
  enter(tab, curd, "64")
  for slip in ["6o", "-1", "9999999"] { enter(tab, curd, slip) }
  tab.reload()
  expect tab.value(curd) == "64.00"
  enter(tab, curd, "")
  expect tab.count(css(".mark")) == 0
}

test "two tabs keep each other's weights" {
  office = open_tab("/")
  enter(office, cream, "12.00")
  dairy = open_tab("/")
  office.type("Fat in Morning milk", "4.50")
  enter(dairy, curd, "64.00")
  office.press("enter")
  for tab in [office, dairy] {
    expect [cream, curd, "Fat in Morning milk"].map(field => tab.value(field))
      == ["12.00", "64.00", "4.50"]
  }
}

test "the table parts each difference into what came from upstream and what arose here" {
  tab = open_tab("/")
  enter(tab, cream, "12")
  enter(tab, skim, "116")
  enter(tab, butter, "5.5")
  expect tab.texts(css(".weigh-in tbody tr:has(b)")) == [
    "Cream from Separator 13.45 12.00 0.00 −1.45",
    "Skim milk from Separator 116.60 116.00 0.00 −0.60",
    "Butter from Churn 6.43 5.50 −0.69 −0.24",
  ]

  expect tab.attribute(css(".mark", text: "−0.24"), "data-tip")
    == "Butter is 0.24 kg (4.18%) under the 5.74 kg expected from the weights upstream."

  // 130.306 kg went in, and 0.261 is bowl sludge.
  expect tab.texts(css(".unaccounted")) == ["Unaccounted loss at Separator: 2.05 kg."]
  enter(tab, cream, "15")
  expect tab.has_text(css(".unaccounted"), "Unaccounted gain at Separator: 0.95 kg.")
}

test "butter from two creams is put down to the light one, and in part to the churn" {
  tab = open_recipe("Grana and whey butter")
  enter(tab, "Actual kg of Cream from Whey separator", "10")
  enter(tab, butter, "17")
  expect tab.texts(css(".slip")) == [
    "The yield slipped most at Whey separator. "
      + "Cream is 1.67 kg (14.31%) under the 11.67 kg predicted.",
  ]
  expect tab.texts(css(".weigh-in tbody tr:has(b)")) == [
    "Cream from Whey separator 11.67 10.00 0.00 −1.67",
    "Butter from Churn 18.96 17.00 −0.59 −1.37",
  ]
  expect tab.count(css(".unaccounted")) == 0
}

test "whey that's light by what the curd gained hasn't slipped" {
  tab = open_tab("/")
  enter(tab, curd, "74.00")
  enter(tab, whey, "509.36")
  expect tab.texts(css(".slip")) == ["Nothing that you’ve weighed has slipped."]
  expect tab.count(css(".mark.under, .weigh-in .short")) == 0
  expect tab.texts(css(".mark")) == ["+7.56", "−7.56"]
  expect tab.attribute(css(".mark", text: "−7.56"), "data-tip")
    == "Whey is 7.56 kg under the 516.92 kg predicted, which is no slip after what the curd gained."
  expect tab.texts(css(".weigh-in tbody tr:has(b)")) == [
    "Curd from Tomme vat 66.44 74.00 0.00 +7.56",
    "Whey from Tomme vat 516.92 509.36 0.00 −7.56",
  ]
}

test "whey has slipped by what's still missing after the curd's gain" {
  tab = open_tab("/")
  enter(tab, curd, "74.00")
  enter(tab, whey, "490.00")
  expect tab.texts(css(".slip")) == [
    "The yield slipped most at Tomme vat. "
      + "Whey is 19.36 kg (3.75%) under the 516.92 kg predicted, beyond what the curd gained.",
  ]
  expect tab.texts(css(".mark.under, .weigh-in .short"))
    == ["−26.92", "−26.92", "Unaccounted loss at Tomme vat: 19.36 kg."]
}

test "heavy butter and light buttermilk don't hide a slip at the vat" {
  tab = open_tab("/")
  enter(tab, butter, "6.70")
  enter(tab, "Actual kg of Buttermilk from Churn", "6.62")
  enter(tab, curd, "64.50")
  expect tab.texts(css(".slip")) == [
    "The yield slipped most at Tomme vat. Curd is 1.94 kg (2.92%) under the 66.44 kg predicted.",
  ]
}

test "cream and butter that weigh just what was predicted haven't slipped" {
  tab = open_tab("/")
  enter(tab, "Weight of Morning milk", "20")
  expect tag(tab, "Cream from Separator").starts_with("0.45 kg")
  expect tag(tab, "Butter from Churn").starts_with("0.21 kg")
  enter(tab, cream, "0.45")
  enter(tab, butter, "0.21")
  expect tab.texts(css(".slip")) == ["Nothing that you’ve weighed has slipped."]
}

test "weights that are just as predicted leave nothing unaccounted for" {
  tab = open_tab("/")
  enter(tab, cream, "13.45")
  enter(tab, skim, "116.60")
  enter(tab, curd, "66.44")
  enter(tab, cheese, "61.13")
  expect tab.texts(css(".mark, .unaccounted")) == ["✓", "✓", "✓", "✓"]
}

test "thin cream isn't blamed on the churn" {
  // Only 5.47 kg of fat went into the separator, so 16 kg of cream can't have 6.40.
  tab = open_tab("/")
  enter(tab, drawn_off, "130.31")
  enter(tab, cream, "16")
  enter(tab, butter, "6.43")
  expect tab.texts(css(".slip")) == ["Nothing that you’ve weighed has slipped."]
  expect tab.texts(css(".mark")) == ["✓", "+2.55", "✓"]
}

test "light whey is put down to the vat, and not to the cave" {
  tab = open_tab("/")
  enter(tab, whey, "500")
  enter(tab, cheese, "61.13")
  for is_filled in [false, true] {
    if is_filled { tab.click(fill) }
    expect tab.texts(css(".slip")) == [
      "The yield slipped most at Tomme vat. Whey is 16.92 kg (3.27%) under the 516.92 kg predicted.",
    ]
    expect tab.texts(css(".mark, .unaccounted"))
      == ["−16.92", "✓", "Unaccounted loss at Tomme vat: 16.92 kg."]
  }

  expect tab.value(curd) == "66.44"
  enter(tab, whey, "515")
  expect tab.texts(css(".slip")) == ["Nothing that you’ve weighed has slipped."]
}

test "heavy whey doesn't hide a slip at the cave" {
  tab = open_tab("/")
  enter(tab, whey, "521")
  enter(tab, cheese, "57.50")
  expect tab.texts(css(".slip"))
    == ["The yield slipped most at Cave. Cheese is 3.63 kg (5.94%) under the 61.13 kg predicted."]
}

test "heavy skim milk doesn't hide a slip at the churn" {
  tab = open_tab("/")
  enter(tab, skim, "117.50")
  enter(tab, butter, "6.00")
  expect tab.texts(css(".slip"))
    == ["The yield slipped most at Churn. Butter is 0.43 kg (6.69%) under the 6.43 kg predicted."]
  expect tab.texts(css(".unaccounted"))
    == ["Unaccounted gain at Separator: 0.90 kg. Check the scale, or the box’s settings."]
}

test "a split that lost nothing isn't named ahead of the vat" {
  tab = open_tab("/")
  enter(tab, drawn_off, "120")
  enter(tab, left, each("480", ""))
  enter(tab, curd, "63")
  expect tab.texts(css(".slip")) == [
    "The yield slipped most at Tomme vat. "
      + "Curd is 4.26 kg (6.33%) under the 67.26 kg expected from the weights upstream.",
  ]
  expect tab.texts(css(".mark.under, .weigh-in .short")) == ["−4.26", "−4.26"]
  expect tab.attribute(css(".mark", text: "−10.31"), "data-tip")
    == "Milk drawn off is 10.31 kg under the 130.31 kg predicted, "
      + "which is no slip after what the milk left gained."
  expect tab.texts(css(".weigh-in tbody tr:has(b)"))[0]
    == "Milk drawn off from Milk to skim 130.31 120.00 0.00 −10.31"
}

test "a split has slipped by what's still missing after its other line's gain" {
  tab = open_tab("/")
  for (blank, weight) in [(drawn_off, "120"), (left, "470"), (curd, "63")] {
    enter(tab, blank, weight)
  }

  expect tab.texts(css(".slip")) == [
    "The yield slipped most at Milk to skim. Milk drawn off is 10.00 kg (7.67%) under the "
      + "130.31 kg predicted, beyond what the milk left gained.",
  ]
  expect tab.texts(css(".mark.under"))[0] == "−10.31"
  expect tab.texts(css(".unaccounted")) == ["Unaccounted loss at Milk to skim: 10.00 kg."]
}

test "a weight that's written without Enter is kept when the tablet is put down" {
  tab = open_tab("/")
  tab.type(butter, "6.10")
  tab.hide()
  tab.close()
  expect open_tab("/").value(butter) == "6.10"
}

test "the keyboard can read what a mark means" {
  tab = open_tab("/")
  enter(tab, curd, "70")
  tab.press("tab")
  tab.press("shift+tab")
  wait(1s)
  expect tab.texts(role(:tooltip)) == ["Curd is 3.56 kg (5.36%) over the 66.44 kg predicted."]
}

test "every tip on the page is also on something that takes the focus" {
  tab = open_tab("/")
  for (blank, weight) in [(cream, "12"), (butter, "5.74"), (curd, "74"), (whey, "509.36")] {
    enter(tab, blank, weight)
  }

  enter(tab, milk, "600")
  for_the_mouse = "[data-tip]:not(button, input)"
  expect tab.count(css(".mark")) == 5
  for text in tab.texts(css(for_the_mouse)) {
    tip = tab.attribute(css(for_the_mouse, text: text), "data-tip") else ""
    expect tab.count(css(":is(button, input)[data-tip='{tip}']")) == 1
  }
}
