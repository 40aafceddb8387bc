import test_tabs { BrowserTab, css, open_blank_tab, open_tab, wait }
import ./helpers { box, butter, curd, enter, store }
import ./rules/fixtures
import ./rules/sheet { Spot, Station }

with test_tabs

fn ribbon_widths(tab: BrowserTab) -> List<Text> {
  ["cream", "skim", "whey"].map(
    name => tab.attribute(css(".ribbon[data-substance={name}] .liquid"), "stroke-width") else ""
  )
}

test "a ribbon is 2 pixels wide, and 32 more for all of the day's weight, fat or protein" {
  tab = open_tab("/")
  expect ribbon_widths(tab) == ["2.7", "8.2", "29.6"]
  tab.click("Follow the fat")
  expect ribbon_widths(tab) == ["8.8", "2.1", "4.3"]
  tab.click("Follow the protein")
  expect ribbon_widths(tab) == ["2.4", "8.5", "9.5"]
}

test "the whole diagram can be fitted to the window, and lines still land where they're dropped" {
  tab = open_tab("/")
  tab.click("See it all")
  expect tab.bounding_boxes(css(".box")).all(area => area.y + area.height < 800.0)
  tab.hover("Send Buttermilk from Churn")
  tab.pointer_down()
  tab.point_at(css(".kind-loss"), 20.0, 10.0)
  tab.pointer_up()
  expect tab.texts(css(".kind-loss")) == ["Pigs’ trough 496.58 kg"]
}

test "on a phone, only the diagram scrolls sideways" {
  tab = open_tab("/")
  tab.resize(360, 740)
  tab.reload()
  wait(100ms)
  expect 90.0 < tab.bounding_box(css(".kind-tank")).x < 110.0
  enter(tab, curd, "64")
  expect not tab.overflows_horizontally(css("html"))
  tab.click("See it all")
  expect not tab.overflows_horizontally(css("#frame"))
}

fn is_across_phone(tab: BrowserTab, name: Str) -> Bool {
  area = tab.bounding_box(css(".box", showing: name))
  0.0 <= area.x and area.x + area.width <= 390.0
}

test "on a phone, the diagram opens at its tank, even if the screen was wider at first" {
  tab = open_blank_tab()
  tab.resize(each(390, 844, 1280), 800)
  tab.visit("/")
  wait(100ms)
  tab.resize(390, 800)
  wait(100ms)
  expect is_across_phone(tab, "Morning milk")
}

test "the diagram opens at its first tank, even if other boxes were drawn before it" {
  var sheet = fixtures.empty_sheet()
  fixtures.put(edit sheet, :product)
  for (name, x) in [("Early", 900), ("Late", 1500)] {
    sheet.add(Station { name, process: fixtures.tank_of(100), spot: Spot { x, y: 20 } })
  }

  tab = open_tab("/")
  tab.resize(390, 800)
  store(tab, "drawn", sheet)
  wait(100ms)
  expect is_across_phone(tab, "Early")
}

test "once she has moved about the diagram, a change of screen leaves it where it is" {
  tab = open_tab("/")
  tab.resize(390, 800)
  wait(100ms)
  if each(false, true) {
    tab.scroll_by(box("Morning milk"), -400.0, 0.0)
  } else {
    tab.focus(butter)
  }

  wait(1s)
  tab.resize(390, 500)
  wait(100ms)
  expect is_across_phone(tab, "Rinsings") and not is_across_phone(tab, "Morning milk")
}

// Each cell in one row of the balance, after the heading that stands over its middle.
fn under_headings(tab: BrowserTab, row: Str) -> List<Text> {
  (headings, cells) = (css(".accounts thead th"), css(".accounts tbody {row} > *"))
  (titles, columns) = (tab.texts(headings), tab.bounding_boxes(headings))
  (texts, areas) = (tab.texts(cells), tab.bounding_boxes(cells))
  List.filled_by(texts.size, at => {
    middle = areas[at].x + areas[at].width / 2.0
    over = columns.find_where(column => column.x <= middle < column.x + column.width)
    "{over.map(it => titles[it]) else "Nothing"}: {texts[at]}"
  })
}

test "on a phone, the balance's numbers are in view under their own headings" {
  tab = open_tab("/")
  tab.resize(390, 800)
  expect under_headings(tab, "tr:has(.total)")[..4]
    == ["What: Total in", "Weight kg: 600.00", "Fat kg: 25.20", "Protein kg: 20.10"]
  expect tab.bounding_boxes(css(".accounts td")).all(cell => cell.x + cell.width <= 390.0)
}

test "at any width, the balance fits, and every cell is in its heading's column" {
  set_time_limit(120s)
  tab = open_tab("/")
  enter(tab, "Weight of Morning milk", each("600", "100000"))
  for width in [1280, 860, 769, 768, 600, 390, 360, 320, 1000] {
    tab.resize(width, 800)
    columns = tab.bounding_boxes(css(".accounts thead th"))
    cells = tab.bounding_boxes(css(".accounts tbody tr:has(span) > *"))
    expect columns.size >= 4 and cells.size == 13 * columns.size
    for at, cell in cells { expect cell.x == columns[at % columns.size].x }
    expect not tab.overflows_horizontally(css(".accounts .data-table"))
    for column in 3..=5 {
      expect not tab.overflows_horizontally(css(".accounts th:nth-child({column})"))
    }
  }
}

test "on a phone, a box's settings don't cover it" {
  tab = open_tab("/")
  tab.resize(390, 800)
  tab.click(css(".kind-vat"))
  wait(1s)
  expect not tab.bounding_box(css(".kind-vat")).overlaps(tab.bounding_box(css(".inspector")))
}

test "the help opens and closes" {
  tab = open_tab("/")
  tab.click("Help")
  expect tab.is_visible("Remove the picked box")
  tab.press("escape")
  expect tab.count(css("dialog")) == 0
}

test "clicking and typing at random breaks nothing" {
  set_time_limit(120s)
  open_tab("/").run_random_steps(80)
}

test "the top bar's buttons stay in one row at any width" {
  tab = open_tab("/")
  for width in [1280, 1200, 1100, 860, 390, 360, 320] {
    tab.resize(width, 800)
    tools = tab.bounding_boxes(css("header > .tool"))
    expect tools.all(tool => tool.y == tools[0].y and tool.x + tool.width <= F64(width))
  }
}
