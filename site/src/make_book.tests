import test_tabs { BrowserTab, css, open_blank_tab, open_tab, wait }
import ./helpers {
  add_backup, butter, curd, enter, open_recipe, pour, pour_into_new, save_backup, split_line, tag,
}

with test_tabs

fn listed(tab: BrowserTab) -> List<Text> { tab.texts(css("dialog tbody tr:has(button)")) }

test "the next morning has empty blanks, and the last one keeps its weights" {
  tab = open_tab("/")
  enter(tab, "Title", "Tomme")
  enter(tab, butter, "6.10")
  tab.type("Notes", "Slow to set")
  tab.double_click("Next morning")
  expect [butter, "Notes", "Date"].map(field => tab.value(field)) == ["", "", "2027-03-02"]
  expect tab.is_disabled("Undo")
  tab.click("Spring")
  tab.click("Make book")
  expect listed(tab)
    == ["Tomme Showing Mar 2, 2027 600.00 3.70 3.20 0", "Tomme Mar 1, 2027 600.00 4.20 3.35 1"]
  tab.click("Open Tomme, Mar 1, 2027")
  tab.reload()
  expect tab.value(butter) == "6.10" and tab.value("Notes") == "Slow to set"
}

test "the morning after an old sheet is today" {
  tab = open_tab("/")
  enter(tab, "Date", "2027-01-15")
  tab.click("Next morning")
  expect tab.value("Date") == "2027-03-01"
}

test "a sheet that's left open overnight says that it isn't today's" {
  tab = open_tab("/")
  expect not tab.is_visible(css(".earlier"))
  wait(21h)
  expect tab.is_visible(css(".earlier"))
  tab.click("Next morning")
  expect not tab.is_visible(css(".earlier")) and tab.value("Date") == "2027-03-02"
}

test "a make is drawn from a blank sheet, and worked backward" {
  tab = open_recipe("Blank sheet")
  expect tab.is_visible(css(".invitation"))
  tab.click("Add Tank")
  enter(tab, "Weight of Tank", "600")
  enter(tab, "Fat in Tank", "4.2")
  enter(tab, "Protein in Tank", "3.35")
  pour_into_new(tab, "Milk from Tank", "Vat")
  tab.click("Fix the fat to protein in Vat")
  expect tab.texts(css(".answer")) == ["The milk is right as it is."]
  enter(tab, "Target for Vat", "1")
  split_line(tab, "Milk from Tank")
  pour_into_new(tab, "Milk drawn off from Split", "Separator")
  pour(tab, "Skim milk from Separator", into: "Vat")
  expect tag(tab, "Milk drawn off from Split").starts_with("130.31 kg")
}

test "deleting a sheet asks first" {
  tab = open_recipe("Kitchen feta")
  tab.click("Make book")
  tab.click("Delete Kitchen feta, Mar 1, 2027")
  tab.click("Cancel")
  expect listed(tab).size == 1
  tab.click("Delete Kitchen feta, Mar 1, 2027")
  tab.click("Delete it")
  expect listed(tab).is_empty()
  tab.click("Close")
  expect tab.value("Title") == "Tomme, butter and ricotta"
}

test "a saved sheet that can't be read is counted, and the other keeps its weight" {
  tab = open_tab("/")
  enter(tab, curd, "64.10")
  tab.store_file("sheets/spoiled", "not a sheet".bytes)
  if each(false, true) { tab.reload() }
  tab.click("Make book")
  expect listed(tab) == ["Tomme, butter and ricotta Showing Mar 1, 2027 600.00 4.20 3.35 1"]
  expect tab.is_visible("1 saved sheet couldn’t be read.")
  tab.click("Close")
  expect tab.value(curd) == "64.10"
}

test "a backup carries the weights to another browser, once" {
  tab = open_tab("/")
  enter(tab, butter, "6.10")
  backup = save_backup(tab)

  phone = open_tab("/", browser: "phone")
  phone.click("Make book")
  expect add_backup(phone, "cut.json", backup[..200])[0].ends_with("Nothing was added.")
  expect add_backup(phone, "book.json", backup) == ["Added 1 sheet that the book didn’t have."]
  expect add_backup(phone, "again.json", backup) == ["Added 0 sheets that the book didn’t have."]
  phone.click("Close")
  expect phone.value(butter) == "6.10"
}

test "an older backup doesn't replace a newer weight" {
  tab = open_tab("/")
  enter(tab, butter, "6.10")
  backup = save_backup(tab)
  tab.click("Close")
  enter(tab, butter, "6.20")
  tab.click("Make book")
  _ = add_backup(tab, "book.json", backup)
  expect listed(tab).size == 2
  tab.click("Close")
  expect tab.value(butter) == "6.20"
}

test "a tab stays on the sheet that it's writing on when another tab starts a new one" {
  dairy = open_tab("/")
  enter(dairy, butter, "6.10")
  open_tab("/").click("Next morning")
  expect dairy.value("Date") == "2027-03-01" and dairy.value(butter) == "6.10"
}

const written_in: List<Text> = [butter, "Fat in Morning milk", "Target for Tomme vat", "Title"]

test "what's written in a field is kept when the page is hidden" {
  set_time_limit(120s)
  var tab = open_tab("/")
  for field in written_in + ["Notes"] {
    tab.type(field, "0.75")
    tab.hide()
    expect tab.is_focused(field)
    tab = open_tab("/")
    expect tab.value(field) == "0.75"
  }
}

test "the browser asks before a reload or a close, just when an entry isn't saved" {
  set_time_limit(120s)
  is_closing = each(false, true)
  for at, field in written_in {
    for is_saved in [false, true] {
      tab = open_tab("/")
      if is_saved { enter(tab, field, "0.85") } else { tab.type(field, "0.75") }
      if is_closing { tab.close() } else { tab.reload() }
      expect open_blank_tab().browser_messages() == List.filled(at + 1, "Leave site?")
    }
  }
}
