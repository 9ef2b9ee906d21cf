import json
import test_tabs { TabStorageArea, css, open_tab }
import ./kit/steps { choose, delete_open_work, fill_in, import_file, open_with, titles }
import ./rules/sample

with test_tabs

test "a new work starts with its owner and our titles, and is still open after a reload" {
  tab = open_tab("/")
  choose(tab, "New work…")
  tab.type("Title", "Salt")
  expect tab.is_disabled("Create work")
  tab.type("Who owns it", "boussole")
  tab.click("Create work")
  tab.reload()
  expect tab.texts(css(".party strong")) == ["boussole", "Meridian Media", "Fernweh", "Longitude"]
  expect tab.is_visible("No contracts yet")
}

test "a work can be renamed or deleted, but the last one stays" {
  tab = open_tab("/")
  for _ in 0..2 { delete_open_work(tab) }
  choose(tab, "Rename this work…")
  tab.type("Title", "Centuries")
  tab.click("Save work")
  expect titles(tab) == ["Centuries"]
  tab.click("Works")
  expect tab.is_disabled("Delete this work")
  tab.press("escape")
  for _ in 0..3 { tab.click("Undo") }
  expect titles(tab).size == 3 and tab.count(css(".party")) == 10
}

test "a downloaded file brings a changed work into another browser, and replaces nothing" {
  tab = open_tab("/")
  tab.click("Contract 4")
  tab.click("Delete")
  choose(tab, "Download all works")
  other = open_tab("/", browser: "laptop")
  import_file(other, tab.downloads()[0].body)
  expect other.is_visible("Added 1 work from works.json.") and other.count(css(".label")) == 9
  expect titles(other) == [
    "The Last Ice Road",
    "A City That Plans in Centuries",
    "The Salt Harvest",
    "The Last Ice Road (2)",
  ]
}

test "a file of something else is refused" {
  tab = open_tab("/")
  import_file(tab, each(`{"works": []}`, "name,price"))
  expect tab.has_text(css(".toast"), "Nothing was added") and tab.is_disabled("Undo")
}

test "saved text that can't be read is reported" {
  tab = open_with("\{", area: each(TabStorageArea.unsent, TabStorageArea.local))
  expect tab.is_visible("What this browser had saved can't be read, so these are the samples.")
}

test "a form closes when another tab deletes what it's about" {
  (first, second) = (open_tab("/"), open_tab("/"))
  first.click("Contract 4")
  first.click(each("Edit", "End early"))
  expect first.count(css("dialog")) == 1
  second.click("Contract 4")
  second.click("Delete")
  expect first.count(css("dialog")) == 0
}

test "saved text that can't be read can be downloaded, even after the samples have been changed" {
  text = each("\{", `{"works": [{"title": "A year of contracts"}]}`)
  tab = open_with(text, area: each(TabStorageArea.unsent, TabStorageArea.local))
  tab.click("Download it")
  tab.press_in("Tagblatt", "right")
  choose(tab, "Download what couldn't be read")
  tab.reload()
  choose(tab, "Download what couldn't be read")
  expect tab.downloads().map(file => file.text()) == [text, text, text]
}

test "a file with a misspelled last day isn't read as contracts that never end" {
  tab = open_tab("/")
  import_file(tab, json.encode(sample.library(2027)).replace("last_day", "last_date"))
  expect tab.has_text(css(".toast"), "Nothing was added") and titles(tab).size == 3
}

test "works that a later version has saved with another field still open" {
  text = json.encode(sample.library(2027))
    .replace(`"title":"The Last Ice Road"`, `"title":"Ours","notes":""`)
  expect titles(open_with(text))[0] == "Ours"
}

test "a file that's opened twice adds its work once" {
  tab = open_tab("/")
  text = json.encode(sample.library(2027)).replace("Kaze", "Kaza")
  for _ in 0..2 { import_file(tab, text) }
  expect titles(tab).size == 4 and tab.is_visible("Every work in works.json is here already.")
}

test "creating a work that's here already says so" {
  tab = open_tab("/")
  for _ in 0..2 {
    tab.type("Work", "The Last Ice Road")
    choose(tab, "New work…")
    tab.type("Title", "Salt")
    tab.type("Who owns it", "Ann")
    tab.click("Create work")
  }

  expect titles(tab).size == 4 and tab.is_visible("“Salt” is here already.")
}

test "a contract can be added to a work from a file that has the largest number" {
  tab = open_tab("/")
  text = json.encode(sample.library(2027))
  import_file(tab, text.replace(`"number":10`, "\"number\":{Int.max_value()}"))
  tab.drag("New contract from Ingrid Solheim", "Tagblatt")
  fill_in(tab, "Peru", "Dutch", "Book")
  tab.click("Save contract")
  expect tab.count(css(".label")) == 11
}

test "a slip on Delete this work loses nothing" {
  tab = open_tab("/")
  choose(tab, "Delete this work")
  expect titles(tab).size == 3 and tab.is_focused("Cancel")
  tab.press(each("enter", "escape"))
  expect tab.count(css("dialog")) == 0
  tab.reload()
  expect titles(tab).size == 3
}

test "the question names what will go, and Undo brings it back" {
  tab = open_tab("/")
  tab.click("Contract 4")
  tab.click("Delete")
  before = tab.stored(:unsent, "library")
  choose(tab, "Delete this work")
  expect tab.is_visible("Delete “The Last Ice Road”?")
  expect tab.is_visible("Its 10 parties and 9 contracts will go with it.")
  tab.press("escape")
  delete_open_work(tab)
  expect titles(tab) == ["A City That Plans in Centuries", "The Salt Harvest"]
  tab.click(each(css(".toast button", text: "Undo"), css("header [aria-label=Undo]")))
  expect tab.stored(:unsent, "library") == before and tab.value("Work") == "1"
}

test "the question is withdrawn if another tab changes or deletes that work, but not another" {
  (first, second) = (open_tab("/"), open_tab("/"))
  choose(first, "Delete this work")
  second.type("Work", "A City That Plans in Centuries")
  second.press_in("Fernweh", "right")
  expect first.is_visible("Delete work")
  second.type("Work", "The Last Ice Road")
  if each(true, false) {
    delete_open_work(second)
  } else {
    for target in ["Contract 4", "Delete"] { second.click(target) }
  }

  expect first.count(css("dialog")) == 0
}

test "the page's keys do nothing behind the question" {
  tab = open_tab("/")
  choose(tab, "Delete this work")
  tab.press("p")
  expect tab.count(css("dialog")) == 1 and tab.is_focused("Cancel")
}
