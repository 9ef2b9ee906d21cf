import test_tabs { css, open_tab }
import ./kit/steps { answer, fill_in, findings, open_work, start_editing, tick }
import ./kit/works { tangled }

with test_tabs

test "the diagram draws each contract's terms, and marks those in trouble" {
  tab = open_tab("/")
  expect tab.texts(css(".party")).size == 10
  expect tab.texts("Contract 4") == ["#4 Austria, Switzerland German · Print Oct 2027 – Mar 2028"]
  expect tab.texts(css(".label[data-trouble=clash] .tag")) == ["#3", "#4"]
  expect tab.texts(css(".label[data-trouble=overreach] .tag")) == ["#5", "#7", "#8"]
  expect tab.count(css(".wire.exclusive[data-number]")) == 5
  expect tab.count(css(".wire[data-number='2'] .head")) == 2
  expect tab.count(css(".wire[data-number='3'] .head")) == 1
}

test "another work has its own diagram" {
  tab = open_tab("/")
  tab.type("Work", "A City That Plans in Centuries")
  expect tab.texts(css(".party strong"))
    == ["Longitude", "Meridian Media", "Fernweh", "El Faro Sur"]
  expect tab.count(css("[data-trouble]")) == 0
}

test "every panel tells one story about a right that's granted back and sold again" {
  tab = open_tab("/")
  tab.type("Work", "A City That Plans in Centuries")
  start_editing(tab, "Contract 2")
  tab.click("The buyer may pass these rights on")
  tab.click("Save contract")
  tab.click("New contract from Longitude")
  tab.type("Buyer", "El Faro Sur")
  fill_in(tab, "Ireland", "English", "Web")
  tab.click("The buyer may pass these rights on")
  tab.click("Save contract")
  sold = "Ireland English · Web 1 Mar 2027 – 29 Feb 2028 (366 days)"
  tab.click("Back")
  expect tab.texts(css(".problem h3, .problem li")) == ["Sold twice", sold]

  tab.click("El Faro Sur")
  expect tab.texts(css(".finding.disputed li")) == [sold]
  tab.click("Longitude")
  tab.click("Ireland")
  expect findings(tab).has("Sold exclusively, and granted back")

  tab.click("May it run?")
  expect answer(tab) == ["Yes, Longitude may run it."]
  tab.click("El Faro Sur")
  expect answer(tab) == ["No, El Faro Sur may not run it."]
  expect findings(tab)[findings(tab).size - 4..] == [
    "Exclusive to Meridian Media, under #1",
    "Ireland English · Web 1 Mar 2027 (1 day)",
    "The rights come through",
    "#5 Longitude → El Faro Sur",
  ]

  tab.click("Left to sell")
  tab.type("Seller", "El Faro Sur")
  expect tab.is_visible("El Faro Sur has nothing here to sell.")
}

test "the keys that the help lists open their forms" {
  tab = open_tab("/")
  (key, heading) = each(("?", "How rights travel"), ("p", "New party"), ("c", "New contract"))
  tab.press(key)
  expect tab.texts(css("dialog h2")) == [heading] and tab.is_disabled("Undo")
  tab.press("escape")
  expect tab.count(css("dialog")) == 0
}

test "every view fits a phone" {
  tab = open_tab("/")
  tab.type("Work", each("The Last Ice Road", "The Salt Harvest"))
  tab.resize(390, 800)
  for name in ["Timeline", "Left to sell", "Diagram", "Holdings", "May it run?", "New contract"] {
    tab.click(name)
    expect not tab.overflows_horizontally(css("html, .sheet, aside, dialog"))
  }
}

test "clicking and typing at random breaks nothing" {
  set_time_limit(120s)
  tab = open_tab("/")
  tab.type("Work", each("The Last Ice Road", "The Salt Harvest"))
  tab.run_random_steps(150)
}

test "a letter that's typed in a select or a field is no shortcut" {
  tab = open_tab("/")
  tab.click("May it run?")
  tab.press_in(each("Party", "Territories"), "p")
  expect tab.count(css("dialog")) == 0
}

test "the third sample has two owners, and photographs that run out first" {
  tab = open_tab("/")
  tab.type("Work", "The Salt Harvest")
  expect tab.texts(css(".party small"))[..2] == ["Owns Text", "Owns Photographs"]
  expect tab.texts(css(".problem :is(h3, h4, li)")) == [
    "Never acquired",
    "Photographs",
    "Germany, Austria German · Print 1 Jul 2027 – 31 Dec 2027 (184 days)",
  ]
}

test "a highlight lights just one element's contracts, until another work is opened" {
  tab = open_tab("/")
  expect not tab.is_visible("Highlight")
  tab.type("Work", "The Salt Harvest")
  for (choice, lit) in [
    ("Highlight Photographs", "#2 #3 #5"),
    ("No highlight", "#1 #2 #3 #4 #5"),
    ("Highlight Text", "#1 #3 #4"),
  ] {
    tab.type("Highlight", choice)
    expect tab.texts(css(".label:not(.dim) .tag")).join(" ") == lit
  }

  expect tab.count(css(".wire.dim")) == 2
  tab.type("Highlight", "Highlight Photographs")
  tab.type("Work", "The Last Ice Road")
  expect tab.count(css(".dim")) == 0
}

test "a tangle of a hundred contracts can be opened and looked through" {
  set_time_limit(120s)
  tab = open_work(tangled(30, 100, element_count: each(1, 3)))
  expect tab.count(css(".label")) == 100
  tab.click("Holdings")
  tab.type("Party", "Party 0")
  expect tab.is_visible("Owned outright")
  tab.click("May it run?")
  expect tab.count(css(".flag[data-verdict]")) == 30
  tab.click("Left to sell")
  if tab.is_visible("Elements") {
    for name in ["Element 1", "Element 2"] { tick(tab, ".sheet", name) }
  }

  expect tab.count(css("tbody tr")) == 25
}
