// Tests of the page as a whole. Those of one panel, form or sheet are beside it.
import test_tabs { css, open_blank_tab, open_tab, wait }
import ./kit/steps { answer, fill_in, findings, open_work, problems, start_editing, tick }
import ./kit/works { tangled }

with test_tabs

// The first visit is on 1 March 2027, on the last day of that year, or in a later one.
test "README.md's example runs as it says, whatever the day" {
  (days_later, year) = each((0, 2027), (305, 2027), (306, 2028), (1341, 2030))
  tab = open_blank_tab()
  wait(24h * days_later)
  tab.visit("/")
  expect tab.is_visible("Problems 4")
  expect problems(tab)[..4] == [
    "Sold twice",
    "Austria, Switzerland German · Print 1 Oct {year} – 31 Dec {year} (92 days)",
    "#3 Fernweh",
    "#4 Alpenblick",
  ]

  tab.click("May it run?")
  tab.type("On", "{year}-06-01")
  expect answer(tab) == ["Yes, Fernweh may run it."]
  tab.type("On", "{year}-11-01")
  expect answer(tab) == ["Only in part."]
  expect findings(tab)[..2] == [
    "Exclusive to Alpenblick, under #4",
    "Austria, Switzerland German · Print 1 Nov {year} (1 day)",
  ]

  tab.click("Left to sell")
  tab.type("Language", "German")
  tab.type("Format", "Print")
  tab.click(css(".sheet .tile", text: "AT"))
  expect tab.texts(css("tbody tr"))
    == ["Austria German Print 1 Apr {year + 1} – 31 Dec {year + 2} Exclusive or not Sell"]
}

test "every panel tells one story about a right that's granted back and sold again" {
  tab = open_tab("/")
  tab.type("Work", "A City That Plans in Centuries")
  start_editing(tab, "Contract 2")
  tab.click("The buyer may pass these rights on")
  tab.click("Save contract")
  tab.click("New contract from Longitude")
  tab.type("Buyer", "El Faro Sur")
  fill_in(tab, "Ireland", "English", "Web")
  tab.click("The buyer may pass these rights on")
  tab.click("Save contract")
  sold = "Ireland English · Web 1 Mar 2027 – 29 Feb 2028 (366 days)"
  tab.click("Back")
  expect tab.texts(css(".problem h3, .problem li")) == ["Sold twice", sold]

  tab.click("El Faro Sur")
  expect tab.texts(css(".finding.disputed li")) == [sold]
  tab.click("Longitude")
  tab.click("Ireland")
  expect findings(tab).has("Sold exclusively, and granted back")

  tab.click("May it run?")
  expect answer(tab) == ["Yes, Longitude may run it."]
  tab.click("El Faro Sur")
  expect answer(tab) == ["No, El Faro Sur may not run it."]
  expect findings(tab)[findings(tab).size - 4..] == [
    "Exclusive to Meridian Media, under #1",
    "Ireland English · Web 1 Mar 2027 (1 day)",
    "The rights come through",
    "#5 Longitude → El Faro Sur",
  ]

  tab.click("Left to sell")
  tab.type("Seller", "El Faro Sur")
  expect tab.is_visible("El Faro Sur has nothing here to sell.")
}

test "the keys that the help lists open their forms" {
  tab = open_tab("/")
  (key, heading) = each(("?", "How rights travel"), ("p", "New party"), ("c", "New contract"))
  tab.press(key)
  expect tab.texts(css("dialog h2")) == [heading] and tab.is_disabled("Undo")
  tab.press("escape")
  expect tab.count(css("dialog")) == 0
}

test "every view fits a phone" {
  tab = open_tab("/")
  tab.type("Work", each("The Last Ice Road", "The Salt Harvest"))
  tab.resize(390, 800)
  for name in ["Timeline", "Left to sell", "Diagram", "Holdings", "May it run?", "New contract"] {
    tab.click(name)
    expect not tab.overflows_horizontally(css("html, .sheet, aside, dialog"))
  }
}

test "clicking and typing at random breaks nothing" {
  set_time_limit(120s)
  tab = open_tab("/")
  tab.type("Work", each("The Last Ice Road", "The Salt Harvest"))
  tab.run_random_steps(150)
}

test "a letter that's typed in a select or a field is no shortcut" {
  tab = open_tab("/")
  tab.click("May it run?")
  tab.press_in(each("Party", "Territories"), "p")
  expect tab.count(css("dialog")) == 0
}

test "a tangle of a hundred contracts can be opened and looked through" {
  set_time_limit(120s)
  tab = open_work(tangled(30, 100, element_count: each(1, 3)))
  expect tab.count(css(".label")) == 100
  tab.click("Holdings")
  tab.type("Party", "Party 0")
  expect tab.is_visible("Owned outright")
  tab.click("May it run?")
  expect tab.count(css(".flag[data-verdict]")) == 30
  tab.click("Left to sell")
  if tab.is_visible("Elements") {
    for name in ["Element 1", "Element 2"] { tick(tab, ".sheet", name) }
  }

  expect tab.count(css("tbody tr")) == 25
}
