// Writing and reading the contracts of a work with two owners.
import test_tabs { BrowserTab, css }
import ./kit/steps { fill_in, findings, open_work, start_editing, tick, ticked }
import ./kit/works { sale, short_photographs, two_owners }
import ./rules/contract { to_use }

with test_tabs

test "a label and the Timeline name a contract's elements, unless it covers all" {
  tab = open_work(two_owners(short_photographs))
  expect tab.texts(css(".label")) == [
    "#1 Text DE AT CH German · Print, Web Jan 2027 – Dec 2027",
    "#2 Photographs Germany, Austria German · Print Jan 2027 – Jun 2027",
    "#3 Germany German · Print Jan 2027 – Dec 2027",
  ]
  tab.click("Timeline")
  expect tab.texts(css("tbody td:nth-child(3)")) == [
    "Text Germany, Austria, Switzerland German · Print, Web",
    "Photographs Germany, Austria German · Print",
    "Germany German · Print",
  ]
}

test "a new contract starts with what its seller owns or has bought, or else with all" {
  tab = open_work(two_owners([
    sale(:photographer, :group, to_use, of: :photographs),
    sale(:writer, :photographer, to_use, of: :text),
  ]))
  tab.click("New contract")
  for (seller, expected) in [
    ("Writer", "Text"),
    ("Photographer", "Text Photographs"),
    ("Group", "Photographs"),
    ("Rival", "Text Photographs"),
  ] {
    tab.type("Seller", seller)
    expect ticked(tab, "dialog").join(" ") == expected
  }

  // Once they've been chosen, they stay.
  tick(tab, "dialog", "Text")
  tab.type("Seller", "Writer")
  expect ticked(tab, "dialog") == ["Photographs"]
}

test "a contract needs an element, and is saved with those that are ticked" {
  tab = open_work(two_owners(short_photographs))
  tab.click("New contract from Photographer")
  tab.type("Buyer", "Rival")
  fill_in(tab, "Germany", "German", "Print")
  tick(tab, "dialog", "Photographs")
  expect tab.texts(css(".check .alert")) == ["Choose at least one element."]
  expect tab.is_disabled("Save contract")
  tick(tab, "dialog", "Photographs")
  tab.click("Save contract")
  tab.reload()
  expect tab.texts(css(".covers")) == ["Text", "Photographs", "Photographs"]
}

test "the form warns of a problem once, with its rights for each element" {
  tab = open_work(two_owners(short_photographs))
  tab.click("New contract from Group")
  expect tab.texts(css("dialog .tile.part")) == ["DE", "AT"]
  tab.type("Buyer", "Rival")
  fill_in(tab, "Germany", "German", "Print")
  tab.type("Last day, if any", "2027-03-31")
  tab.click("Exclusive")
  march = "Germany German · Print 1 Mar 2027 – 31 Mar 2027 (31 days)"
  expect findings(tab, within: "dialog")
    == ["Sold twice", "Text and Photographs", march, "No exclusive to give", "Photographs", march]
}

test "an edit warns of what it does to one element, and not of what was wrong with another" {
  tab = open_work(two_owners(short_photographs))
  start_editing(tab, "Contract 1")
  expect ticked(tab, "dialog") == ["Text"] and findings(tab, within: "dialog").is_empty()
  tab.type("Last day, if any", "2027-11-30")
  expect findings(tab, within: "dialog")
    == ["Never acquired", "Text", "Germany German · Print 1 Dec 2027 – 31 Dec 2027 (31 days)"]
}
