import json
import test_tabs { css, open_tab }
import ../kit/steps { findings, open_with }
import ../rules/contract { to_sell, to_sell_exclusively, to_use, to_use_alone }
import ../rules/sample

with test_tabs

test "a contract shows what it says, and what of that arrives" {
  tab = open_tab("/")
  tab.click("#7 Harbor Review")
  expect findings(tab) == [
    "Non-exclusive, own use only",
    "United States English · Web 1 Jul 2027 – 30 Jun 2029 (731 days)",
    "What does reach Harbor Review",
    "United States English · Web 1 Jul 2027 – 31 Dec 2028 (550 days)",
  ]
  tab.click("Contract 8")
  expect tab.is_visible("Nothing reaches Tagblatt through this contract.")
  tab.click("Contract 1")
  expect tab.is_visible("All that it grants reaches Meridian Media.")
}

test "a deletion can be undone from its toast, but only until the next change" {
  tab = open_tab("/")
  tab.click("Contract 4")
  tab.click("Delete")
  expect tab.count(css(".label")) == 9 and tab.count(css(".problem")) == 3
  tab.click(css(".toast button", text: "Undo"))
  expect tab.count(css(".label")) == 10
  tab.click("Contract 4")
  tab.click("Delete")
  tab.press_in("Tagblatt", "right")
  expect not tab.is_visible(css(".toast button", text: "Undo"))
}

test "an exclusive that its seller never had isn't said to reach the buyer" {
  tab = open_tab("/")
  for target in ["Contract 9", "Edit", "Exclusive", "Save contract"] { tab.click(target) }
  expect tab.texts(css("aside .success")).is_empty()
  expect tab.is_visible("It all reaches Kaze Shobo, but not all of it exclusively.")
  for target in ["Kaze Shobo", "May it run?", "Ingrid Solheim"] {
    tab.click(css(".party, [role=tab]", showing: target))
  }

  expect findings(tab) == ["Clear to run", "Japan Japanese · Print, Web 1 Mar 2027 (1 day)"]
}

// Northlight buys on one set of terms in #2, and sells to Kaze on another in #9.
test "a contract is vouched for, or called exclusive, just when its seller's terms back it" {
  bought = each(to_use, to_use_alone, to_sell, to_sell_exclusively)
  sold = each(to_use, to_use_alone)
  var samples = sample.library(2027)
  edit work = samples.works[0]
  work.put_contract(Contract { ..work.contracts[1], terms: bought })
  work.put_contract(Contract { ..work.contracts[8], terms: sold })
  tab = open_with(json.encode(samples))
  is_backed = bought.can_pass_on and (bought.is_exclusive or not sold.is_exclusive)

  tab.click("Contract 9")
  expect tab.is_visible("All that it grants reaches Kaze Shobo.") == is_backed
  tab.click("Edit")
  expect tab.is_visible(css(".check .success")) == is_backed
  tab.click("Cancel")
  for target in ["Kaze Shobo", "May it run?", "Ingrid Solheim"] {
    tab.click(css(".party, [role=tab]", showing: target))
  }

  expect findings(tab).has("Exclusive to Kaze Shobo, under #9") == (is_backed and sold.is_exclusive)
}
