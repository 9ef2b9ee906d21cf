import json
import test_tabs { css, open_tab }
import ../kit/steps {
  choose, end_all, ended, falling, findings, import_file, open_with, open_work, pick, start_editing,
  start_ending, verdicts,
}
import ../kit/works { day, long_chain, one_owner, sale, short_photographs, two_owners }
import ../rules/contract { to_sell, to_sell_exclusively, to_use, to_use_alone }
import ../rules/sample

with test_tabs

test "a contract shows what it says, and what of that arrives" {
  tab = open_tab("/")
  tab.click("#7 Harbor Review")
  expect findings(tab) == [
    "Non-exclusive, own use only",
    "United States English · Web 1 Jul 2027 – 30 Jun 2029 (731 days)",
    "What does reach Harbor Review",
    "United States English · Web 1 Jul 2027 – 31 Dec 2028 (550 days)",
  ]
  tab.click("Contract 8")
  expect tab.is_visible("Nothing reaches Tagblatt through this contract.")
  tab.click("Contract 1")
  expect tab.is_visible("All that it grants reaches Meridian Media.")
}

test "a deletion can be undone from its toast, but only until the next change" {
  tab = open_tab("/")
  tab.click("Contract 4")
  tab.click("Delete")
  expect tab.count(css(".label")) == 9 and tab.count(css(".problem")) == 3
  tab.click(css(".toast button", text: "Undo"))
  expect tab.count(css(".label")) == 10
  tab.click("Contract 4")
  tab.click("Delete")
  tab.press_in("Tagblatt", "right")
  expect not tab.is_visible(css(".toast button", text: "Undo"))
}

test "an exclusive that its seller never had isn't said to reach the buyer" {
  tab = open_tab("/")
  for target in ["Contract 9", "Edit", "Exclusive", "Save contract"] { tab.click(target) }
  expect tab.texts(css("aside .success")).is_empty()
  expect tab.is_visible("It all reaches Kaze Shobo, but not all of it exclusively.")
  for target in ["Kaze Shobo", "May it run?", "Ingrid Solheim"] {
    tab.click(css(".party, [role=tab]", showing: target))
  }

  expect findings(tab) == ["Clear to run", "Japan Japanese · Print, Web 1 Mar 2027 (1 day)"]
}

// Northlight buys on one set of terms in #2, and sells to Kaze on another in #9.
test "a contract is vouched for, or called exclusive, just when its seller's terms back it" {
  bought = each(to_use, to_use_alone, to_sell, to_sell_exclusively)
  sold = each(to_use, to_use_alone)
  var samples = sample.library(2027)
  edit work = samples.works[0]
  work.put_contract(Contract { ..work.contracts[1], terms: bought })
  work.put_contract(Contract { ..work.contracts[8], terms: sold })
  tab = open_with(json.encode(samples))
  is_backed = bought.can_pass_on and (bought.is_exclusive or not sold.is_exclusive)

  tab.click("Contract 9")
  expect tab.is_visible("All that it grants reaches Kaze Shobo.") == is_backed
  tab.click("Edit")
  expect tab.is_visible(css(".check .success")) == is_backed
  tab.click("Cancel")
  for target in ["Kaze Shobo", "May it run?", "Ingrid Solheim"] {
    tab.click(css(".party, [role=tab]", showing: target))
  }

  expect findings(tab).has("Exclusive to Kaze Shobo, under #9") == (is_backed and sold.is_exclusive)
}

test "Reinstate brings back just the one contract" {
  tab = open_work(one_owner(long_chain))
  start_ending(tab, "Contract 1", "2027-07-01")
  end_all(tab, 3)
  tab.click("Reinstate")
  expect ended(tab) == ["#2 1 Jul 2027", "#3 1 Jul 2027"]
  expect verdicts(tab, [:group], date: "2027-07-01") == "yes"
  expect verdicts(tab, [:agency], date: "2027-07-01") == "no"
}

test "Reinstate leaves the ending that the tick replaced" {
  tab = open_work(one_owner([sale(:owner, :agency, to_sell), sale(:agency, :tokyo, to_sell)]))
  start_ending(tab, "Contract 2", "2027-10-01")
  tab.click("End contract")
  start_ending(tab, "Contract 1", "2027-07-01")
  list = falling(tab)
  end_all(tab, 2)
  tab.reload()
  tab.click("Contract 2")
  details = tab.texts(css("aside .alert"))
  for target in ["Contract 1", "Reinstate", "Contract 2", "Reinstate"] { tab.click(target) }
  expect verdicts(tab, [:tokyo], date: "2027-09-30") == "yes"
  expect verdicts(tab, [:tokyo], date: "2027-10-01") == "no"
  expect list == ["#2 Agency → Tokyo, already ended from 1 Oct 2027"]
  expect details == [
    "Ended early. It grants nothing from 1 Jul 2027 on. Reinstate would leave it ended from 1 Oct 2027.",
  ]
  tab.click("Contract 2")
  expect tab.texts(css("aside .alert")) == ["Ended early. It grants nothing from 1 Oct 2027 on."]
  tab.click("Reinstate")
  expect verdicts(tab, [:tokyo], date: "2027-10-01") == "yes"
}

test "replaced endings survive an edit and a download, and come back one at a time" {
  tab = open_work(one_owner(long_chain[..2] + [sale(:agency, :tokyo, to_sell)]))
  start_ending(tab, "Contract 3", "2027-10-01")
  tab.click("End contract")
  for (label, date, count) in [("Contract 2", "2027-07-01", 2), ("Contract 1", "2027-05-01", 3)] {
    start_ending(tab, label, date)
    end_all(tab, count)
  }

  start_editing(tab, "Contract 3")
  pick(tab, "formats", "Web")
  tab.click("Save contract")
  choose(tab, "Download all works")
  other = open_tab("/", browser: "other")
  import_file(other, tab.downloads()[0].body)
  other.click("Contract 3")
  expect other.has_text(css("aside .finding"), "Print, Web")
  for left in [some("#3 1 Jul 2027"), some("#3 1 Oct 2027"), none] {
    other.click("Reinstate")
    expect ended(other)[..2] == ["#1 1 May 2027", "#2 1 May 2027"] and ended(other).get(2) == left
  }
}

test "a double click on Reinstate takes back one ending" {
  var work = one_owner(long_chain)
  for date in ["2027-10-01", "2027-07-01"] { work.end_contract(3, day(date)) }
  tab = open_work(work)
  tab.click("Contract 3")
  tab.double_click("Reinstate")
  expect ended(tab) == ["#3 1 Oct 2027"]
  tab.press_in("Reinstate", "enter")
  expect ended(tab).is_empty()
}

test "Reinstate leaves an ending that another tab made while End early was open" {
  (first, second) = (open_work(one_owner(long_chain)), open_tab("/"))
  start_ending(first, "Contract 3", each("2027-04-01", "2027-05-01", "2027-07-01"))
  start_ending(second, "Contract 3", "2027-05-01")
  for tab in [second, first] { tab.click("End contract") }
  first.click("Reinstate")
  expect ended(first) == ["#3 1 May 2027"]
}

test "a contract names its elements, and says what arrives of each" {
  tab = open_work(two_owners(short_photographs))
  tab.click("Contract 3")
  all_year = "Germany German · Print 1 Jan 2027 – 31 Dec 2027 (365 days)"
  expect findings(tab) == [
    "Non-exclusive, own use only",
    "Text and Photographs",
    all_year,
    "What does reach Fernweh",
    "Text",
    all_year,
    "Photographs",
    "Germany German · Print 1 Jan 2027 – 30 Jun 2027 (181 days)",
  ]
  tab.click("Contract 2")
  expect tab.is_visible("All that it grants reaches Group.")
}
