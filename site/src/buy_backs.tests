// What the page says of an exclusive that its seller has bought back.
import test_tabs { BrowserTab, css }
import ./kit/steps {
  fill_in, findings, holdings, left_to_sell, open_question, problems, show, start_ending, verdicts,
}
import ./kit/works { Sale, one_owner, sale }
import ./rules/contract { to_sell_exclusively, to_use, to_use_alone }

with test_tabs

const sold_again = [
  sale(:owner, :agency, to_sell_exclusively),
  sale(:agency, :owner, to_sell_exclusively),
  sale(:owner, :agency, to_sell_exclusively, first: "2027-03-01"),
]

test "an exclusive that's sold, bought back and sold again is unclear until the old ones end" {
  tab = open_question(one_owner(sold_again))
  expect verdicts(tab, [:owner, :agency]) == "disputed no"
  expect verdicts(tab, [:owner], date: "2027-02-28") == "yes"
  expect problems(tab) == [
    "Order unclear",
    "Germany German · Print 1 Mar 2027 – 31 Dec 2027 (306 days)",
    "#1 Agency",
    "#3 Agency",
  ]
  end_from_march(tab, [1, 2])
  expect problems(tab).is_empty()
  expect verdicts(tab, [:owner, :agency]) == "no yes"
}

test "an older licence gives no yes to a party that granted its exclusive back" {
  tab = open_question(one_owner([
    sale(:owner, :agency, to_use, last: "2027-06-30"),
    sale(:owner, :agency, to_sell_exclusively),
    sale(:agency, :owner, to_use_alone),
  ]))
  expect verdicts(tab, [:owner, :agency]) == "disputed disputed"
  expect verdicts(tab, [:owner, :agency], date: "2027-07-01") == "yes no"
  expect problems(tab) == [
    "Order unclear",
    "Germany German · Print 1 Jan 2027 – 30 Jun 2027 (181 days)",
    "#1 Agency",
    "#2 Agency",
  ]
  expect left_to_sell(tab, :owner) == ["From 1 Jan 2028", "Exclusive or not"]
  expect left_to_sell(tab, :agency).is_empty()
}

test "two grants back of one sale aren't unclear" {
  tab = open_question(one_owner([
    sale(:owner, :agency, to_sell_exclusively),
    sale(:agency, :owner, to_use_alone),
    sale(:agency, :owner, to_use),
  ]))
  expect verdicts(tab, [:owner, :agency]) == "yes no" and problems(tab).is_empty()
}

test "Problems gives advice, and May it run? and Holdings give the reason" {
  tab = open_question(
    one_owner(sold_again + [sale(:owner, :osaka, to_use, first: "1970-01-01", last: "1970-01-01")])
  )
  show(tab, "May it run?", :owner)
  tab.type("On", "2027-02-28")
  tab.type("Through (optional)", "2027-03-02")
  expect findings(tab)[..4] == [
    "Order unclear between #1, #3 and a buy-back",
    "Germany German · Print 1 Mar 2027 – 2 Mar 2027 (2 days)",
    "Clear to run",
    "Germany German · Print 28 Feb 2027 (1 day)",
  ]
  expect tab.texts(css(".label:not(.dim) .tag")) == ["#1", "#2", "#3"]
  show(tab, "Holdings", :owner)
  expect tab.texts(css(".order_unclear h3, .order_unclear li, .granted_back li, .tile.disputed"))
    == [
      "DE",
      "Germany German · Print 1 Jan 2027 – 28 Feb 2027 (59 days)",
      "Disputed, since the order of a buy-back is unclear",
      "Germany German · Print 1 Mar 2027 – 31 Dec 2027 (306 days)",
    ]
  expect holdings(tab, :agency)
    == ["Signed away exclusively", "Germany German · Print 1 Jan 2027 – 31 Dec 2027 (365 days)"]
  tab.click("Problems 1")
  expect tab.texts(css(".problem p")) == [
    "Owner granted these to Agency twice, and also bought them back exclusively. "
      + "The page can't tell which came last. "
      + "End whichever contracts were superseded, which may include the grant back:",
  ]
}

test "the form warns of an unclear order, whichever of the contracts is entered last" {
  var entered: List<Sale> = sold_again
  last = entered.remove(each(0..3))
  tab = open_question(one_owner(entered))
  tab.click("New contract from {last.seller.label}")
  tab.type("Buyer", last.buyer.label)
  fill_in(tab, "Germany", "German", "Print")
  tab.click("Exclusive")
  expect tab.texts(css(".check h3, .check li"))[..2]
    == ["Order unclear", "Germany German · Print 1 Mar 2027 – 31 Dec 2027 (306 days)"]
}

fn end_from_march(tab: BrowserTab, numbers: [Int]) {
  for number in numbers {
    start_ending(tab, "Contract {number}", "2027-03-01")
    tab.click("End contract")
  }
}

// These are the README's two limits.
test "an older licence further round a circle gives a wrong yes, until it's ended" {
  tab = open_question(one_owner([
    sale(:agency, :tokyo, to_use),
    sale(:owner, :agency, to_sell_exclusively),
    sale(:agency, :tokyo, to_sell_exclusively),
    sale(:tokyo, :owner, to_sell_exclusively),
  ]))
  expect verdicts(tab, [:owner, :agency, :tokyo]) == "yes no yes" and problems(tab).is_empty()
  end_from_march(tab, [1])
  expect verdicts(tab, [:owner, :agency, :tokyo]) == "yes no no"
}

test "a resale that gets back to the first buyer gives a wrong yes, until the old two are ended" {
  tab = open_question(one_owner([
    sale(:owner, :agency, to_sell_exclusively),
    sale(:agency, :owner, to_sell_exclusively),
    sale(:owner, :tokyo, to_sell_exclusively),
    sale(:tokyo, :agency, to_sell_exclusively),
  ]))
  expect verdicts(tab, [:owner]) == "yes" and problems(tab)[0] == "Sold twice"
  end_from_march(tab, [1, 2])
  expect verdicts(tab, [:owner, :agency, :tokyo]) == "no yes no"
}
