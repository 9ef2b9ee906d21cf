// What the page says of an exclusive that its seller never had.
import test_tabs { css }
import ./kit/steps { findings, holdings, left_to_sell, open_question, problems, verdicts }
import ./kit/works { one_owner, sale }
import ./rules/contract { to_sell, to_sell_exclusively, to_use, to_use_alone }

with test_tabs

const all_year = "Germany German · Print 1 Jan 2027 – 31 Dec 2027 (365 days)"

const false_promise = [
  sale(:owner, :agency, to_sell),
  sale(:agency, :tokyo, to_use_alone),
  sale(:owner, :osaka, to_use),
]

const by_kyoto = [sale(:agency, :kyoto, to_sell), sale(:kyoto, :nara, to_use)]

test "an agency's false promise doesn't stop the owner or the owner's buyer" {
  tab = open_question(one_owner(false_promise))
  expect verdicts(tab, [:owner, :osaka, :tokyo, :agency]) == "yes yes yes no"
  expect problems(tab) == ["No exclusive to give", all_year, "#2 Tokyo"]
  expect holdings(tab, :owner)
    == ["Owned outright", "Worldwide All languages · All formats At any time"]
  expect left_to_sell(tab, :owner)
    == ["From 1 Jan 2028", "Exclusive or not", "1 Mar 2027 – 31 Dec 2027", "Non-exclusive only"]
}

test "it does stop those who have the right from the agency" {
  tab = open_question(one_owner(false_promise[..] + by_kyoto))
  expect verdicts(tab, [:kyoto, :nara, :owner, :osaka, :tokyo]) == "disputed disputed yes yes yes"
  expect problems(tab) == [
    "Sold twice", all_year, "#2 Tokyo", "#4 Kyoto",
    "Rival grants", all_year, "#2 Tokyo", "#5 Nara",
    "No exclusive to give", all_year, "#2 Tokyo",
  ]
  expect left_to_sell(tab, :kyoto).is_empty()
}

test "an agency that does have the exclusive shuts out the owner's buyer too" {
  tab = open_question(one_owner([sale(:owner, :agency, to_sell_exclusively)] + false_promise[1..]))
  expect verdicts(tab, [:tokyo, :osaka, :owner, :agency]) == "yes disputed no no"
  expect problems(tab) == [
    "Sold twice", all_year, "#1 Agency", "#3 Osaka",
    "Rival grants", all_year, "#2 Tokyo", "#3 Osaka",
  ]
}

test "a second route doesn't free the agency's other buyer, until the agency's grant ends" {
  tab = open_question(
    one_owner(false_promise[..] + [sale(:agency, :osaka, to_use, last: "2027-03-01")])
  )
  expect verdicts(tab, [:owner, :osaka]) == "yes disputed"
  expect findings(tab)[0] == "Promised to Tokyo alone in #2, by a seller with no exclusive to give"
  expect verdicts(tab, [:owner, :osaka], date: "2027-03-02") == "yes yes"
}

test "an exclusive that's backed for half the year shuts out the owner's buyer for that half" {
  tab = open_question(
    one_owner(false_promise[..] + [sale(:owner, :agency, to_sell_exclusively, last: "2027-06-30")])
  )
  expect verdicts(tab, [:owner, :osaka], date: "2027-06-30") == "no disputed"
  expect verdicts(tab, [:owner, :osaka], date: "2027-07-01") == "yes yes"
  expect problems(tab)[4..] == [
    "Rival grants",
    "Germany German · Print 1 Jan 2027 – 30 Jun 2027 (181 days)",
    "#2 Tokyo",
    "#3 Osaka",
    "No exclusive to give",
    "Germany German · Print 1 Jul 2027 – 31 Dec 2027 (184 days)",
    "#2 Tokyo",
  ]
}
