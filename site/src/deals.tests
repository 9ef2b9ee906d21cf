// Small works for page tests. Unless a test says otherwise, a contract is for Japan, in Japanese
// and in print, all through 2027.
import json
import test_tabs { BrowserTab, css }
import time { Date, DayNumber }
import ./diagram/arrange
import ./rules/block { Block }
import ./rules/catalog { Axis }
import ./rules/contract { Contract, Terms }
import ./rules/work { Library, Party, Work }
import ./steps { listed, open_with }

pub table Who | label: Str {
  owner       | "Owner"
  agency      | "Agency"
  tokyo       | "Tokyo"
  osaka       | "Osaka"
  kyoto       | "Kyoto"
  nara        | "Nara"
  accra       | "Accra"
}

pub data Grant { seller: Who, buyer: Who, terms: Terms, scope: Block }

pub const japan = Block {
  territories: Axis.territory.known("JP"),
  languages: Axis.language.known("ja"),
  formats: Axis.format.known("print"),
  first: day("2027-01-01"),
  last: day("2027-12-31"),
}

pub fn day(date: Str) -> DayNumber { Date.parse(date)?.day_number() else panic("that's a date") }

pub fn grant(seller: Who, buyer: Who, terms: Terms, scope: Block = japan) -> Grant {
  Grant { seller, buyer, terms, scope }
}

// Numbers the contracts from 1. May it run? is set to the first one's market, on 1 March 2027.
pub fn open_work(grants: [Grant]) -> BrowserTab {
  var work = Work(1, "A piece", :article, party(:owner))
  for Grant { seller, buyer, terms, scope } in grants {
    for who in [seller, buyer] { work.put_party(party(who)) }
    number = work.next_number()
    work.put_contract(Contract {
      number,
      seller: Int(seller),
      buyer: Int(buyer),
      elements: [1],
      scope,
      terms,
    })
  }

  for placed in arrange.tidied(work) { work.put_party(placed) }
  tab = open_with(json.encode(Library { works: [work] }))
  show(tab, "May it run?", grants[0].buyer)
  tab.type("On", "2027-03-01")
  tab
}

pub fn show(tab: BrowserTab, panel: Str, who: Who) {
  tab.click(panel)
  tab.type("Party", who.label)
}

// What May it run? tells each of them, with spaces between.
pub fn verdicts(tab: BrowserTab, parties: [Who], date: Str = "2027-03-01") -> Text {
  tab.click("May it run?")
  tab.type("On", date)
  parties
    .map(who => {
      tab.type("Party", who.label)
      tab.attribute(css(".verdict"), "data-verdict") else panic("there's a verdict")
    })
    .join(" ")
}

// Each problem's heading, rights and contracts.
pub fn problems(tab: BrowserTab) -> List<Text> {
  tab.click(css("aside [role=tab]:first-of-type"))
  tab.texts(css(".problem h3, .problem li, .problem .terms button"))
}

pub fn holdings(tab: BrowserTab, who: Who) -> List<Text> {
  show(tab, "Holdings", who)
  listed(tab)
}

// The days and the basis of each offer for Japan, in Japanese and in print, from 1 March 2027.
pub fn left_to_sell(tab: BrowserTab, who: Who) -> List<Text> {
  for target in ["Diagram", "Left to sell"] { tab.click(target) }
  for (field, choice) in [("Seller", who.label), ("Language", "Japanese"), ("Format", "Print")] {
    tab.type(field, choice)
  }

  tab.click(css(".sheet .tile", text: "JP"))
  tab.texts(css("tbody td:nth-child(4), tbody td:nth-child(5)"))
}

fn party(who: Who) -> Party {
  Party { id: Int(who), name: who.label, role: :partner, x: 0, y: 0 }
}
