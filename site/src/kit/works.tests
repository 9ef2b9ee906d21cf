// The works that tests start from.
import time { Date, DayNumber }
import ../diagram/arrange
import ../rules/block { Block }
import ../rules/catalog { Axis }
import ../rules/contract { Contract, Terms }
import ../rules/work { Party, Work }

pub table Who | label: Str {
  owner       | "Owner"
  agency      | "Agency"
  tokyo       | "Tokyo"
  osaka       | "Osaka"
  kyoto       | "Kyoto"
  nara        | "Nara"
  accra       | "Accra"
}

pub data Sale { seller: Who, buyer: Who, terms: Terms, scope: Block }

pub fn day(date: Str) -> DayNumber { Date.parse(date)?.day_number() else panic("that's a date") }

pub fn sale(
  seller: Who,
  buyer: Who,
  terms: Terms,
  places: Str = "DE",
  languages: Str = "de",
  formats: Str = "print",
  first: Str = "2027-01-01",
  last: Str = "2027-12-31",
) -> Sale {
  scope = Block {
    territories: Axis.territory.known(places),
    languages: Axis.language.known(languages),
    formats: Axis.format.known(formats),
    first: day(first),
    last: day(last),
  }

  Sale { seller, buyer, terms, scope }
}

// Owner owns Text, which is the only element.
pub fn one_owner(sales: [Sale]) -> Work {
  with_sales(Work(1, "A piece", :article, party(:owner)), sales)
}

// Adds the parties that the sales name, numbers the contracts from 1, and tidies the diagram.
fn with_sales(take work: Work, sales: [Sale]) -> Work {
  for Sale { seller, buyer, terms, scope } in sales {
    for who in [seller, buyer] { work.put_party(party(who)) }
    work.put_contract(Contract {
      number: work.next_number(),
      seller: Int(seller),
      buyer: Int(buyer),
      elements: [1],
      scope,
      terms,
    })
  }

  for placed in arrange.tidied(work) { work.put_party(placed) }
  work
}

fn party(who: Who) -> Party {
  Party { id: Int(who), name: who.label, role: :partner, x: 0, y: 0 }
}
