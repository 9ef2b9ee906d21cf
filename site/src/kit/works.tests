// The works that tests start from.
import time { Date, DayNumber }
import ../diagram/arrange
import ../rules/block { Block }
import ../rules/catalog { Axis }
import ../rules/contract {
  Contract, ElementId, PartyId, Terms, to_sell, to_sell_exclusively, to_use,
}
import ../rules/small_world { span, wired }
import ../rules/work { Party, Role, Work }

pub table Who  | label: Str     | role: Role {
  owner        | "Owner"        | :partner
  agency       | "Agency"       | :partner
  tokyo        | "Tokyo"        | :partner
  osaka        | "Osaka"        | :partner
  kyoto        | "Kyoto"        | :partner
  nara         | "Nara"         | :partner
  accra        | "Accra"        | :partner
  tagblatt     | "Tagblatt"     | :partner
  rival        | "Rival"        | :partner
  writer       | "Writer"       | :creator
  photographer | "Photographer" | :creator
  group        | "Group"        | :group
  fernweh      | "Fernweh"      | :title
}

pub table Cover | ids: List<ElementId> {
  text          | [1]
  photographs   | [2]
  both          | [1, 2]
}

pub data Sale { seller: Who, buyer: Who, terms: Terms, cover: Cover, scope: Block }

// For two owners. The photographs run out in June, but Fernweh has bought them for the whole year.
pub const short_photographs: List<Sale> = [
  sale(:writer, :group, to_sell_exclusively, of: :text, places: "DE AT CH", formats: "print web"),
  sale(:photographer, :group, to_sell, of: :photographs, places: "DE AT", last: "2027-06-30"),
  sale(:group, :fernweh, to_use, of: :both),
]

pub fn day(date: Str) -> DayNumber { Date.parse(date)?.day_number() else panic("that's a date") }

pub fn sale(
  seller: Who,
  buyer: Who,
  terms: Terms,
  of: Cover = :text,
  places: Str = "DE",
  languages: Str = "de",
  formats: Str = "print",
  first: Str = "2027-01-01",
  last: Str = "2027-12-31",
) -> Sale {
  scope = Block {
    territories: Axis.territory.known(places),
    languages: Axis.language.known(languages),
    formats: Axis.format.known(formats),
    first: day(first),
    last: day(last),
  }

  Sale { seller, buyer, terms, cover: of, scope }
}

// Owner owns Text, which is the only element.
pub fn one_owner(sales: [Sale]) -> Work {
  with_sales(Work(1, "A piece", :article, party(:owner)), sales)
}

// Writer owns Text, and Photographer owns Photographs. Group, Fernweh and Rival are always there.
pub fn two_owners(sales: [Sale]) -> Work {
  var work = Work(1, "A piece", :article, party(:writer))
  for who in [Who.photographer, :group, :fernweh, :rival] { work.put_party(party(who)) }
  work.add_element("Photographs", Int(Who.photographer), [])
  with_sales(work, sales)
}

// Party 0 owns the work. Each pair is a contract's seller and buyer.
pub fn work_between(party_count: Int, pairs: [(PartyId, PartyId)]) -> Work {
  parties =
    List.filled_by(party_count, id => Party { id, name: "Party {id}", role: :title, x: 0, y: 0 })
  var work = Work(1, "A test", :article, parties[0])
  for party in parties { work.put_party(party) }
  for contract in wired(pairs.map(it => (it.0, it.1, span(:both, 20_819, 21_183), to_sell))) {
    work.put_contract(contract)
  }

  work
}

// Adds the parties that the sales name, numbers the contracts from 1, and tidies the diagram.
fn with_sales(take work: Work, sales: [Sale]) -> Work {
  for Sale { seller, buyer, terms, cover, scope } in sales {
    for who in [seller, buyer] { work.put_party(party(who)) }
    expect work.put_contract(Contract {
      number: work.next_number(),
      seller: Int(seller),
      buyer: Int(buyer),
      elements: cover.ids,
      scope,
      terms,
    })
  }

  for placed in arrange.tidied(work) { work.put_party(placed) }
  work
}

fn party(who: Who) -> Party {
  Party { id: Int(who), name: who.label, role: who.role, x: 0, y: 0 }
}
