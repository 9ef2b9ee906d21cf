// The works that tests start from.
import random { Rng }
import time { Date, DayNumber }
import ../diagram/arrange
import ../rules/block { Block }
import ../rules/catalog { Axis }
import ../rules/contract {
  Contract, ElementId, PartyId, Terms, to_sell, to_sell_exclusively, to_use,
}
import ../rules/picks { Picks }
import ../rules/small_world { span, wired }
import ../rules/work { Party, Role, Work }

pub table Who  | label: Str     | role: Role {
  owner        | "Owner"        | :partner
  agency       | "Agency"       | :partner
  tokyo        | "Tokyo"        | :partner
  osaka        | "Osaka"        | :partner
  kyoto        | "Kyoto"        | :partner
  nara         | "Nara"         | :partner
  accra        | "Accra"        | :partner
  tagblatt     | "Tagblatt"     | :partner
  rival        | "Rival"        | :partner
  writer       | "Writer"       | :creator
  photographer | "Photographer" | :creator
  group        | "Group"        | :group
  fernweh      | "Fernweh"      | :title
}

pub table Cover | ids: List<ElementId> {
  text          | [1]
  photographs   | [2]
  both          | [1, 2]
}

pub data Sale { seller: Who, buyer: Who, terms: Terms, cover: Cover, scope: Block }

// For two owners. The photographs run out in June, but Fernweh has bought them for the whole year.
pub const short_photographs: List<Sale> = [
  sale(:writer, :group, to_sell_exclusively, of: :text, places: "DE AT CH", formats: "print web"),
  sale(:photographer, :group, to_sell, of: :photographs, places: "DE AT", last: "2027-06-30"),
  sale(:group, :fernweh, to_use, of: :both),
]

// Group sells on down a chain, and also to Fernweh until the end of March.
pub const long_chain: List<Sale> = [
  sale(:owner, :group, to_sell),
  sale(:group, :agency, to_sell),
  sale(:agency, :tagblatt, to_sell),
  sale(:group, :fernweh, to_sell, last: "2027-03-31"),
]

// Owner buys an exclusive back from Agency, and sells it to Agency again from March.
pub const sold_again: List<Sale> = [
  sale(:owner, :agency, to_sell_exclusively),
  sale(:agency, :owner, to_sell_exclusively),
  sale(:owner, :agency, to_sell_exclusively, first: "2027-03-01"),
]

pub const rest_of_africa_caution =
  "“Rest of Africa” stands for many, so check which countries the contracts really cover."

pub fn day(date: Str) -> DayNumber { Date.parse(date)?.day_number() else panic("that's a date") }

pub fn sale(
  seller: Who,
  buyer: Who,
  terms: Terms,
  of: Cover = :text,
  places: Str = "DE",
  languages: Str = "de",
  formats: Str = "print",
  first: Str = "2027-01-01",
  last: Str = "2027-12-31",
) -> Sale {
  scope = Block {
    territories: Axis.territory.known(places),
    languages: Axis.language.known(languages),
    formats: Axis.format.known(formats),
    first: day(first),
    last: day(last),
  }

  Sale { seller, buyer, terms, cover: of, scope }
}

pub fn english_web_sale(seller: Who, buyer: Who, terms: Terms, places: Str) -> Sale {
  sale(seller, buyer, terms, places: places, languages: "en", formats: "web")
}

// Owner owns Text, which is the only element.
pub fn one_owner(sales: [Sale]) -> Work {
  with_sales(Work(1, "A piece", :article, party(:owner)), sales)
}

// Writer owns Text, and Photographer owns Photographs. Group, Fernweh and Rival are always there.
pub fn two_owners(sales: [Sale]) -> Work {
  var work = Work(1, "A piece", :article, party(:writer))
  for who in [Who.photographer, :group, :fernweh, :rival] { work.put_party(party(who)) }
  work.add_element("Photographs", Int(Who.photographer), [])
  with_sales(work, sales)
}

// Party 0 owns the work. Each pair is a contract's seller and buyer.
pub fn work_between(party_count: Int, pairs: [(PartyId, PartyId)]) -> Work {
  parties =
    List.filled_by(party_count, id => Party { id, name: "Party {id}", role: :title, x: 0, y: 0 })
  var work = Work(1, "A test", :article, parties[0])
  for party in parties { work.put_party(party) }
  for contract in wired(pairs.map(it => (it.0, it.1, span(:both, 20_819, 21_183), to_sell))) {
    work.put_contract(contract)
  }

  work
}

// A work that's far larger and more tangled than a real one, with contracts drawn at random.
pub fn tangled(party_count: Int, contract_count: Int, element_count: Int = 1) -> Work {
  var rng = random.new(7)
  var work =
    Work(1, "A tangle", :article, Party { id: 0, name: "Party 0", role: :creator, x: 0, y: 0 })
  for id in 1..party_count {
    work.put_party(Party { id, name: "Party {id}", role: :title, x: 0, y: 0 })
  }

  for at in 1..element_count { work.add_element("Element {at}", at, []) }
  for number in 1..=contract_count {
    buyer = 1 + number % (party_count - 1)
    first = 20_800 + rng.below(700)
    scope = Block {
      territories: some_of(:territory, edit rng),
      languages: some_of(:language, edit rng),
      formats: some_of(:format, edit rng),
      first,
      last: first + 200 + rng.below(1500),
    }

    elements =
      work.elements.map(it => it.id).filter(id => element_count == 1 or (number + id) % 4 > 0)
    terms = Terms { is_exclusive: rng.below(2) == 0, can_pass_on: rng.below(4) > 0 }
    work.put_contract(Contract {
      number,
      seller: rng.below(1 + buyer / 3),
      buyer,
      elements,
      scope,
      terms,
    })
  }

  for placed in arrange.tidied(work) { work.put_party(placed) }
  work
}

// Adds the parties that the sales name, numbers the contracts from 1, and tidies the diagram.
fn with_sales(take work: Work, sales: [Sale]) -> Work {
  for Sale { seller, buyer, terms, cover, scope } in sales {
    for who in [seller, buyer] { work.put_party(party(who)) }
    expect work.put_contract(Contract {
      number: work.next_number(),
      seller: Int(seller),
      buyer: Int(buyer),
      elements: cover.ids,
      scope,
      terms,
    })
  }

  for placed in arrange.tidied(work) { work.put_party(placed) }
  work
}

fn party(who: Who) -> Party {
  Party { id: Int(who), name: who.label, role: who.role, x: 0, y: 0 }
}

fn some_of(axis: Axis, edit rng: Rng) -> Picks {
  if rng.below(4) == 0 { return axis.whole() }
  var picks = if axis is :territory and rng.below(2) == 0 {
    axis.groups()[rng.below(8)].picks
  } else {
    Picks.empty()
  }

  for _ in 0..1 + rng.below(4) {
    picks = picks.union(Picks.only(rng.below(axis.entries().size)))
  }

  picks
}
