// What a rights manager enters: works, their elements and parties, and the contracts between those.
import json { Json }
import unicode
import ./contract { Contract, ElementId, PartyId, has_distinct_numbers }
import ./element { Element, can_be_told_apart, has_element }

part ending/ending
part lemmas/ending
part work_elements
part work_format
part work_library

pub const farthest = 100_000
pub const first_element_id: ElementId = 1

pub type Coordinate = Int where -farthest <= it <= farthest

pub table Role | label: Str {
  creator      | "Creator"
  group        | "Media group"
  title        | "Our title"
  partner      | "Outside partner"
}

pub table Kind | label: Str    | element_name: Str {
  article      | "Article"     | "Text"
  photo_essay  | "Photo essay" | "Photographs"
}

// `x` and `y` are the middle of the party's card in the diagram.
pub data Party is Json { key id: PartyId, name: Text, role: Role, x: Coordinate, y: Coordinate }

pub type Work {
  pub key id: Int,
  pub title: Text,
  pub kind: Kind,
  pub readonly elements: List<Element>,
  pub readonly parties: List<Party>,
  pub readonly contracts: List<Contract>,
}
  claim not @elements.is_empty(), "has no elements"
  claim can_be_told_apart(@elements), "has two elements with one id or one name"
  // allow(slow-guard): A work has only a few elements.
  claim every element in @elements { has_party(@parties, element.owner) },
    "has an element whose owner isn't listed"
  // allow(slow-guard): A work has only a few elements.
  claim every contract in @contracts { covers_only(contract, @elements) },
    "has a contract for no element, or for one that isn't listed"
  // allow(slow-guard): A work has as many parties as fit in a diagram, so dozens at most.
  claim every contract in @contracts {
    has_party(@parties, contract.seller) and has_party(@parties, contract.buyer)
  },
    "has a contract with a party that isn't listed"
  claim has_distinct_ids(@parties), "has two parties with one id"
  claim has_distinct_numbers(@contracts), "has two contracts with one number"

pub fn Work.new(id: Int, title: Str, kind: Kind, owner: Party) -> Work {
  Work {
    id,
    title,
    kind,
    elements: [kind.first_element(owner.id)],
    parties: [owner],
    contracts: [],
  }
}

fn Kind.first_element(self, owner: PartyId) -> Element {
  Element { id: first_element_id, name: @element_name, owner }
}

// It covers at least one of these elements, and no other.
pub fn covers_only(contract: Contract, elements: [Element]) -> Bool {
  not contract.elements.is_empty() and contract.elements.all(id => has_element(elements, id))
}

// Whoever owns the first element is the seller that a form suggests.
pub fn Work.first_owner(self) -> PartyId { @elements[0].owner }

pub fn Work.is_owner(self, id: PartyId) -> Bool { @elements.any(element => element.owner == id) }

pub fn has_party(parties: [Party], id: PartyId) -> Bool { parties.any(party => party.id == id) }

pub fn Work.party(self, id: PartyId) -> Party? { @parties.first_where(party => party.id == id) }

pub fn Work.name_of(self, id: PartyId) -> Text { @party(id)?.name else "A removed party" }

pub fn Work.describe(self, contract: Contract) -> Text {
  "#{contract.number} {@name_of(contract.seller)} → {@name_of(contract.buyer)}"
}

pub fn Work.contract(self, number: Int) -> Contract? {
  claim if result is some(found) { @contracts.has(found) and found.number == number }
  claim every contract in @contracts { contract.number != number or result == contract }

  @contracts.first_where(contract => contract.number == number)
}

pub fn Work.next_party_id(self) -> PartyId {
  claim not has_party(@parties, result)

  next_after(@parties.map(party => party.id))
}

pub fn Work.next_number(self) -> Int {
  claim every contract in @contracts { contract.number != result }
  claim (every contract in @contracts { contract.number < result })
    or any contract in @contracts { contract.number == Int.max_value() }

  next_after(@contracts.map(contract => contract.number))
}

// Two parties with one name couldn't be told apart in any list.
pub fn Work.is_party_name_taken(self, name: Str, by_other_than: PartyId) -> Bool {
  key = unicode.name_key(name)
  @parties.any(party => party.id != by_other_than and unicode.name_key(party.name) == key)
}

// Adds the party, or replaces the one that has its id.
pub fn Work.put_party(edit self, party: Party) {
  claim @parties
    == if has_party(old @parties, party.id) {
      (old @parties).map(other => if other.id == party.id { party } else { other })
    } else {
      old @parties + [party]
    }

  claim identical(self, Work { ..old self, parties: @parties })

  if @parties.find_where(other => other.id == party.id) is some(at) {
    @parties[at] = party
  } else {
    @parties.push(party)
  }
}

// Its contracts go with it. No owner can be removed.
pub fn Work.remove_party(edit self, id: PartyId) {
  claim if any element in old @elements { element.owner == id } {
    identical(self, old self)
  } else {
    @parties == (old @parties).filter(party => party.id != id)
      and @contracts == (old @contracts).filter(it => it.seller != id and it.buyer != id)
  }

  claim identical(self, Work { ..old self, parties: @parties, contracts: @contracts })

  if @is_owner(id) { return }
  @contracts.retain(contract => contract.seller != id and contract.buyer != id)
  @parties.retain(party => party.id != id)
}

// Adds the contract, or replaces the one that has its number. Returns false if one of its parties
// or elements is gone, or it covers none.
pub fn Work.put_contract(edit self, contract: Contract) -> ignorable Bool {
  claim result
    == (has_party(@parties, contract.seller)
      and has_party(@parties, contract.buyer)
      and covers_only(contract, @elements))
  claim if result { @contracts.has(contract) } else { self == old self }

  // Every other contract stays as it was, and where it was.
  claim if result {
    @contracts
      == if (old @contracts).any(other => other.number == contract.number) {
        (old @contracts).map(other => if other.number == contract.number {
          contract
        } else {
          other
        })
      } else {
        old @contracts + [contract]
      }
  }

  claim identical(self, Work { ..old self, contracts: @contracts })

  if not has_party(@parties, contract.seller) or not has_party(@parties, contract.buyer) {
    return false
  }

  if not covers_only(contract, @elements) { return false }
  if @contracts.find_where(other => other.number == contract.number) is some(at) {
    @contracts[at] = contract
  } else {
    @contracts.push(contract)
  }

  true
}

pub fn Work.remove_contract(edit self, number: Int) {
  claim @contracts == (old @contracts).filter(contract => contract.number != number)
  claim identical(self, Work { ..old self, contracts: @contracts })

  @contracts.retain(contract => contract.number != number)
}

fn has_distinct_ids(parties: [Party]) -> Bool {
  every later, party in parties {
    every earlier in 0..later { parties[earlier].id != party.id }
  }
}

// A file that was edited by hand may have the largest Int. The first gap will do then.
fn next_after(ids: [Int]) -> Int {
  claim never panics
  claim not ids.has(result)

  if (ids.max() else 0).checked_add(1) is some(next) { return next }
  in_order = ids.sorted()
  var gap = 1
  for at, id in in_order {
    invariant every done in in_order[..at] { done < gap }

    if id > gap { break }
    if id == gap { gap += 1 }
  }

  gap
}
