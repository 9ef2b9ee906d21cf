// Adds, renames, reassigns and removes a work's elements.
part of work

pub fn Work.element(self, id: ElementId) -> Element? { @elements.first_where(it => it.id == id) }

pub fn Work.has_several_elements(self) -> Bool { @elements.size > 1 }

pub fn Work.elements_of(self, contract: Contract) -> List<Element> {
  @elements.filter(it => contract.covers(it.id))
}

// What a contract's label names. It's none if the contract covers every element.
pub fn Work.only_elements_of(self, contract: Contract) -> List<Element>? {
  covered = @elements_of(contract)
  if covered.size == @elements.size { none } else { covered }
}

pub fn Work.is_element_name_taken(self, name: Str, by_other_than: ElementId?) -> Bool {
  @elements.any(it => it.id != by_other_than and it.is_named(name))
}

// The contracts with these numbers cover it, and no others do. Returns false if its name is taken,
// or its owner is gone.
pub fn Work.add_element(edit self, name: Str, owner: PartyId, numbers: [Int]) -> ignorable Bool {
  claim result == (has_party(@parties, owner) and not (old self).is_element_name_taken(name, none))
  claim if result {
    @elements.last() is some(added)
      and added.name == name
      and added.owner == owner
      and @elements == old @elements + [added]
      and @contracts == (old @contracts).map(it => if numbers.has(it.number) {
        it.also_for(added.id)
      } else {
        it
      })
      and every contract in @contracts { contract.covers(added.id) == numbers.has(contract.number) }
  } else {
    identical(self, old self)
  }

  claim identical(self, Work { ..old self, elements: @elements, contracts: @contracts })

  if not has_party(@parties, owner) or @is_element_name_taken(name, none) { return false }
  id = next_after(@elements.map(it => it.id))
  @elements.push(Element { id, name, owner })
  @contracts = @contracts.map(it => if numbers.has(it.number) { it.also_for(id) } else { it })
  true
}

// Nothing changes if another element has that name.
pub fn Work.rename_element(edit self, id: ElementId, name: Str) {
  claim @elements
    == (old @elements).map(it => if it.id == id and not (old self).is_element_name_taken(name, id) {
      Element { ..it, name }
    } else {
      it
    })

  claim identical(self, Work { ..old self, elements: @elements })

  if @is_element_name_taken(name, id) { return }
  if @elements.find_where(it => it.id == id) is some(at) { @elements[at].name = name }
}

pub fn Work.set_owner(edit self, id: ElementId, owner: PartyId) {
  claim @elements == (old @elements).map(it => if it.id == id and has_party(@parties, owner) {
    Element { ..it, owner }
  } else {
    it
  })

  claim identical(self, Work { ..old self, elements: @elements })

  if not has_party(@parties, owner) { return }
  if @elements.find_where(it => it.id == id) is some(at) { @elements[at].owner = owner }
}

// The contracts that cover nothing else go with it. The last element stays.
pub fn Work.remove_element(edit self, id: ElementId) {
  claim if (old @elements).size == 1 {
    identical(self, old self)
  } else {
    @elements == (old @elements).filter(it => it.id != id)
      and @contracts
        == (old @contracts).filter(it => not it.is_only_for(id)).map(it => it.not_for(id))
  }

  claim identical(self, Work { ..old self, elements: @elements, contracts: @contracts })

  // The harm to rule out: another element loses one of its contracts.
  claim every contract in old @contracts {
    every other in contract.elements {
      other == id
        or any kept in @contracts { kept.number == contract.number and kept.covers(other) }
    }
  }

  if @elements.size == 1 { return }
  @contracts = @contracts.filter(it => not it.is_only_for(id)).map(it => it.not_for(id))
  @elements.retain(it => it.id != id)
}
