// Small works of three elements, for generated tests.
import ./contract { Contract, ElementId }
import ./element_survey { ElementSurvey }
import ./small_world { Deal, Seat, contracts_of }
import ./work { Party, Work }

// Which of the three elements are meant, as bits.
pub type Mix = Int where 1 <= it <= 7
pub data Piece { owners: [Seat; 3], deals: List<(Deal, Mix)> }

pub fn ids_in(mix: Mix) -> List<ElementId> { [1, 2, 3].filter(id => (mix >> (id - 1)) & 1 == 1) }

pub fn Piece.work(self) -> Work {
  var work = with_five_parties(@owners[0])
  work.add_element("Photographs", @owners[1], [])
  work.add_element("Map", @owners[2], [])
  for at, contract in contracts_of(@deals.map(it => it.0)) {
    expect work.put_contract(Contract { ..contract, elements: ids_in(@deals[at].1) })
  }

  work
}

// The element by itself, in a work that has just its owner and its contracts.
pub fn Piece.alone(self, id: ElementId) -> ElementSurvey {
  var work = with_five_parties(@owners[id - 1])
  for at, contract in contracts_of(@deals.map(it => it.0)) {
    if ids_in(@deals[at].1).has(id) { work.put_contract(contract) }
  }

  element_survey.of_each(work.elements, work.contracts)[0]
}

pub fn Piece.surveys(self, mix: Mix = 7) -> List<ElementSurvey> {
  work = @work()
  element_survey.of_each(work.elements, work.contracts).filter(it => ids_in(mix).has(it.element.id))
}

// A work of one element, which party 0 owns.
pub fn work_with(contracts: [Contract]) -> Work {
  var work = with_five_parties(0)
  for contract in contracts { expect work.put_contract(contract) }
  work
}

fn with_five_parties(owner: Seat) -> Work {
  parties = List.filled_by(5, id => Party { id, name: "{id}", role: :title, x: 0, y: 0 })
  var work = Work(1, "A test", :article, parties[owner])
  for party in parties { work.put_party(party) }
  work
}
