// A work that was saved before there were elements is read as a work of one.
part of work

pub Work is Json {
  version = 2

  fn upgrade(take old: WorkV1) -> Work {
    // Its contracts are as they were, and all cover the one element, which its owner owns.
    claim result.elements == [old.kind.first_element(old.owner)] and result.parties == old.parties
    claim result.contracts
      == old.contracts.map(it => Contract { ..it, elements: [first_element_id] })

    Work {
      id: old.id,
      title: old.title,
      kind: old.kind,
      elements: [old.kind.first_element(old.owner)],
      parties: old.parties,
      contracts: old.contracts.map(it => Contract { ..it, elements: [first_element_id] }),
    }
  }
}

type WorkV1 {
  key id: Int,
  title: Text,
  kind: Kind,
  owner: PartyId,
  parties: List<Party>,
  contracts: List<Contract>,
}
  claim has_party(@parties, @owner), "has to have its owner among its parties"
  // allow(slow-guard): A work has as many parties as fit in a diagram, so dozens at most.
  claim every contract in @contracts {
    has_party(@parties, contract.seller) and has_party(@parties, contract.buyer)
  },
    "has a contract with a party that isn't listed"
  claim has_distinct_ids(@parties), "has two parties with one id"
  claim has_distinct_numbers(@contracts), "has two contracts with one number"
  claim every contract in @contracts { contract.elements.is_empty() },
    "has a contract for an element that isn't listed"

pub WorkV1 is Json
