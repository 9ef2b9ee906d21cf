// Who holds what of one work. It's worked out once, and every question is answered from it.
import ./block { Right }
import ./chain { Reach, reaches }
import ./contract { Contract, PartyId, Terms, to_sell, to_sell_exclusively, to_use, to_use_alone }
import ./rights { Rights }

// `onward` has what each buyer could pass down to the others, if it had everything.
pub type Survey {
  pub readonly contracts: List<Contract>,
  pub readonly owner: PartyId,
  usable: Reach,
  usable_alone: Reach,
  sellable: Reach,
  sellable_exclusively: Reach,
  onward: Map<PartyId, Reach>,
}
  claim @usable.is_exact(@contracts, @owner, to_use)
  claim @usable_alone.is_exact(@contracts, @owner, to_use_alone)
  claim @sellable.is_exact(@contracts, @owner, to_sell)
  claim @sellable_exclusively.is_exact(@contracts, @owner, to_sell_exclusively)
  claim every buyer, reach in @onward { reach.is_exact(@contracts, buyer, to_sell) }

pub fn Survey.new(contracts: [Contract], owner: PartyId) -> Survey {
  claim result.contracts == contracts and result.owner == owner

  var onward = Map<PartyId, Reach>()
  for contract in contracts {
    if onward.has(contract.buyer) { continue }
    onward[contract.buyer] = Reach.from(contracts, contract.buyer, to_sell)
  }

  Survey {
    contracts,
    owner,
    usable: Reach.from(contracts, owner, to_use),
    usable_alone: Reach.from(contracts, owner, to_use_alone),
    sellable: Reach.from(contracts, owner, to_sell),
    sellable_exclusively: Reach.from(contracts, owner, to_sell_exclusively),
    onward,
  }
}

pub spec fn Survey.holds(self, party: PartyId, right: Right, needs: Terms) -> Bool {
  reaches(@contracts, @owner, party, right, needs)
}

pub fn Survey.held(self, party: PartyId, needs: Terms) -> Rights {
  claim every right: Right { result.has(right) == @holds(party, right, needs) }

  match (needs.is_exclusive, needs.can_pass_on) {
    (false, false) => @usable.at(party)
    (true, false) => @usable_alone.at(party)
    (false, true) => @sellable.at(party)
    (true, true) => @sellable_exclusively.at(party)
  }
}

pub spec fn Survey.delivers(self, contract: Contract, right: Right) -> Bool {
  contract.promises(right) and @holds(contract.seller, right, to_sell)
}

// The part of a contract's promise that really gets to its buyer.
pub fn Survey.delivered(self, contract: Contract) -> Rights {
  claim every right: Right { result.has(right) == @delivers(contract, right) }

  @sellable.carried_by(contract)
}

// What can get from one party to another, and still be free to pass on.
pub fn Survey.passed_down(self, from: PartyId, to: PartyId) -> Rights {
  claim every right: Right {
    result.has(right) == reaches(@contracts, from, to, right, to_sell)
  }

  if @onward.get(from) is some(reach) { return reach.at(to) }
  Reach.from(@contracts, from, to_sell).at(to)
}

// A contract competes with a seller's sales if it's that seller's own, or if it delivers the right
// down another branch. One that the seller's right comes through is no rival.
pub spec fn Survey.competes(self, contract: Contract, seller: PartyId, right: Right) -> Bool {
  if contract.seller == seller { return contract.promises(right) }
  @delivers(contract, right) and not reaches(@contracts, contract.buyer, seller, right, to_sell)
}

pub fn Survey.competing(self, contract: Contract, seller: PartyId) -> Rights {
  claim every right: Right { result.has(right) == @competes(contract, seller, right) }

  if contract.seller == seller { return contract.promised() }
  @delivered(contract).without(@passed_down(contract.buyer, seller))
}

// Which of these rights get to the party by way of this contract.
pub fn Survey.supplied(self, contract: Contract, party: PartyId, among: Rights) -> Rights {
  if party == @owner or party == contract.seller { return Rights.empty() }
  carried = among.shared_with(@delivered(contract))
  if carried.is_empty() or party == contract.buyer { return carried }
  if not contract.terms.can_pass_on { return Rights.empty() }
  carried.shared_with(Reach.from(@contracts, contract.buyer, to_use).at(party))
}
