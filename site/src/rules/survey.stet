// Who holds what of one element. It's worked out once, and every question is answered from it.
import ./block { Right }
import ./chain { Reach, reaches, stopping_at }
import ./contract { Contract, PartyId, Terms, to_sell, to_sell_exclusively, to_use, to_use_alone }
import ./rights { Rights }

// For each contract's seller and buyer, `onward` has what that buyer could pass down to the others,
// to use or to sell, if it had everything.
pub type Survey {
  pub readonly contracts: List<Contract>,
  pub readonly owner: PartyId,
  usable: Reach,
  usable_alone: Reach,
  sellable: Reach,
  sellable_exclusively: Reach,
  onward: Map<(PartyId, PartyId, Terms), Reach>,
}
  claim @usable.is_exact(@contracts, @owner, to_use)
  claim @usable_alone.is_exact(@contracts, @owner, to_use_alone)
  claim @sellable.is_exact(@contracts, @owner, to_sell)
  claim @sellable_exclusively.is_exact(@contracts, @owner, to_sell_exclusively)
  claim every sale, reach in @onward {
    reach.is_exact(stopping_at(@contracts, sale.0), sale.1, sale.2)
  }

pub fn Survey.new(contracts: [Contract], owner: PartyId) -> Survey {
  claim terminates
  claim never panics

  claim result.contracts == contracts and result.owner == owner

  var onward = Map<(PartyId, PartyId, Terms), Reach>()
  for contract in contracts {
    for needs in [to_use, to_sell] {
      sale = (contract.seller, contract.buyer, needs)
      if onward.has(sale) { continue }
      onward[sale] = Reach.up_to(contracts, contract.buyer, contract.seller, needs)
    }
  }

  Survey {
    contracts,
    owner,
    usable: Reach.from(contracts, owner, to_use),
    usable_alone: Reach.from(contracts, owner, to_use_alone),
    sellable: Reach.from(contracts, owner, to_sell),
    sellable_exclusively: Reach.from(contracts, owner, to_sell_exclusively),
    onward,
  }
}

pub spec fn Survey.holds(self, party: PartyId, right: Right, needs: Terms) -> Bool {
  reaches(@contracts, @owner, party, right, needs)
}

pub fn Survey.held(self, party: PartyId, needs: Terms) -> Rights {
  claim every right: Right { result.has(right) == @holds(party, right, needs) }

  match (needs.is_exclusive, needs.can_pass_on) {
    (false, false) => @usable.at(party)
    (true, false) => @usable_alone.at(party)
    (false, true) => @sellable.at(party)
    (true, true) => @sellable_exclusively.at(party)
  }
}

pub spec fn Survey.delivers(self, contract: Contract, right: Right) -> Bool {
  contract.promises(right) and @holds(contract.seller, right, to_sell)
}

// The part of a contract's promise that really gets to its buyer.
pub fn Survey.delivered(self, contract: Contract) -> Rights {
  claim every right: Right { result.has(right) == @delivers(contract, right) }

  @sellable.carried_by(contract)
}

// A party has a right under a contract if it's the buyer, or if the buyer is free to pass the right
// on and does. A route that goes back through the seller doesn't count, since whatever the seller
// grants next is a second sale.
pub spec fn Survey.is_under(
  self,
  contract: Contract,
  party: PartyId,
  right: Right,
  needs: Terms,
) -> Bool {
  party == contract.buyer
    or (@holds(contract.buyer, right, to_sell)
      and reaches(stopping_at(@contracts, contract.seller), contract.buyer, party, right, needs))
}

// Which of these rights the party doesn't have under the contract.
pub fn Survey.not_under(
  self,
  contract: Contract,
  party: PartyId,
  needs: Terms,
  among: Rights,
) -> Rights {
  claim every right: Right {
    result.has(right) == (among.has(right) and not @is_under(contract, party, right, needs))
  }

  if party == contract.buyer or among.is_empty() { return Rights.empty() }
  passed_down = if @onward.get((contract.seller, contract.buyer, needs)) is some(reach) {
    reach.at(party)
  } else {
    Reach.up_to(@contracts, contract.buyer, contract.seller, needs).at(party)
  }

  if passed_down.is_empty() { return among }
  among.without(passed_down.shared_with(@held(contract.buyer, to_sell)))
}

// The party has the right under one of this seller's grants, whatever other routes it has.
pub spec fn Survey.has_from(self, seller: PartyId, party: PartyId, right: Right) -> Bool {
  any grant in @contracts {
    grant.seller == seller and grant.promises(right) and @is_under(grant, party, right, to_use)
  }
}

// Which of these rights the party doesn't have from the seller.
pub fn Survey.not_from(self, seller: PartyId, party: PartyId, among: Rights) -> Rights {
  claim every right: Right {
    result.has(right) == (among.has(right) and not @has_from(seller, party, right))
  }

  var rest = copy among
  for grant in @contracts {
    if grant.seller != seller { continue }
    granted = among.shared_with(grant.promised())
    rest = rest.without(granted.without(@not_under(grant, party, to_use, granted)))
  }

  rest
}

// A contract competes with a seller's sales if it's that seller's own, or if it delivers the right
// down another branch. One that the seller's right comes through is no rival.
pub spec fn Survey.competes(self, contract: Contract, seller: PartyId, right: Right) -> Bool {
  if contract.seller == seller { return contract.promises(right) }
  @delivers(contract, right) and not @is_under(contract, seller, right, to_sell)
}

pub fn Survey.competing(self, contract: Contract, seller: PartyId) -> Rights {
  claim every right: Right { result.has(right) == @competes(contract, seller, right) }

  if contract.seller == seller { return contract.promised() }
  @not_under(contract, seller, to_sell, @delivered(contract))
}

// The right gets to the party by way of this contract, and not by doubling back. So it gets to the
// seller without passing the buyer or the party, and goes on without passing the seller or the
// owner.
pub spec fn Survey.supplies(self, contract: Contract, party: PartyId, right: Right) -> Bool {
  way_in = stopping_at(stopping_at(@contracts, party), contract.buyer)
  way_on = stopping_at(stopping_at(@contracts, @owner), contract.seller)
  party != contract.seller
    and contract.promises(right)
    and reaches(way_in, @owner, contract.seller, right, to_sell)
    and (party == contract.buyer
      or (contract.terms.can_pass_on and reaches(way_on, contract.buyer, party, right, to_use)))
}

pub fn Survey.supplied(self, contract: Contract, party: PartyId, among: Rights) -> Rights {
  claim every right: Right {
    result.has(right) == (among.has(right) and @supplies(contract, party, right))
  }

  prove every right: Right {
    if @supplies(contract, party, right) { @delivers(contract, right) }
  } by {
    way_in = stopping_at(stopping_at(@contracts, party), contract.buyer)
    chain.more_contracts_reach_more(way_in, @contracts, @owner, contract.seller, right, to_sell)
  }

  (seller, buyer) = (contract.seller, contract.buyer)
  if party == seller or (party != buyer and not contract.terms.can_pass_on) {
    return Rights.empty()
  }

  var carried = among.shared_with(@delivered(contract))
  if party != buyer and not carried.is_empty() {
    others = @contracts.filter(it => it.seller != @owner)
    carried = carried.shared_with(Reach.up_to(others, buyer, seller, to_use).at(party))
  }

  if carried.is_empty() { return carried }
  others = @contracts.filter(it => it.seller != party)
  carried.shared_with(Reach.up_to(others, @owner, buyer, to_sell).at(seller))
}

// The harm to rule out: a contract is shown as a party's source, when the right doesn't get through
// it or doesn't get to the party.
pub proof fn a_supplier_is_on_a_route(
  survey: Survey,
  contract: Contract,
  party: PartyId,
  right: Right,
) {
  require survey.contracts.has(contract) and survey.supplies(contract, party, right)
  claim survey.delivers(contract, right) and survey.holds(party, right, to_use)
  claim survey.is_under(contract, party, right, to_use)

  (contracts, owner) = (survey.contracts, survey.owner)
  way_in = stopping_at(stopping_at(contracts, party), contract.buyer)
  way_on = stopping_at(stopping_at(contracts, owner), contract.seller)
  chain.more_contracts_reach_more(way_in, contracts, owner, contract.seller, right, to_sell)
  chain.carries(contracts, contract, owner, to_use)
  if party != contract.buyer {
    chain.carries(contracts, contract, owner, to_sell)
    chain.more_contracts_reach_more(
      way_on,
      stopping_at(contracts, contract.seller),
      contract.buyer,
      party,
      right,
      to_use,
    )
    chain.more_contracts_reach_more(way_on, contracts, contract.buyer, party, right, to_use)
    chain.routes_join(contracts, owner, contract.buyer, party, right)
  }
}
