// Works out which rights reach each party. `reaches` is the rule, and `Reach.from` is proved to
// follow it exactly, however the contracts branch, meet again or go round in a circle.
import ./block { Right }
import ./catalog { everything }
import ./contract { Contract, PartyId, Terms, to_sell, to_use }
import ./rights { Rights }

part lemmas/chain
part lemmas/routes
part lemmas/progress

// A series of contracts, by their positions in the list.
pub spec data Route { links: List<Int> }

// The links lead from `origin` to `party` without a break. Each one promises the right, each but
// the last allows passing it on, and all of them are exclusive if that's needed.
pub spec fn is_route(
  contracts: [Contract],
  links: [Int],
  origin: PartyId,
  party: PartyId,
  right: Right,
  needs: Terms,
) -> Bool {
  at = links.last() else return party == origin and everything.has(right)
  contracts.get(at) is some(last)
    and last.buyer == party
    and last.promises(right)
    and last.terms.meet(needs)
    and is_route(contracts, links[..links.size - 1], origin, last.seller, right, needs.for_seller())
}

pub spec fn reaches(
  contracts: [Contract],
  origin: PartyId,
  party: PartyId,
  right: Right,
  needs: Terms,
) -> Bool {
  any route: Route {
    is_route(contracts, route.links, origin, party, right, needs)
  }
}

// Without a party's sales, a route can end at that party but can't go on from it.
pub spec fn stopping_at(contracts: [Contract], stop: PartyId) -> [Contract] {
  contracts.filter(contract => contract.seller != stop)
}

// The rights that reach each party from one origin.
pub type Reach { by_party: Map<PartyId, Rights> }

pub fn Reach.has(self, party: PartyId, right: Right) -> Bool {
  @by_party.get(party) is some(rights) and rights.has(right)
}

pub fn Reach.at(self, party: PartyId) -> Rights {
  claim every right: Right { result.has(right) == @has(party, right) }

  @by_party.get(party) else Rights.empty()
}

pub spec fn Reach.is_exact(self, contracts: [Contract], origin: PartyId, needs: Terms) -> Bool {
  every party: PartyId {
    every right: Right {
      @has(party, right) == reaches(contracts, origin, party, right, needs)
    }
  }
}

pub fn Reach.from(contracts: [Contract], origin: PartyId, needs: Terms) -> Reach {
  // Nobody holds more than reaches them by a route, and nobody holds less.
  claim result.is_exact(contracts, origin, needs)

  sellable = spread(contracts, origin, needs.for_seller())
  if needs.can_pass_on { return sellable }
  var reach = Reach.starting_at(origin)
  for at, contract in contracts {
    invariant reach.is_justified(contracts, origin, needs)
    invariant reach.is_whole_at(origin)
    invariant passes_all(contracts[..at], sellable, reach, needs)

    proof extends(contracts, at, origin, needs)
    if contract.terms.meet(needs) { reach.give(contract.buyer, sellable.carried_by(contract)) }
  }

  reach
}

pub fn Reach.up_to(contracts: [Contract], origin: PartyId, stop: PartyId, needs: Terms) -> Reach {
  claim result.is_exact(stopping_at(contracts, stop), origin, needs)

  Reach.from(contracts.filter(contract => contract.seller != stop), origin, needs)
}

// The harm to rule out: nobody but the owner has a right unless it was promised to them by someone
// who was free to pass it on.
pub proof fn nothing_comes_from_nowhere(
  contracts: [Contract],
  owner: PartyId,
  party: PartyId,
  right: Right,
  needs: Terms,
) {
  require party != owner and reaches(contracts, owner, party, right, needs)
  claim any contract in contracts {
    contract.buyer == party
      and contract.scope.has(right)
      and (contract.terms.is_exclusive or not needs.is_exclusive)
      and reaches(contracts, owner, contract.seller, right, Terms { ..needs, can_pass_on: true })
  }
}

// The part of a contract's promise that its seller has here.
pub fn Reach.carried_by(self, contract: Contract) -> Rights {
  claim every right: Right {
    result.has(right) == (contract.promises(right) and @has(contract.seller, right))
  }

  @at(contract.seller).shared_with(contract.promised())
}

// Passes rights along the contracts until none of them has anything new to carry. It starts with
// the origin alone, so a circle of contracts can't make a right out of nothing.
fn spread(contracts: [Contract], origin: PartyId, needs: Terms) -> Reach {
  proved require needs.can_pass_on
  claim result.is_exact(contracts, origin, needs)

  var reach = Reach.starting_at(origin)
  loop {
    decreases reach.room_left(contracts)
    invariant reach.is_justified(contracts, origin, needs)
    invariant reach.is_whole_at(origin)

    spec room = reach.room_left(contracts)
    var has_grown = false
    for at, contract in contracts {
      invariant if has_grown {
        reach.room_left(contracts) < room
      } else {
        reach.room_left(contracts) == room
      }

      invariant reach.is_justified(contracts, origin, needs)
      invariant has_grown or passes_all(contracts[..at], reach, reach, needs)

      if not contract.terms.meet(needs) { continue }
      fresh = reach.carried_by(contract).without(reach.at(contract.buyer))
      if fresh.is_empty() { continue }
      proof extends(contracts, at, origin, needs)
      spec before = reach
      reach.give(contract.buyer, fresh)
      proof giving_leaves_less_room(contracts, before, reach, at, fresh.blocks[0].example())
      has_grown = true
    }

    if not has_grown {
      proof misses_nothing(contracts, reach, origin, needs)
      return reach
    }
  }
}

fn Reach.starting_at(origin: PartyId) -> Reach {
  var reach = Reach { by_party: Map() }
  reach.give(origin, Rights.of(everything))
  reach
}

fn Reach.give(edit self, to: PartyId, rights: Rights) {
  claim every party: PartyId {
    every right: Right {
      @has(party, right) == ((old self).has(party, right) or (party == to and rights.has(right)))
    }
  }

  @by_party[to] = @at(to).union(rights)
}
