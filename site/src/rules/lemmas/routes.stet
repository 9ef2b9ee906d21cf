// Facts about routes, which the other rules' proofs use.
part of chain

pub proof fn only_real_rights_reach(
  contracts: [Contract],
  origin: PartyId,
  party: PartyId,
  needs: Terms,
) {
  claim every right: Right {
    if reaches(contracts, origin, party, right, needs) { everything.has(right) }
  }

  prove every right: Right {
    every route: Route {
      if is_route(contracts, route.links, origin, party, right, needs) { everything.has(right) }
    }
  } by {
    route_meets_less(contracts, route.links, origin, party, right, needs, needs)
  }
}

// What reaches a party on some terms also reaches it on weaker ones.
pub proof fn asking_less(
  contracts: [Contract],
  origin: PartyId,
  party: PartyId,
  more: Terms,
  less: Terms,
) {
  require more.meet(less)
  claim every right: Right {
    if reaches(contracts, origin, party, right, more) {
      reaches(contracts, origin, party, right, less)
    }
  }

  prove every right: Right {
    every route: Route {
      if is_route(contracts, route.links, origin, party, right, more) {
        is_route(contracts, route.links, origin, party, right, less)
      }
    }
  } by {
    route_meets_less(contracts, route.links, origin, party, right, more, less)
  }
}

proof fn route_meets_less(
  contracts: [Contract],
  links: [Int],
  origin: PartyId,
  party: PartyId,
  right: Right,
  more: Terms,
  less: Terms,
) {
  require more.meet(less)
  claim if is_route(contracts, links, origin, party, right, more) {
    is_route(contracts, links, origin, party, right, less) and everything.has(right)
  }

  if links.last() is some(at) and contracts.get(at) is some(last) {
    earlier = links[..links.size - 1]
    route_meets_less(
      contracts,
      earlier,
      origin,
      last.seller,
      right,
      more.for_seller(),
      less.for_seller(),
    )
  }
}

pub proof fn carries(contracts: [Contract], contract: Contract, origin: PartyId, needs: Terms) {
  require contracts.has(contract) and contract.terms.meet(needs)
  claim every right: Right {
    if contract.promises(right)
        and reaches(contracts, origin, contract.seller, right, needs.for_seller()) {
      reaches(contracts, origin, contract.buyer, right, needs)
    }
  }

  if contracts.find(contract) is some(at) { extends(contracts, at, origin, needs) }
}

// Adding contracts breaks no route.
pub proof fn more_contracts_reach_more(
  fewer: [Contract],
  more: [Contract],
  origin: PartyId,
  party: PartyId,
  right: Right,
  needs: Terms,
) {
  require every contract in fewer { more.has(contract) }
  claim if reaches(fewer, origin, party, right, needs) {
    reaches(more, origin, party, right, needs)
  }

  prove every route: Route {
    if is_route(fewer, route.links, origin, party, right, needs) {
      reaches(more, origin, party, right, needs)
    }
  } by {
    route_is_kept(fewer, more, route.links, origin, party, right, needs)
  }
}

proof fn route_is_kept(
  fewer: [Contract],
  more: [Contract],
  links: [Int],
  origin: PartyId,
  party: PartyId,
  right: Right,
  needs: Terms,
) {
  require every contract in fewer { more.has(contract) }
  require is_route(fewer, links, origin, party, right, needs)
  claim reaches(more, origin, party, right, needs)

  if links.last() is some(at) and fewer.get(at) is some(last) {
    route_is_kept(
      fewer,
      more,
      links[..links.size - 1],
      origin,
      last.seller,
      right,
      needs.for_seller(),
    )
    carries(more, last, origin, needs)
  }
}

// A right goes from the sale's seller to the party by way of this sale, and never comes back.
pub spec fn leaves_by(
  contracts: [Contract],
  sale: Contract,
  party: PartyId,
  right: Right,
  needs: Terms,
) -> Bool {
  sale.promises(right)
    and (sale.terms.can_pass_on or (sale.buyer == party and not needs.can_pass_on))
    and reaches(stopping_at(contracts, sale.seller), sale.buyer, party, right, needs)
}

// However often a route comes back to its origin, there's a last time that it leaves.
pub proof fn leaves_for_good(
  contracts: [Contract],
  links: [Int],
  origin: PartyId,
  party: PartyId,
  right: Right,
  needs: Terms,
) {
  require party != origin and is_route(contracts, links, origin, party, right, needs)
  claim any sale in contracts {
    sale.seller == origin and leaves_by(contracts, sale, party, right, needs)
  }

  route_meets_less(contracts, links, origin, party, right, needs, needs)
  if links.last() is some(at) and contracts.get(at) is some(last) {
    onward = stopping_at(contracts, origin)
    if last.seller == origin {
      starts(onward, party, needs)
    } else {
      leaves_for_good(
        contracts,
        links[..links.size - 1],
        origin,
        last.seller,
        right,
        needs.for_seller(),
      )
      prove every sale in contracts {
        if sale.seller == origin
            and leaves_by(contracts, sale, last.seller, right, needs.for_seller()) {
          leaves_by(contracts, sale, party, right, needs)
        }
      } by {
        carries(onward, last, sale.buyer, needs)
      }
    }
  }
}

pub proof fn routes_join(
  contracts: [Contract],
  origin: PartyId,
  middle: PartyId,
  party: PartyId,
  right: Right,
) {
  require reaches(contracts, origin, middle, right, to_sell)
    and reaches(contracts, middle, party, right, to_use)
  claim reaches(contracts, origin, party, right, to_use)

  prove every route: Route {
    if is_route(contracts, route.links, middle, party, right, to_use) {
      reaches(contracts, origin, party, right, to_use)
    }
  } by {
    route_goes_on(contracts, route.links, origin, middle, party, right, to_use)
  }
}

proof fn route_goes_on(
  contracts: [Contract],
  links: [Int],
  origin: PartyId,
  middle: PartyId,
  party: PartyId,
  right: Right,
  needs: Terms,
) {
  require not needs.is_exclusive and reaches(contracts, origin, middle, right, to_sell)
  require is_route(contracts, links, middle, party, right, needs)
  claim reaches(contracts, origin, party, right, needs)

  if links.last() is some(at) and contracts.get(at) is some(last) {
    route_goes_on(contracts, links[..links.size - 1], origin, middle, last.seller, right, to_sell)
    extends(contracts, at, origin, needs)
  }
}

// A route to anyone else begins with a sale by its origin.
pub proof fn begins_with_a_sale(
  contracts: [Contract],
  links: [Int],
  origin: PartyId,
  party: PartyId,
  right: Right,
  needs: Terms,
) {
  require party != origin and is_route(contracts, links, origin, party, right, needs)
  claim any sale in contracts {
    sale.seller == origin and sale.promises(right) and sale.terms.meet(needs)
  }

  if links.last() is some(at) and contracts.get(at) is some(last) and last.seller != origin {
    begins_with_a_sale(
      contracts,
      links[..links.size - 1],
      origin,
      last.seller,
      right,
      needs.for_seller(),
    )
  }
}
