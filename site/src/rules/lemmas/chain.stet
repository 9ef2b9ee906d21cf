// The steps that tie chain.stet's loops to its routes.
part of chain

spec fn Reach.is_whole_at(self, origin: PartyId) -> Bool {
  every right: Right {
    if everything.has(right) { @has(origin, right) }
  }
}

// Every right here has a route.
spec fn Reach.is_justified(self, contracts: [Contract], origin: PartyId, needs: Terms) -> Bool {
  every party: PartyId {
    every right: Right {
      if @has(party, right) { reaches(contracts, origin, party, right, needs) }
    }
  }
}

// Whatever a contract can carry from its seller is already with its buyer.
spec fn passes_all(contracts: [Contract], sellers: Reach, buyers: Reach, needs: Terms) -> Bool {
  every contract in contracts {
    every right: Right {
      if contract.terms.meet(needs)
          and contract.promises(right)
          and sellers.has(contract.seller, right) {
        buyers.has(contract.buyer, right)
      }
    }
  }
}

proof fn starts(contracts: [Contract], origin: PartyId, needs: Terms) {
  claim every right: Right {
    if everything.has(right) { reaches(contracts, origin, origin, right, needs) }
  }
}

pub proof fn extends(contracts: [Contract], at: Int, origin: PartyId, needs: Terms) {
  require 0 <= at < contracts.size

  spec contract = contracts[at]
  claim every right: Right {
    if contract.terms.meet(needs)
        and contract.promises(right)
        and reaches(contracts, origin, contract.seller, right, needs.for_seller()) {
      reaches(contracts, origin, contract.buyer, right, needs)
    }
  }

  prove every right: Right {
    every route: Route {
      if contract.terms.meet(needs)
          and contract.promises(right)
          and is_route(contracts, route.links, origin, contract.seller, right, needs.for_seller()) {
        is_route(
          contracts,
          Route { links: route.links + [at] }.links,
          origin,
          contract.buyer,
          right,
          needs,
        )
      }
    }
  }
}

proof fn misses_nothing(contracts: [Contract], reach: Reach, origin: PartyId, needs: Terms) {
  require needs.can_pass_on and passes_all(contracts, reach, reach, needs)
  require reach.is_whole_at(origin)
  claim every party: PartyId {
    every right: Right {
      if reaches(contracts, origin, party, right, needs) { reach.has(party, right) }
    }
  }

  prove every party: PartyId {
    every right: Right {
      every route: Route {
        if is_route(contracts, route.links, origin, party, right, needs) { reach.has(party, right) }
      }
    }
  } by {
    follows(contracts, reach, route.links, origin, party, right, needs)
  }
}

proof fn follows(
  contracts: [Contract],
  reach: Reach,
  links: [Int],
  origin: PartyId,
  party: PartyId,
  right: Right,
  needs: Terms,
) {
  require needs.can_pass_on and passes_all(contracts, reach, reach, needs)
  require if everything.has(right) { reach.has(origin, right) }
  claim if is_route(contracts, links, origin, party, right, needs) { reach.has(party, right) }

  if links.last() is some(at) and contracts.get(at) is some(last) {
    follows(contracts, reach, links[..links.size - 1], origin, last.seller, right, needs)
  }
}
