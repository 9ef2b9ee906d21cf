// Goes through the rules one at a time, from routes up to unclear orders.
part of same_answers

// What stands in the party's way in `a` does so in `b` too.
spec fn is_told_as_much(a: Survey, b: Survey, party: PartyId, right: Right) -> Bool {
  (not is_shut_out(a, party, right) or is_shut_out(b, party, right))
    and (not has_signed_away(a, party, right) or has_signed_away(b, party, right))
    and (not is_unclear_for(a, party, right) or is_unclear_for(b, party, right))
    and every is_exclusive: Bool {
      not is_for_sale(b, party, right, is_exclusive) or is_for_sale(a, party, right, is_exclusive)
    }
}

// These are twins that deliver the right.
spec fn are_paired(a: Survey, b: Survey, x: Contract, y: Contract, right: Right) -> Bool {
  a.contracts.has(x)
    and b.contracts.has(y)
    and are_twins(x, y)
    and a.delivers(x, right)
    and b.delivers(y, right)
}

// A route from a party that may sell the right has only contracts that deliver it.
proof fn route_is_mirrored(
  a: Survey,
  some_of_a: [Contract],
  some_of_b: [Contract],
  links: [Int],
  origin: PartyId,
  party: PartyId,
  right: Right,
  needs: Terms,
) {
  require is_mirrored(a, some_of_a, some_of_b, right)
  require origin == a.owner or a.holds(origin, right, to_sell)
  require is_route(some_of_a, links, origin, party, right, needs)
  claim reaches(some_of_b, origin, party, right, needs)
  claim if needs.can_pass_on { a.holds(party, right, to_sell) }

  if links.last() is some(at) and some_of_a.get(at) is some(last) {
    earlier = links[..links.size - 1]
    route_is_mirrored(
      a,
      some_of_a,
      some_of_b,
      earlier,
      origin,
      last.seller,
      right,
      needs.for_seller(),
    )
    if needs.can_pass_on { chain.carries(a.contracts, last, a.owner, to_sell) }
    if some_of_b.first_where(y => are_twins(last, y) and y.promises(right)) is some(twin) {
      chain.carries(some_of_b, twin, origin, needs)
    }
  }
}

proof fn reaches_too(
  a: Survey,
  some_of_a: [Contract],
  some_of_b: [Contract],
  origin: PartyId,
  right: Right,
) {
  require is_mirrored(a, some_of_a, some_of_b, right)
  require origin == a.owner or a.holds(origin, right, to_sell)
  claim every party: PartyId {
    every needs: Terms {
      if reaches(some_of_a, origin, party, right, needs) {
        reaches(some_of_b, origin, party, right, needs)
      }
    }
  }

  prove every party: PartyId {
    every needs: Terms {
      every route: Route {
        if is_route(some_of_a, route.links, origin, party, right, needs) {
          reaches(some_of_b, origin, party, right, needs)
        }
      }
    }
  } by {
    route_is_mirrored(a, some_of_a, some_of_b, route.links, origin, party, right, needs)
  }
}

proof fn holds_alike(a: Survey, b: Survey, right: Right) {
  require deliver_alike(a, b, right)
  claim every party: PartyId {
    every needs: Terms { a.holds(party, right, needs) == b.holds(party, right, needs) }
  }

  claim every x in a.contracts {
    if a.delivers(x, right) {
      any y in b.contracts { are_paired(a, b, x, y, right) }
    }
  }

  claim every y in b.contracts {
    if b.delivers(y, right) {
      any x in a.contracts { are_paired(a, b, x, y, right) }
    }
  }

  reaches_too(a, a.contracts, b.contracts, a.owner, right)
  reaches_too(b, b.contracts, a.contracts, b.owner, right)
}

proof fn stops_alike(a: Survey, b: Survey, stop: PartyId, origin: PartyId, right: Right) {
  require deliver_alike(a, b, right)
  require origin == a.owner or a.holds(origin, right, to_sell)
  claim every party: PartyId {
    every needs: Terms {
      reaches(stopping_at(a.contracts, stop), origin, party, right, needs)
        == reaches(stopping_at(b.contracts, stop), origin, party, right, needs)
    }
  }

  holds_alike(a, b, right)
  reaches_too(a, stopping_at(a.contracts, stop), stopping_at(b.contracts, stop), origin, right)
  reaches_too(b, stopping_at(b.contracts, stop), stopping_at(a.contracts, stop), origin, right)
}

proof fn stays_mirrored(
  a: Survey,
  some_of_a: [Contract],
  some_of_b: [Contract],
  stop: PartyId,
  right: Right,
) {
  require is_mirrored(a, some_of_a, some_of_b, right)
  claim is_mirrored(a, stopping_at(some_of_a, stop), stopping_at(some_of_b, stop), right)
}

proof fn reaches_past_two_stops(
  a: Survey,
  b: Survey,
  first: PartyId,
  second: PartyId,
  origin: PartyId,
  right: Right,
) {
  require is_mirrored(a, a.contracts, b.contracts, right)
  require origin == a.owner or a.holds(origin, right, to_sell)

  spec some_of_a = stopping_at(stopping_at(a.contracts, first), second)
  spec some_of_b = stopping_at(stopping_at(b.contracts, first), second)
  claim every party: PartyId {
    every needs: Terms {
      if reaches(some_of_a, origin, party, right, needs) {
        reaches(some_of_b, origin, party, right, needs)
      }
    }
  }

  stays_mirrored(a, a.contracts, b.contracts, first, right)

  // And again, for the second stop.
  stays_mirrored(a, stopping_at(a.contracts, first), stopping_at(b.contracts, first), second, right)
  reaches_too(a, some_of_a, some_of_b, origin, right)
}

proof fn is_under_alike(a: Survey, b: Survey, x: Contract, y: Contract, right: Right) {
  require deliver_alike(a, b, right) and are_twins(x, y)
  claim every party: PartyId {
    every needs: Terms {
      a.is_under(x, party, right, needs) == b.is_under(y, party, right, needs)
    }
  }

  holds_alike(a, b, right)
  if a.holds(x.buyer, right, to_sell) { stops_alike(a, b, x.seller, x.buyer, right) }
}

proof fn grants_back_alike(a: Survey, b: Survey, x: Contract, y: Contract, right: Right) {
  require deliver_alike(a, b, right) and are_twins(x, y)
  claim every back in a.contracts {
    every twin in b.contracts {
      if are_paired(a, b, back, twin, right) {
        grants_back(a, back, x, right) == grants_back(b, twin, y, right)
          and buys_back(a, back, x, right) == buys_back(b, twin, y, right)
      }
    }
  }

  is_under_alike(a, b, x, y, right)
  stops_alike(a, b, x.seller, a.owner, right)
}

proof fn has_from_too(a: Survey, b: Survey, seller: PartyId, party: PartyId, right: Right) {
  require deliver_alike(a, b, right) and a.holds(seller, right, to_sell)
  claim if a.has_from(seller, party, right) { b.has_from(seller, party, right) }

  prove every x in a.contracts {
    every y in b.contracts {
      if are_twins(x, y) {
        a.is_under(x, party, right, to_use) == b.is_under(y, party, right, to_use)
      }
    }
  } by {
    is_under_alike(a, b, x, y, right)
  }
}

proof fn shuts_out_alike(
  a: Survey,
  b: Survey,
  x: Contract,
  y: Contract,
  party: PartyId,
  right: Right,
) {
  require deliver_alike(a, b, right) and are_paired(a, b, x, y, right)
  claim shuts_out(a, x, party, right) == shuts_out(b, y, party, right)

  holds_alike(a, b, right)
  if party == x.seller {
    grants_back_alike(a, b, x, y, right)
  } else {
    is_under_alike(a, b, x, y, right)

    // That lemma goes one way, so it's used in each direction.
    has_from_too(a, b, x.seller, party, right)
    has_from_too(b, a, x.seller, party, right)
  }
}

proof fn supplies_too(
  a: Survey,
  b: Survey,
  x: Contract,
  y: Contract,
  party: PartyId,
  right: Right,
) {
  require deliver_alike(a, b, right) and are_paired(a, b, x, y, right)
  claim if a.supplies(x, party, right) { b.supplies(y, party, right) }

  reaches_past_two_stops(a, b, party, x.buyer, a.owner, right)
  if x.terms.can_pass_on {
    chain.carries(a.contracts, x, a.owner, to_sell)
    reaches_past_two_stops(a, b, a.owner, x.seller, x.buyer, right)
  }
}

proof fn return_one_sale_too(
  a: Survey,
  b: Survey,
  x: Contract,
  y: Contract,
  other_x: Contract,
  other_y: Contract,
  right: Right,
) {
  require deliver_alike(a, b, right)
  require are_paired(a, b, x, y, right) and are_paired(a, b, other_x, other_y, right)
  claim if return_one_sale(a, x, other_x, right) { return_one_sale(b, y, other_y, right) }

  holds_alike(a, b, right)
  prove every first in a.contracts {
    if a.supplies(first, x.seller, right) { a.delivers(first, right) }
  } by {
    survey.a_supplier_is_on_a_route(a, first, x.seller, right)
  }

  prove every first in a.contracts {
    every twin in b.contracts {
      if are_paired(a, b, first, twin, right) {
        (not a.supplies(first, x.seller, right) or b.supplies(twin, x.seller, right))
          and grants_back(a, x, first, right) == grants_back(b, y, twin, right)
          and grants_back(a, other_x, first, right) == grants_back(b, other_y, twin, right)
      }
    }
  } by {
    supplies_too(a, b, first, twin, x.seller, right)
    grants_back_alike(a, b, first, twin, right)
  }
}

proof fn is_unclear_too(a: Survey, b: Survey, sale: Contract, other: Contract, right: Right) {
  require deliver_alike(a, b, right) and a.contracts.has(sale) and a.contracts.has(other)
  require is_unclear(a, sale, other, right)
  claim is_unclear_for(b, sale.seller, right) and is_unclear_for(b, sale.buyer, right)

  holds_alike(a, b, right)
  if b.contracts.first_where(y => are_paired(a, b, sale, y, right)) is some(twin)
      and b.contracts.first_where(y => are_paired(a, b, other, y, right)) is some(other_twin) {
    grants_back_alike(a, b, sale, twin, right)
    return_one_sale_too(b, a, twin, sale, other_twin, other, right)
    prove is_unclear(b, twin, other_twin, right)
  }
}

proof fn tells(a: Survey, b: Survey, party: PartyId, right: Right) {
  require deliver_alike(a, b, right)
  claim is_told_as_much(a, b, party, right)

  holds_alike(a, b, right)
  chain.asking_less(a.contracts, a.owner, party, to_sell_exclusively, to_sell)
  prove every x in a.contracts {
    every y in b.contracts {
      if are_paired(a, b, x, y, right) {
        shuts_out(a, x, party, right) == shuts_out(b, y, party, right)
          and a.competes(x, party, right) == b.competes(y, party, right)
      }
    }
  } by {
    shuts_out_alike(a, b, x, y, party, right)
    is_under_alike(a, b, x, y, right)
  }

  prove every sale in a.contracts {
    every other in a.contracts {
      if is_unclear(a, sale, other, right) {
        is_unclear_for(b, sale.seller, right) and is_unclear_for(b, sale.buyer, right)
      }
    }
  } by {
    is_unclear_too(a, b, sale, other, right)
  }
}
