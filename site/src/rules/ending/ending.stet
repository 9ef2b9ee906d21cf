// Ends a contract early, alone or with those that fall with it, and takes an ending back.
part of work

import time { DayNumber }
import ../block { Right }
import ../chain { Route, is_route, reaches }
import ../contract { Terms }
import ./falling { falls }

// What it means to end the contract with this number. It grants nothing from `day` on, or from an
// earlier ending's day, and it keeps the endings that it had. Any other contract is left as it is.
pub spec fn cut_short(contract: Contract, number: Int, day: DayNumber) -> Contract {
  if contract.number != number { return contract }
  Contract { ..contract, ended: min(contract.ended else day, day), replaced: contract.endings() }
}

pub spec fn ended_alone(contracts: [Contract], number: Int, day: DayNumber) -> [Contract] {
  contracts.map(it => cut_short(it, number, day))
}

// The chosen contract is ended as it would be alone, and those that fall get the very same day.
pub spec fn ended_together(work: Work, number: Int, day: DayNumber) -> [Contract] {
  work.contracts.map(it => if falls(work, it, number, day) {
    Contract { ..it, ended: day, replaced: it.endings() }
  } else {
    cut_short(it, number, day)
  })
}

spec fn goes_round(contracts: [Contract], links: [Int], number: Int) -> Bool {
  every link in links { contracts.get(link)?.number != number }
}

// Afterward, a party has a right just if it had a route to it that's for an earlier day, or that
// goes round the contract. So nothing else is lost, and nothing is gained.
pub spec fn spares_other_routes(
  before: [Contract],
  after: [Contract],
  number: Int,
  day: DayNumber,
  owner: PartyId,
) -> Bool {
  every party: PartyId {
    every right: Right {
      every needs: Terms {
        reaches(after, owner, party, right, needs) == any route: Route {
          is_route(before, route.links, owner, party, right, needs)
            and (right.day < day or goes_round(before, route.links, number))
        }
      }
    }
  }
}

pub proof fn only_rights_with_no_other_route_are_lost(
  before: [Contract],
  after: [Contract],
  number: Int,
  day: DayNumber,
  owner: PartyId,
) {
  require after == ended_alone(before, number, day)
  claim spares_other_routes(before, after, number, day, owner)

  prove every party: PartyId {
    every right: Right {
      every needs: Terms {
        every route: Route {
          is_route(after, route.links, owner, party, right, needs)
            == (is_route(before, route.links, owner, party, right, needs)
              and (right.day < day or goes_round(before, route.links, number)))
        }
      }
    }
  } by {
    route_survives(before, after, number, day, route.links, owner, party, right, needs)
  }
}

spec fn is_ended_for(
  element: Element,
  all_before: [Contract],
  all_after: [Contract],
  number: Int,
  day: DayNumber,
) -> Bool {
  before = all_before.filter(it => it.covers(element.id))
  after = all_after.filter(it => it.covers(element.id))
  after == ended_alone(before, number, day)
    and spares_other_routes(before, after, number, day, element.owner)
}

pub fn Work.end_contract(edit self, number: Int, day: DayNumber) {
  claim @contracts == ended_alone(old @contracts, number, day)

  // It ends for each of its elements as it would in a work of that one, and no other is touched.
  claim every element in @elements {
    is_ended_for(element, old @contracts, @contracts, number, day)
  }

  // Reinstating it leaves it as it was.
  claim every at, contract in old @contracts {
    if contract.number == number { @contracts[at].reinstated() == contract }
  }

  claim if every contract in old @contracts { contract.number != number } {
    identical(self, old self)
  }

  claim identical(self, Work { ..old self, contracts: @contracts })

  if @contracts.find_where(contract => contract.number == number) is some(at) {
    @contracts[at] = @contracts[at].ended_from(day)
  }

  prove every element in @elements {
    is_ended_for(element, old @contracts, @contracts, number, day)
  } by {
    ends_for_each(element, old @contracts, @contracts, number, day)
  }
}

pub fn Work.end_with_falling(edit self, number: Int, day: DayNumber) {
  claim @contracts == ended_together(old self, number, day)
  claim identical(self, Work { ..old self, contracts: @contracts })

  // Reinstating each contract that it ended, once each, leaves the work as it was.
  claim every at, contract in old @contracts {
    is_ended = contract.number == number or falls(old self, contract, number, day)
    contract == if is_ended { @contracts[at].reinstated() } else { @contracts[at] }
  }

  fallen = falling.find(self, number, day)
  @contracts = @contracts.map(it => if it.number == number or fallen.has(it) {
    it.ended_from(day)
  } else {
    it
  })
}

pub fn Work.reinstate(edit self, number: Int) {
  claim @contracts
    == (old @contracts).map(it => if it.number == number { it.reinstated() } else { it })
  claim identical(self, Work { ..old self, contracts: @contracts })

  at = @contracts.find_where(contract => contract.number == number) else return
  @contracts[at] = @contracts[at].reinstated()
}
