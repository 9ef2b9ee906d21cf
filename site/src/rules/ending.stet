// Ends a contract early, and works out who is affected.
import time { DayNumber }
import ./block { Block, Right }
import ./catalog { everything }
import ./chain { Route, is_route, reaches }
import ./contract { Contract, PartyId, Terms, to_sell, to_use, to_use_alone }
import ./rights { Rights }
import ./survey { Survey }

part lemmas/ending

// Each label follows a party's name.
pub table Change    | label: Str {
  loses             | "loses"
  loses_exclusivity | "keeps these, but no longer exclusively"
  loses_passing_on  | "keeps these, but may no longer pass them on"
  keeps             | "keeps these by another route"
}

pub data Effect { change: Change, rights: Rights }

// The contract grants nothing from `day` on. Ending it again never brings anything back.
pub fn end(contracts: [Contract], at: Size, day: DayNumber) -> List<Contract> {
  require at < contracts.size
  claim is_ended(contracts, result, at, day)

  var after: List<Contract> = contracts
  after[at].ended = min(contracts[at].ended else day, day)
  after
}

pub spec fn is_ended(before: [Contract], after: [Contract], at: Int, day: DayNumber) -> Bool {
  after.size == before.size and every i, contract in before {
    after[i]
      == if i == at {
        Contract { ..contract, ended: min(contract.ended else day, day) }
      } else {
        contract
      }
  }
}

// Afterward, a party has a right just if it had a route to it that's for an earlier day, or that
// goes round the contract. So nothing else is lost, and nothing is gained.
pub spec fn spares_other_routes(
  before: [Contract],
  after: [Contract],
  at: Int,
  day: DayNumber,
  owner: PartyId,
) -> Bool {
  every party: PartyId {
    every right: Right {
      every needs: Terms {
        reaches(after, owner, party, right, needs) == any route: Route {
          is_route(before, route.links, owner, party, right, needs)
            and (right.day < day or not route.links.has(at))
        }
      }
    }
  }
}

pub proof fn only_rights_with_no_other_route_are_lost(
  before: [Contract],
  after: [Contract],
  at: Int,
  day: DayNumber,
  owner: PartyId,
) {
  require is_ended(before, after, at, day)
  claim spares_other_routes(before, after, at, day, owner)

  prove every party: PartyId {
    every right: Right {
      every needs: Terms {
        every route: Route {
          is_route(after, route.links, owner, party, right, needs)
            == (is_route(before, route.links, owner, party, right, needs)
              and (right.day < day or not route.links.has(at)))
        }
      }
    }
  } by {
    route_survives(before, after, at, day, route.links, owner, party, right, needs)
  }
}

pub fn lost(before: Survey, after: Survey, party: PartyId, needs: Terms) -> Rights {
  claim every right: Right {
    result.has(right)
      == (before.holds(party, right, needs) and not after.holds(party, right, needs))
  }

  before.held(party, needs).without(after.held(party, needs))
}

// What ending `contract` on `day` does to one party. `after` is the survey once it has ended.
pub fn effects(
  before: Survey,
  after: Survey,
  contract: Contract,
  day: DayNumber,
  party: PartyId,
) -> List<Effect> {
  still_held = after.held(party, to_use)
  relied_on = before.supplied(contract, party, Rights.of(Block { ..everything, first: day }))
  not_alone = lost(before, after, party, to_use_alone).shared_with(still_held)
  not_sellable = lost(before, after, party, to_sell).shared_with(still_held)
  unharmed = relied_on.shared_with(still_held).without(not_alone).without(not_sellable)
  [
    Effect { change: :loses, rights: lost(before, after, party, to_use) },
    Effect { change: :loses_exclusivity, rights: not_alone },
    Effect { change: :loses_passing_on, rights: not_sellable },
    Effect { change: :keeps, rights: unharmed },
  ].filter(effect => not effect.rights.is_empty())
}
