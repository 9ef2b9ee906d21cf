// Why a work with no problems has no disputes. An exclusive comes down from the owner by a line of
// exclusives, and no seller on that line has a second buyer. So whoever holds the right, and hasn't
// signed it away, gets it from each party on the line in turn.
part of agreement

spec fn keeps_it_peacefully(survey: Survey, party: PartyId, right: Right) -> Bool {
  has_no_problem(survey, right)
    and survey.holds(party, right, to_use)
    and not has_signed_away(survey, party, right)
}

proof fn stays_below_the_route(
  survey: Survey,
  links: [Int],
  holder: PartyId,
  party: PartyId,
  right: Right,
) {
  require keeps_it_peacefully(survey, party, right)
  require is_route(survey.contracts, links, survey.owner, holder, right, to_sell_exclusively)
  claim reaches(survey.contracts, holder, party, right, to_use)

  if links.last() is some(at) and survey.contracts.get(at) is some(last) {
    earlier = Route { links: links[..links.size - 1] }
    stays_below_the_route(survey, earlier.links, last.seller, party, right)
    stays_below(survey, last, party, right)
  }
}

proof fn stays_below(survey: Survey, sole: Contract, party: PartyId, right: Right) {
  require keeps_it_peacefully(survey, party, right)
  require survey.contracts.has(sole) and sole.terms.is_exclusive and survey.delivers(sole, right)
  require reaches(survey.contracts, sole.seller, party, right, to_use)
  claim not shuts_out(survey, sole, party, right)
  claim reaches(survey.contracts, sole.buyer, party, right, to_use)

  (contracts, onward) = (survey.contracts, stopping_at(survey.contracts, sole.seller))
  if party == sole.seller {
    prove every back in contracts {
      if grants_back(survey, back, sole, right) {
        reaches(contracts, sole.buyer, party, right, to_use)
      }
    } by {
      chain.only_real_rights_reach(contracts, survey.owner, party, to_use)
      if grants_back(survey, back, sole, right) {
        // If the buyer grants it back itself, the route to that grant has no links.
        if back.seller == sole.buyer {
          prove is_route(
            contracts,
            Route { links: [] }.links,
            sole.buyer,
            back.seller,
            right,
            to_sell,
          )
        } else {
          chain.more_contracts_reach_more(
            onward, contracts, sole.buyer, back.seller, right, to_sell,
          )
        }

        // Either way, the grant back is the last link of a route from the buyer.
        prove reaches(contracts, sole.buyer, back.seller, right, to_sell)
        chain.carries(contracts, back, sole.buyer, to_use)
      }
    }
  } else {
    prove every route: Route {
      if is_route(contracts, route.links, sole.seller, party, right, to_use) {
        any sale in contracts {
          sale.seller == sole.seller and leaves_by(contracts, sale, party, right, to_use)
        }
      }
    } by {
      chain.leaves_for_good(contracts, route.links, sole.seller, party, right, to_use)
    }

    prove every sale in contracts {
      if sale.seller == sole.seller and leaves_by(contracts, sale, party, right, to_use) {
        survey.is_under(sole, party, right, to_use)
          and reaches(onward, sole.buyer, party, right, to_use)
      }
    } by {
      // A sale to anyone else would be a clash.
      prove sale.buyer == sole.buyer
      if sale.terms.can_pass_on { chain.carries(contracts, sale, survey.owner, to_sell) }
    }

    chain.more_contracts_reach_more(onward, contracts, sole.buyer, party, right, to_use)
  }
}
