// How Problems and May it run? fit together. Nothing here runs. Holdings and Left to sell are tied
// to the same answers in holdings.stet and market.stet.
import ./block { Right }
import ./chain { Route, is_route, leaves_by, reaches, stopping_at }
import ./clash { clash_over }
import ./clearance { grants_back, has_signed_away, is_disputed, may_run, shuts_out }
import ./contract { Contract, PartyId, to_sell, to_sell_exclusively, to_use }
import ./market { is_for_sale }
import ./overreach { Lack, overreaches }
import ./survey { Survey }

part lemmas/agreement

// Problems lists nothing about this right.
pub spec fn has_no_problem(survey: Survey, right: Right) -> Bool {
  every later, contract in survey.contracts {
    (every lack: Lack { not overreaches(survey, contract, lack, right) })
      and every earlier in survey.contracts[..later] {
        not clash_over(survey, earlier, contract, right)
      }
  }
}

// The harm to rule out: a buyer is told yes on the strength of a contract that Problems says
// clashes with someone else's exclusive. That includes one whose seller had the right granted back.
// An exclusive that its seller never had only counts for a buyer who has the right from that
// seller.
pub proof fn a_clashing_grant_alone_gives_no_yes(
  survey: Survey,
  sole: Contract,
  other: Contract,
  right: Right,
) {
  require survey.contracts.has(sole) and sole.terms.is_exclusive and survey.delivers(sole, right)
  require clash_over(survey, sole, other, right)
  require survey.holds(sole.seller, right, to_sell_exclusively)
    or survey.has_from(sole.seller, other.buyer, right)
  require every contract in survey.contracts {
    if contract.buyer == other.buyer and contract.promises(right) { contract == other }
  }

  claim not may_run(survey, other.buyer, right)

  // If the other buyer had the right under the exclusive, its one contract would have brought it.
  onward = stopping_at(survey.contracts, sole.seller)
  if reaches(onward, sole.buyer, other.buyer, right, to_use) {
    chain.nothing_comes_from_nowhere(onward, sole.buyer, other.buyer, right, to_use)
  }

  prove shuts_out(survey, sole, other.buyer, right)
}

// The harm to rule out: a right is exclusive to a buyer that can't pass it on, and someone else is
// told yes.
pub proof fn an_exclusive_for_own_use_is_shared_with_nobody(
  survey: Survey,
  sole: Contract,
  party: PartyId,
  right: Right,
) {
  require survey.contracts.has(sole) and sole.terms.is_exclusive and survey.delivers(sole, right)
  require survey.holds(sole.seller, right, to_sell_exclusively)
  require not survey.holds(sole.buyer, right, to_sell)
  claim if may_run(survey, party, right) { party == sole.buyer }
}

// The harm to rule out: a seller promises an exclusive that it never had, and that stops a party
// from running or selling the right, though none of that seller's sales leads to it.
pub proof fn a_false_exclusive_stops_no_outsider(survey: Survey, party: PartyId, right: Right) {
  require every sole in survey.contracts {
    if sole.terms.is_exclusive and sole.promises(right) {
      not survey.holds(sole.seller, right, to_sell_exclusively)
        and party != sole.seller
        and every sale in survey.contracts {
          if sale.seller == sole.seller and sale.promises(right) {
            party != sale.buyer
              and not reaches(
                stopping_at(survey.contracts, sale.seller),
                sale.buyer,
                party,
                right,
                to_use,
              )
          }
        }
    }
  }

  claim may_run(survey, party, right) == survey.holds(party, right, to_use)
  claim is_for_sale(survey, party, right, false) == survey.holds(party, right, to_sell)
}

// The harm to rule out: an exclusive has gone both ways between two parties, and one of them is
// told yes, though a second contract with the buyer may have been signed before the buy-back or
// after it.
pub proof fn a_buy_back_of_unknown_order_gives_no_yes(
  survey: Survey,
  sale: Contract,
  back: Contract,
  other: Contract,
  right: Right,
) {
  require survey.contracts.has(sale) and survey.contracts.has(back) and survey.contracts.has(other)
  require sale.terms.is_exclusive and survey.delivers(sale, right)
  require back.terms.is_exclusive and back.seller == sale.buyer
  require grants_back(survey, back, sale, right)
  require other.number != sale.number and other.promises(right)
  require other.seller == sale.seller and other.buyer == sale.buyer

  // The seller's own right doesn't come from the buyer, or its two contracts might be grants back.
  require every source in survey.contracts {
    source.seller != sale.buyer or not survey.supplies(source, sale.seller, right)
  }

  claim not may_run(survey, sale.seller, right) and not may_run(survey, sale.buyer, right)
}

// The harm to rule out: a party is told that a right is disputed, and Problems shows no reason.
pub proof fn a_dispute_has_a_problem(survey: Survey, party: PartyId, right: Right) {
  require has_no_problem(survey, right)
  claim not is_disputed(survey, party, right)

  if survey.holds(party, right, to_use) and not has_signed_away(survey, party, right) {
    prove every sole in survey.contracts { not shuts_out(survey, sole, party, right) } by {
      if sole.terms.is_exclusive and survey.delivers(sole, right) {
        // So the seller has the right by a line of exclusives.
        prove not overreaches(survey, sole, :not_exclusive, right)
        prove every route: Route {
          if is_route(
            survey.contracts, route.links, survey.owner, sole.seller, right, to_sell_exclusively,
          ) {
            reaches(survey.contracts, sole.seller, party, right, to_use)
          }
        } by {
          stays_below_the_route(survey, route.links, sole.seller, party, right)
        }

        stays_below(survey, sole, party, right)
      }
    }
  }
}
