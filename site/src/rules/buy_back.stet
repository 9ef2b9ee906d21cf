// Contracts have no date of signing. So if a seller has bought an exclusive back, there's no
// telling whether its other contracts with that buyer came before the buy-back or after it.
import ./block { Right }
import ./chain { Reach, Route, is_route, reaches, stopping_at }
import ./clearance { grants_back }
import ./contract { Contract, PartyId, to_sell_exclusively }
import ./rights { Rights }
import ./survey { Survey }

// `back` is a grant back, and the right goes from the sale's buyer to its seller by exclusives all
// the way.
pub spec fn buys_back(survey: Survey, back: Contract, sale: Contract, right: Right) -> Bool {
  onward = stopping_at(survey.contracts, sale.seller)
  back.terms.is_exclusive
    and grants_back(survey, back, sale, right)
    and (back.seller == sale.buyer
      or reaches(onward, sale.buyer, back.seller, right, to_sell_exclusively))
}

// Both are grants back of one exclusive, which brought their seller the right to sell.
pub spec fn return_one_sale(survey: Survey, a: Contract, b: Contract, right: Right) -> Bool {
  any first in survey.contracts {
    first.terms == to_sell_exclusively
      and survey.supplies(first, a.seller, right)
      and grants_back(survey, a, first, right)
      and grants_back(survey, b, first, right)
  }
}

// `sale` is an exclusive that's bought back, and `other` gives the same buyer the same right.
// Two grants back of one sale look like that if the right is sold again, but aren't unclear.
pub spec fn is_unclear(survey: Survey, sale: Contract, other: Contract, right: Right) -> Bool {
  other != sale
    and other.seller == sale.seller
    and other.buyer == sale.buyer
    and other.promises(right)
    and sale.terms.is_exclusive
    and survey.delivers(sale, right)
    and any back in survey.contracts { buys_back(survey, back, sale, right) }
    and not return_one_sale(survey, sale, other, right)
}

// The party is the seller or the buyer of two such contracts.
pub spec fn is_unclear_for(survey: Survey, party: PartyId, right: Right) -> Bool {
  any sale in survey.contracts {
    (party == sale.seller or party == sale.buyer)
      and any other in survey.contracts { is_unclear(survey, sale, other, right) }
  }
}

pub fn unclear(survey: Survey, sale: Contract, other: Contract, among: Rights) -> Rights {
  claim every right: Right {
    result.has(right) == (among.has(right) and is_unclear(survey, sale, other, right))
  }

  is_second = other.seller == sale.seller and other.buyer == sale.buyer and other != sale
  if not is_second or not sale.terms.is_exclusive { return Rights.empty() }
  in_both = among.shared_with(other.promised()).shared_with(survey.delivered(sale))
  if in_both.is_empty() { return in_both }
  var rights = Rights.empty()
  for at, back in survey.contracts {
    invariant every right: Right {
      rights.has(right)
        == (in_both.has(right)
          and any done in survey.contracts[..at] { buys_back(survey, done, sale, right) })
    }

    rights = rights.union(bought_back(survey, back, sale, in_both))
  }

  if rights.is_empty() { return rights }
  rights.without(returned_by_both(survey, sale, other))
}

pub fn unclear_for(survey: Survey, party: PartyId, among: Rights) -> Rights {
  claim every right: Right {
    result.has(right) == (among.has(right) and is_unclear_for(survey, party, right))
  }

  var rights = Rights.empty()
  for sale in survey.contracts {
    if party != sale.seller and party != sale.buyer { continue }
    for other in survey.contracts { rights = rights.union(unclear(survey, sale, other, among)) }
  }

  rights
}

// This is why neither party has the right left to sell.
pub proof fn both_have_sold_an_exclusive(survey: Survey, party: PartyId, right: Right) {
  require is_unclear_for(survey, party, right)
  claim any sold in survey.contracts {
    sold.seller == party and sold.terms.is_exclusive and sold.promises(right)
  }

  prove every sale in survey.contracts {
    every back in survey.contracts {
      every route: Route {
        if back.seller != party
            and is_route(
              stopping_at(survey.contracts, sale.seller),
              route.links,
              party,
              back.seller,
              right,
              to_sell_exclusively,
            ) {
          any sold in survey.contracts {
            sold.seller == party and sold.terms.is_exclusive and sold.promises(right)
          }
        }
      }
    }
  } by {
    onward = stopping_at(survey.contracts, sale.seller)
    chain.begins_with_a_sale(onward, route.links, party, back.seller, right, to_sell_exclusively)
  }
}

fn returned_by_both(survey: Survey, a: Contract, b: Contract) -> Rights {
  claim every right: Right { result.has(right) == return_one_sale(survey, a, b, right) }

  var rights = Rights.empty()
  for first in survey.contracts {
    if first.terms != to_sell_exclusively or first.seller != a.buyer { continue }
    by_a = clearance.granted_back(survey, a, first)
    by_both = by_a.shared_with(clearance.granted_back(survey, b, first))
    rights = rights.union(survey.supplied(first, a.seller, by_both))
  }

  rights
}

fn bought_back(survey: Survey, back: Contract, sale: Contract, among: Rights) -> Rights {
  claim every right: Right {
    result.has(right) == (among.has(right) and buys_back(survey, back, sale, right))
  }

  if back.buyer != sale.seller or not back.terms.is_exclusive { return Rights.empty() }
  promised = among.shared_with(back.promised())
  if promised.is_empty() { return promised }
  returned = promised.shared_with(clearance.granted_back(survey, back, sale))
  if returned.is_empty() or back.seller == sale.buyer { return returned }
  onward = Reach.up_to(survey.contracts, sale.buyer, sale.seller, to_sell_exclusively)
  returned.shared_with(onward.at(back.seller))
}
