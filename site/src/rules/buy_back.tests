import ./catalog { everything }
import ./clash
import ./contract { to_sell, to_use, to_use_alone }
import ./market
import ./small_world {
  Deal, Link, contracts_of, each_tiny_work, knot_of, model_holds, model_promises, small_rights,
  span, the_right, wired,
}

const term = span(:both, 1, 30)

fn unclear_pairs(contracts: [Contract]) -> List<(Int, Int, Rights)> {
  clash.find(Survey(contracts, 0))
    .filter(it => it.first.buyer == it.second.buyer)
    .map(it => (it.first.number, it.second.number, it.rights))
}

// A plain model, from the README's words.
fn model_is_bought_back(contracts: [Contract], sale: Contract, right: Right) -> Bool {
  others = contracts.filter(it => it.seller != sale.seller)
  sale.terms.is_exclusive
    and [sale.seller, sale.buyer].all(party => model_holds(contracts, 0, party, right, to_sell))
    and others.any(back => {
      back.buyer == sale.seller
        and back.terms.is_exclusive
        and model_promises(back, right)
        and model_holds(others, sale.buyer, back.seller, right, to_sell_exclusively)
        and not (back.terms.can_pass_on and model_holds(others, 0, back.seller, right, to_sell))
    })
}

fn model_are_grants_back(contracts: [Contract], a: Contract, b: Contract, right: Right) -> Bool {
  others = contracts.filter(it => it.seller != a.buyer)
  is_a_source = (a.terms.can_pass_on or b.terms.can_pass_on)
    and model_holds(others, 0, a.seller, right, to_sell)
  not is_a_source and contracts.any(first => {
    way_in = contracts.filter(it => it.seller != a.seller and it.seller != first.buyer)
    first.seller == a.buyer
      and first.terms == to_sell_exclusively
      and model_promises(first, right)
      and model_holds(way_in, 0, first.seller, right, to_sell)
      and model_holds(others, first.buyer, a.seller, right, to_sell)
      and model_holds(others.filter(it => it.seller != 0), first.buyer, a.seller, right, to_use)
  })
}

fn expect_as_modeled(contracts: [Contract], rights: [Right]) {
  (survey, all) = (Survey(contracts, 0), Rights.of(everything))
  listed = unclear_pairs(contracts)
  for right in rights {
    giving = contracts.filter(it => model_promises(it, right))
    var expected = List<(Int, Int)>()
    for at, b in giving {
      for a in giving[..at].filter(it => it.seller == b.seller and it.buyer == b.buyer) {
        if not [a, b].any(sale => model_is_bought_back(contracts, sale, right)) { continue }
        if model_are_grants_back(contracts, a, b, right) { continue }
        expected.push((a.number, b.number))
        for party in [a.seller, a.buyer] {
          expect not clearance.ask(survey, party, all).clear.has(right)
          expect not market.for_sale(survey, party, all, false).has(right)
        }
      }
    }

    expect listed.filter(it => it.2.has(right)).map(it => (it.0, it.1)) == expected
  }
}

test "unclear orders agree with a plain model, in every work of up to three contracts" {
  set_time_limit(120s)
  each_tiny_work(contracts => expect_as_modeled(contracts, [the_right]))
}

test "unclear orders agree with a plain model, in knots with a second sale" (links: List<Link>) {
  sales = [to_sell_exclusively, to_use].map(terms => Link { seller: 0, turn: 1, terms })
  expect_as_modeled(knot_of(sales + links), [the_right])
}

test "unclear orders agree with a plain model, right by right" (deals: List<Deal>) {
  // These all go back and forth between the owner and one buyer.
  between_two = deals.map(it => if it.seller < 3 {
    Deal { ..it, seller: 0, step: 1 }
  } else {
    Deal { ..it, seller: 1, step: 4 }
  })

  expect_as_modeled(contracts_of(between_two), small_rights())
}

test "a buy-back through another party is unclear only where it's exclusive all the way" {
  (onward, back) = (each(to_sell, to_sell_exclusively), each(to_use, to_use_alone))
  found = unclear_pairs(wired([
    (0, 1, term, to_sell_exclusively),
    (1, 2, span(:first, 1, 20), onward),
    (2, 0, term, back),
    (0, 1, span(:both, 11, 40), to_use),
  ]))
  if onward.is_exclusive and back.is_exclusive {
    expect found == [(1, 4, Rights.of(span(:first, 11, 20)))]
  } else {
    expect found.is_empty()
  }
}

test "two grants back of one sale aren't unclear, even if the right is sold again" {
  contracts = wired([
    (0, 1, term, to_sell_exclusively),
    (1, 0, term, to_use_alone),
    (1, 0, term, to_use),
    (0, 1, term, each(to_use_alone, to_sell_exclusively)),
  ])
  expect unclear_pairs(contracts) == [(1, 4, Rights.of(term))]
}
