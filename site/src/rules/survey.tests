import ./catalog { everything }
import ./small_world {
  Deal, Link, contracts_of, each_tiny_work, knot_of, model_promises, small_rights, span, the_right,
  wired,
}

// A plain search, which lists every way to go on from `path` that meets no party twice.
fn paths(
  contracts: [Contract],
  origin: PartyId,
  right: Right,
  path: [Contract] = [],
) -> List<List<Contract>> {
  var found = List<List<Contract>>()
  for next in contracts {
    is_new = not path.any(it => it.buyer == next.buyer)
    if next.seller != (path.last()?.buyer else origin) or not is_new { continue }
    if not model_promises(next, right) { continue }
    longer = path + [next]
    found.push(longer)
    if next.terms.can_pass_on and next.buyer != origin {
      found.append(paths(contracts, origin, right, path: longer))
    }
  }

  found
}

// The contract is on a circle of three or more parties, none of which is the owner or the party.
fn is_on_a_detour(contracts: [Contract], contract: Contract, party: PartyId, right: Right) -> Bool {
  paths(contracts, contract.seller, right).any(path => {
    path.size >= 3
      and path[0] == contract
      and path.last()?.buyer == contract.seller
      and path.all(it => it.terms.can_pass_on and it.buyer != 0 and it.buyer != party)
  })
}

fn expect_plain_suppliers(contracts: [Contract], rights: [Right]) {
  survey = Survey(contracts, 0)
  for right in rights {
    routes = paths(contracts, 0, right).filter(path => path.last()?.buyer != 0)
    for party in 0..5 {
      for contract in contracts {
        is_on_a_route = routes.any(path => path.last()?.buyer == party and path.has(contract))
        is_listed = survey.supplied(contract, party, Rights.of(everything)).has(right)
        expect is_listed == is_on_a_route
          or (is_listed and is_on_a_detour(contracts, contract, party, right))
      }
    }
  }
}

test "the suppliers agree with a plain search, in every work of up to three contracts" {
  set_time_limit(120s)
  each_tiny_work(contracts => expect_plain_suppliers(contracts, [the_right]))
}

test "the suppliers agree with a plain search, in knots with circles" (links: List<Link>) {
  expect_plain_suppliers(knot_of([Link { seller: 0, turn: 1, terms: to_sell }] + links), [
    the_right,
  ])
}

test "the suppliers agree with a plain search, right by right" (deals: List<Deal>) {
  expect_plain_suppliers(contracts_of(deals), small_rights())
}

test "a circle that comes back to the party or to the owner supplies nothing" {
  term = span(:first, 1, 1)
  contracts =
    wired([(0, 1), (1, 2), (2, 3), (3, 1), (2, 0), (0, 4)].map(it => (it.0, it.1, term, to_sell)))
  survey = Survey(contracts, 0)
  (party, numbers) = each((1, "1"), (3, "1 2 3"), (4, "6"), (0, ""))
  listed = contracts.filter(it => survey.supplied(it, party, Rights.of(term)).has(the_right))
  expect listed.map(it => "{it.number}").join(" ") == numbers
}
