import ./block { Block }
import ./contract { to_sell, to_sell_exclusively, to_use, to_use_alone }
import ./overreach
import ./small_world { Deal, contracts_of, model_holds, small_rights, span, wired }

const term = span(:both, 1, 30)

fn clashes(contracts: [Contract]) -> List<(Int, Int, List<Block>)> {
  find(Survey(contracts, 0)).map(it => (it.first.number, it.second.number, it.rights.blocks))
}

test "a clash names only what's shared, down to a single day" {
  contracts = wired([(0, 1, term, to_use_alone), (0, 2, span(:second, 30, 60), to_use)])
  expect clashes(contracts) == [(1, 2, [span(:second, 30, 30)])]
}

test "these don't clash: no exclusive, one buyer, a grant under a grant, and the next term" {
  expect clashes(wired([(0, 1, term, to_use), (0, 2, term, to_use)])).is_empty()
  expect clashes(wired([(0, 1, term, to_use_alone), (0, 1, term, to_use_alone)])).is_empty()
  expect clashes(wired([(0, 1, term, to_sell_exclusively), (1, 2, term, to_use_alone)])).is_empty()
  expect clashes(wired([(0, 1, term, to_use_alone), (0, 2, span(:both, 31, 60), to_use)]))
    .is_empty()
}

test "three buyers of one exclusive make three clashes, each listed once" {
  contracts = wired([1, 2, 3].map(buyer => (0, buyer, term, to_use_alone)))
  expect clashes(contracts) == [(1, 2, [term]), (1, 3, [term]), (2, 3, [term])]
}

test "grants on two branches clash over what both of them deliver" {
  contracts = wired([
    (0, 1, term, to_sell_exclusively),
    (0, 2, span(:first, 20, 30), to_sell),
    (1, 3, term, to_use_alone),
    (2, 4, term, to_use_alone),
  ])
  expect clashes(contracts).has((3, 4, [span(:first, 20, 30)]))
}

test "two exclusives that neither seller had to give don't clash" {
  contracts = wired([
    (0, 1, term, to_sell),
    (0, 2, term, to_sell),
    (1, 3, term, to_use_alone),
    (2, 4, term, to_use_alone),
  ])
  expect clashes(contracts).is_empty()
}

test "an exclusive that has been ended frees the days after it" {
  var contracts = wired([(0, 1, term, to_use_alone), (0, 2, span(:both, 10, 60), to_use)])
  contracts[0].ended = 12
  expect clashes(contracts) == [(1, 2, [span(:both, 10, 11)])]
}

test "with nothing marked, whoever shares an exclusive is above or below its buyer" (
  deals: List<Deal>,
) {
  // Keeping only the deals that raise no mark gives a long list that's clean.
  var contracts = List<Contract>()
  for contract in contracts_of(deals) {
    survey = Survey(contracts + [contract], 0)
    if find(survey).is_empty() and overreach.find(survey).is_empty() { contracts.push(contract) }
  }

  for contract in contracts.filter(it => it.terms.is_exclusive) {
    for right in small_rights().filter(it => contract.promises(it)) {
      for party in 0..5 {
        if not model_holds(contracts, 0, party, right, to_use) { continue }
        expect model_holds(contracts, contract.buyer, party, right, to_use)
          or model_holds(contracts, party, contract.buyer, right, to_use)
      }
    }
  }
}
