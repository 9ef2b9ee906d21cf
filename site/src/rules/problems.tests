import ./contract { to_sell, to_use }
import ./small_piece { Piece }
import ./small_world { span, wired }

test "each element has the problems that it would as a work of its own" (piece: Piece) {
  work = piece.work()
  listed = in_order(find(piece.surveys()), work.contracts, :check)
  expect Set.of(listed.map(it => (it.fault.id().0.sorted(), it.fault.id().1))).size == listed.size
  expect listed.all(it => not it.shares.is_empty())
  for element in work.elements {
    survey = piece.alone(element.id).survey
    expected = clash.find(survey).map(it => (Fault.clash(it.first, it.second), it.rights))
      + overreach.find(survey).map(it => (Fault.overreach(it.contract, it.lack), it.rights))
    own = listed.filter(it => it.shares.all.any(share => share.elements.has(element)))
    expect own.map(it => it.fault.id()) == expected.map(it => it.0.id())
    for at, problem in own {
      expect problem.shares.rights_for(element).is_same_as(expected[at].1)
    }
  }
}

test "elements are named together just where a problem has the same rights for them" {
  elements = ["Text", "Photographs", "Map"]
  var contracts = wired([
    (0, 1, span(:both, 1, 10), to_sell),
    (0, 1, span(:both, 1, 20), to_sell),
    (1, 2, span(:both, 1, 30), to_use),
  ])
  (contracts[0].elements, contracts[1].elements, contracts[2].elements) = ([1, 3], [2], [1, 2, 3])
  each_one = element_survey.of_each(
    [1, 2, 3].map(id => Element { id, name: elements[id - 1], owner: 0 }),
    contracts,
  )
  [problem] = in_order(find(each_one), contracts, :panel) else panic("there's one problem")
  expect problem.shares.all.map(it => (it.elements.map(element => element.name), it.rights.blocks))
    == [(["Text", "Map"], [span(:both, 11, 30)]), (["Photographs"], [span(:both, 21, 30)])]
}

test "the panel has the check's order, but with one seller's clashes first" (piece: Piece) {
  (found, contracts) = (find(piece.surveys()), piece.work().contracts)
  by_one_seller_first = in_order(found, contracts, :check)
    .sorted_by(it => not (it.fault is :clash(first, second) and first.seller == second.seller))
  expect in_order(found, contracts, :panel) == by_one_seller_first
}
