import ../rules/sample

test "each wire leaves its seller's card and ends on its buyer's, and no label covers anything" {
  work = sample.library(2027).works[each(0, 1)]
  drawn = wires(work.parties, work.contracts)
  var covered = work.parties.map(card_area)
  for wire in drawn {
    expect work.party(wire.contract.seller) is some(seller)
      and card_area(seller).has(wire.curve.from)
    expect work.party(wire.contract.buyer) is some(buyer) and card_area(buyer).has(wire.curve.to)
    expect covered.all(area => area.overlap(label_area(wire.label)) == 0.0)
    covered.push(label_area(wire.label))
  }

  expect Set.of(drawn.map(wire => spell(wire.curve.to))).size == drawn.size
}

test "two cards in one place still get a wire that can be drawn" {
  work = sample.library(2027).works[0]
  piled = work.parties.map(party => Party { ..party, x: 0, y: 0 })
  expect wires(piled, work.contracts).all(wire => not wire.curve.path().contains("NaN"))
}
