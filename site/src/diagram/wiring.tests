import ../rules/sample
import ../rules/small_world { Deal, contracts_of }
import ./geometry { card_area, label_area }

test "each wire leaves its seller's card and ends on its buyer's, and no label covers anything" {
  work = sample.library(2027).works[each(0, 1, 2)]
  drawn = wires(work.parties, work.contracts)
  var covered = work.parties.map(card_area)
  for wire in drawn {
    expect work.party(wire.contract.seller) is some(seller)
      and card_area(seller).has(wire.curve.from)
    expect work.party(wire.contract.buyer) is some(buyer) and card_area(buyer).has(wire.curve.to)
    expect covered.all(area => area.overlap(label_area(wire.label)) == 0.0)
    expect wire.leader is none
    covered.push(label_area(wire.label))
  }

  expect Set.of(drawn.map(wire => "{wire.curve.to.x} {wire.curve.to.y}")).size == drawn.size
}

test "two cards in one place still get a wire that can be drawn" {
  work = sample.library(2027).works[0]
  piled = work.parties.map(party => Party { ..party, x: 0, y: 0 })
  expect wires(piled, work.contracts).all(wire => not wire.curve.path().contains("NaN"))
}

test "contracts between two cards that are side by side hang clear of them and of each other" {
  work = sample.library(2027).works[1]
  pair = [Party { ..work.parties[0], x: 0, y: 0 }, Party { ..work.parties[1], x: 195, y: 0 }]
  labels = wires(pair, work.contracts[..2]).map(wire => label_area(wire.label))
  expect labels.all(label => label.top > card_area(pair[0]).bottom)
  expect labels[0].overlap(labels[1]) == 0.0
}

test "no label covers a card or another label, wherever the cards are" (
  places: [(u8, u8); 5],
  deals: List<Deal>,
) {
  parties = List.filled_by(5, id => {
    Party { id, name: "{id}", role: :title, x: Int(places[id].0) * 3, y: Int(places[id].1) * 3 }
  })

  var covered = parties.map(card_area)
  for wire in wires(parties, contracts_of(deals)) {
    expect covered.all(area => area.overlap(label_area(wire.label)) == 0.0)
    covered.push(label_area(wire.label))

    // It's on its wire, or else tied to it.
    on_wire = label_stops.map(share => wire.curve.at(share)) + [wire.curve.behind_arrow()]

    if wire.curve.shape is :through(own, _) and own == wire.label { continue }
    expect on_wire.any(dot => if wire.leader is some(start) {
      start == dot
    } else {
      label_area(wire.label).has(dot)
    })
  }
}
