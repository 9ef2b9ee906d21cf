// A work that's far larger and more tangled than a real one, with contracts drawn at random.
import json
import random { Rng }
import test_tabs { css }
import ./diagram/arrange
import ./kit/steps { open_with, tick }
import ./rules/block { Block }
import ./rules/catalog { Axis }
import ./rules/contract { Contract, Terms }
import ./rules/picks { Picks }
import ./rules/work { Library, Party, Work }

fn some_of(axis: Axis, edit rng: Rng) -> Picks {
  if rng.below(4) == 0 { return axis.whole() }
  var picks = if axis is :territory and rng.below(2) == 0 {
    axis.groups()[rng.below(8)].picks
  } else {
    Picks.empty()
  }

  for _ in 0..1 + rng.below(4) {
    picks = picks.union(Picks.only(rng.below(axis.entries().size)))
  }

  picks
}

fn tangled(party_count: Int, contract_count: Int, element_count: Int = 1) -> Text {
  var rng = random.new(7)
  var work =
    Work(1, "A tangle", :article, Party { id: 0, name: "Party 0", role: :creator, x: 0, y: 0 })
  for id in 1..party_count {
    work.put_party(Party { id, name: "Party {id}", role: :title, x: 0, y: 0 })
  }

  for at in 1..element_count { work.add_element("Element {at}", at, []) }
  for number in 1..=contract_count {
    buyer = 1 + number % (party_count - 1)
    first = 20_800 + rng.below(700)
    scope = Block {
      territories: some_of(:territory, edit rng),
      languages: some_of(:language, edit rng),
      formats: some_of(:format, edit rng),
      first,
      last: first + 200 + rng.below(1500),
    }

    elements =
      work.elements.map(it => it.id).filter(id => element_count == 1 or (number + id) % 4 > 0)
    terms = Terms { is_exclusive: rng.below(2) == 0, can_pass_on: rng.below(4) > 0 }
    work.put_contract(Contract {
      number,
      seller: rng.below(1 + buyer / 3),
      buyer,
      elements,
      scope,
      terms,
    })
  }

  for party in arrange.tidied(work) { work.put_party(party) }
  json.encode(Library { works: [work] })
}

test "a tangle of a hundred contracts can be opened and looked through" with test_tabs {
  set_time_limit(120s)
  tab = open_with(tangled(30, 100, element_count: each(1, 3)))
  expect tab.count(css(".label")) == 100
  tab.click("Holdings")
  tab.type("Party", "Party 0")
  expect tab.is_visible("Owned outright")
  tab.click("May it run?")
  expect tab.count(css(".flag[data-verdict]")) == 30
  tab.click("Left to sell")
  if tab.is_visible("Elements") {
    for name in ["Element 1", "Element 2"] { tick(tab, ".sheet", name) }
  }

  expect tab.count(css("tbody tr")) == 25
}

test "in a tangle of a hundred contracts, just those that are listed end with one" with test_tabs {
  set_time_limit(120s)
  tab = open_with(tangled(30, 100, element_count: 3))
  tab.press_in("Contract 29", "enter")
  tab.click("End early")
  tab.click("Also end the contracts that fall with it")
  listed = tab.texts(css(".falling li")).map(it => "{it.cut(' ').0}")
  tab.click("End {listed.size + 1} contracts")
  expect tab.texts(css(".label.ended .tag")).sorted() == (listed + ["#29"]).sorted()
}
