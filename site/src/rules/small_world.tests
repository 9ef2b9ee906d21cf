// A world with so few rights that a test can try every one, and generated blocks often overlap.
import ./block { Block, Right }
import ./contract { Contract, PartyId, Terms, to_sell, to_sell_exclusively, to_use, to_use_alone }
import ./picks { Picks }

// Which of the first two entries of a list are picked.
pub type Few = first | second | both
pub type SmallDay = Int where 0 <= it <= 4
pub data SmallBlock { territories: Few, languages: Few, formats: Few, days: (SmallDay, SmallDay) }

pub fn Few.picks(self) -> Picks {
  match self {
    :first => Picks.of([0])
    :second => Picks.of([1])
    :both => Picks.of([0, 1])
  }
}

pub fn SmallBlock.block(self) -> Block {
  Block {
    territories: @territories.picks(),
    languages: @languages.picks(),
    formats: @formats.picks(),
    first: min(@days.0, @days.1),
    last: max(@days.0, @days.1),
  }
}

// This includes the days on each side of those that a small block can have.
pub fn small_rights() -> List<Right> {
  var rights = List<Right>()
  for territory in 0..2 {
    for language in 0..2 {
      for format in 0..2 {
        for day in -1..=5 { rights.push(Right { territory, language, format, day }) }
      }
    }
  }

  rights
}

pub fn block_of(right: Right) -> Block {
  Block {
    territories: Picks.only(right.territory),
    languages: Picks.only(right.language),
    formats: Picks.only(right.format),
    first: right.day,
    last: right.day,
  }
}

// Party 0 is the owner. A deal's buyer is `step` places round a table of five from its seller.
pub type Seat = Int where 0 <= it <= 4
pub type Step = Int where 1 <= it <= 4
pub data Deal { seller: Seat, step: Step, scope: SmallBlock, terms: Terms, ended: SmallDay? }

pub fn contracts_of(deals: [Deal]) -> List<Contract> {
  var contracts = List<Contract>()
  for at, deal in deals[..min(deals.size, 10)] {
    contracts.push(Contract {
      number: at + 1,
      seller: deal.seller,
      buyer: (deal.seller + deal.step) % 5,
      elements: [1],
      scope: deal.scope.block(),
      terms: deal.terms,
      ended: deal.ended.map(day => day),
    })
  }

  contracts
}

// Random deals seldom meet on one right, so these are all for the same one, among four parties.
// They often go round in a circle, or grant it back.
pub type Corner = Int where 0 <= it <= 3
pub type Turn = Int where 1 <= it <= 3
pub data Link { seller: Corner, turn: Turn, terms: Terms }

pub const the_right = Right { territory: 0, language: 0, format: 0, day: 1 }

// Calls `check` with every work of up to three contracts for `the_right`. A work with the same
// contracts in another order is left out.
pub fn each_tiny_work(check: fn([Contract])) {
  var links = List<Link>()
  for seller in 0..4 {
    for turn in 1..4 {
      for terms in [to_use, to_use_alone, to_sell, to_sell_exclusively] {
        links.push(Link { seller, turn, terms })
      }
    }
  }

  check([])
  for i, first in links {
    check(knot_of([first]))
    for j, second in links[i..] {
      check(knot_of([first, second]))
      for third in links[i + j..] { check(knot_of([first, second, third])) }
    }
  }
}

pub fn knot_of(links: [Link]) -> List<Contract> {
  wired(links[..min(links.size, 8)].map(link => {
    (link.seller, (link.seller + link.turn) % 4, span(:first, 1, 1), link.terms)
  }))
}

// A plain model, which follows one right at a time backward from the party, and shares no code with
// the rules.
pub fn model_holds(
  contracts: [Contract],
  origin: PartyId,
  party: PartyId,
  right: Right,
  needs: Terms,
  visited: [PartyId] = [],
) -> Bool {
  if party == origin { return true }
  contracts.any(contract => {
    contract.buyer == party
      and not visited.has(contract.seller)
      and model_promises(contract, right)
      and (contract.terms.is_exclusive or not needs.is_exclusive)
      and (contract.terms.can_pass_on or not needs.can_pass_on)
      and model_holds(
        contracts,
        origin,
        contract.seller,
        right,
        Terms { ..needs, can_pass_on: true },
        visited: visited + [party],
      )
  })
}

pub fn model_promises(contract: Contract, right: Right) -> Bool {
  scope = contract.scope
  scope.territories.has(right.territory)
    and scope.languages.has(right.language)
    and scope.formats.has(right.format)
    and scope.first <= right.day <= scope.last
    and right.day < (contract.ended else 99)
}

// A block in the first language and format, for tests that are written by hand.
pub fn span(territories: Few, first: Int, last: Int) -> Block {
  one = Few.first.picks()
  Block { territories: territories.picks(), languages: one, formats: one, first, last }
}

// Numbers the contracts from 1.
pub fn wired(deals: [(PartyId, PartyId, Block, Terms)]) -> List<Contract> {
  var contracts = List<Contract>()
  for (seller, buyer, scope, terms) in deals {
    contracts.push(Contract {
      number: contracts.size + 1,
      seller,
      buyer,
      elements: [1],
      scope,
      terms,
    })
  }

  contracts
}
