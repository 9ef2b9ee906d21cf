// A contract, and what it promises on paper. Whether the seller can keep that promise is a question
// for chain.stet.
import time { DayNumber }
import ./block { Block, Right }
import ./rights { Rights }

part contract_format

pub type PartyId = Int
pub type ElementId = Int

// This also says what's asked of a holding: that it be exclusive, or free to pass on, or both.
pub data Terms { is_exclusive: Bool = false, can_pass_on: Bool = false }

pub const to_use = Terms {}
pub const to_use_alone = Terms { is_exclusive: true }
pub const to_sell = Terms { can_pass_on: true }
pub const to_sell_exclusively = Terms { is_exclusive: true, can_pass_on: true }

// A contract that was `ended` early grants nothing on that day or after it. `replaced` has the
// endings that it had before that one, oldest first.
pub data Contract {
  key number: Int,
  seller: PartyId,
  buyer: PartyId,
  elements: List<ElementId>,
  scope: Block,
  terms: Terms,
  ended: DayNumber? = none,
  replaced: List<DayNumber> = [],
}
  where seller != buyer and (ended is not none or replaced.is_empty()),
    "has to be between two different parties, and have an ending if it has replaced one"

pub fn Terms.meet(self, needs: Terms) -> Bool {
  (@is_exclusive or not needs.is_exclusive) and (@can_pass_on or not needs.can_pass_on)
}

// What a seller needs, to grant rights on these terms.
pub fn Terms.for_seller(self) -> Terms { Terms { ..self, can_pass_on: true } }

pub fn Contract.is_between(self, one: PartyId, other: PartyId) -> Bool {
  (@seller, @buyer) == (one, other) or (@seller, @buyer) == (other, one)
}

pub fn Contract.covers(self, element: ElementId) -> Bool { @elements.has(element) }

pub fn Contract.is_only_for(self, element: ElementId) -> Bool { @elements.all(it => it == element) }

pub fn Contract.also_for(self, element: ElementId) -> Contract {
  Contract { ..self, elements: @elements + [element] }
}

pub fn Contract.not_for(self, element: ElementId) -> Contract {
  Contract { ..self, elements: @elements.filter(it => it != element) }
}

// Oldest first.
pub fn Contract.endings(self) -> List<DayNumber> {
  if @ended is some(day) { @replaced + [day] } else { [] }
}

// Ending it again never brings anything back. It's a new ending even so, for Reinstate to take
// back.
pub fn Contract.ended_from(self, day: DayNumber) -> Contract {
  Contract { ..self, ended: min(@ended else day, day), replaced: @endings() }
}

// Takes back just the newest ending.
pub fn Contract.reinstated(self) -> Contract {
  var replaced = copy @replaced
  ended = replaced.pop()
  Contract { ..self, ended, replaced }
}

pub fn Contract.promises(self, right: Right) -> Bool {
  @scope.has(right) and not (@ended is some(day) and right.day >= day)
}

pub fn Contract.promised(self) -> Rights {
  claim every right: Right { result.has(right) == @promises(right) }

  last = if @ended is some(day) { min(@scope.last, day - 1) } else { @scope.last }
  block = Block.of(@scope.territories, @scope.languages, @scope.formats, @scope.first, last)
  Rights.of(block else return Rights.empty())
}

pub fn has_distinct_numbers(contracts: [Contract]) -> Bool {
  every later, contract in contracts {
    every earlier in 0..later { contracts[earlier].number != contract.number }
  }
}
