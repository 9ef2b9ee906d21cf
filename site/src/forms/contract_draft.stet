// A contract as it stands in its form.
import time { Date }
import ../rules/contract { Contract, ElementId, PartyId, Terms }
import ../rules/element { Element }
import ../rules/picks { Picks }
import ../rules/work { Work, has_party }
import ./day_entry { DayEntry }
import ./flaws { Flaw }
import ./scope_draft { ScopeDraft }

// A new contract gets its number when it's saved. Until its `elements` are chosen, they follow its
// seller.
pub data ContractDraft {
  number: Int? = none,
  seller: PartyId,
  buyer: PartyId? = none,
  elements: List<ElementId>? = none,
  scope: ScopeDraft,
  terms: Terms = Terms {},
}

pub fn ContractDraft.of(contract: Contract) -> ContractDraft {
  ContractDraft {
    number: contract.number,
    seller: contract.seller,
    buyer: contract.buyer,
    elements: contract.elements,
    scope: ScopeDraft.of(contract.scope),
    terms: contract.terms,
  }
}

// It runs for a year from today, and grants nothing yet.
pub fn ContractDraft.blank(seller: PartyId, buyer: PartyId?, today: Date) -> ContractDraft {
  nothing = Picks.empty()
  last = today.plus_months(12)?.plus_days(-1)
  scope = ScopeDraft {
    territories: nothing,
    languages: nothing,
    formats: nothing,
    first: :date(today),
    last: DayEntry.of(last),
  }

  ContractDraft { seller, buyer, scope }
}

// Another tab may have removed one that was chosen.
pub fn ContractDraft.ticked(self, work: Work) -> List<ElementId> {
  claim every id: ElementId {
    result.has(id) == any element in work.elements {
      element.id == id
        and if @elements is some(chosen) {
          chosen.has(id)
        } else {
          owns_or_has_bought(work, @seller, element)
            or every other in work.elements { not owns_or_has_bought(work, @seller, other) }
        }
    }
  }

  all = work.elements.map(it => it.id)
  if @elements is some(chosen) { return all.filter(id => chosen.has(id)) }
  own = work.elements.filter(it => owns_or_has_bought(work, @seller, it))
  if own.is_empty() { all } else { own.map(it => it.id) }
}

// Editing a contract that has been ended doesn't reinstate it, or lose an ending that was replaced.
pub fn ContractDraft.contract(self, work: Work) -> Contract? {
  // There's a contract just if the form names two of the work's parties, an element and some right.
  claim (result is not none)
    == (@buyer is some(buyer)
      and buyer != @seller
      and has_party(work.parties, @seller)
      and has_party(work.parties, buyer)
      and not @ticked(work).is_empty()
      and @scope.block() is not none)

  // So a form that can't be saved always has a flaw to name.
  claim (result is none) == not @flaws(work).is_empty()

  // It says what the form says.
  claim if result is some(made) {
    made.seller == @seller
      and made.buyer == @buyer
      and made.elements == @ticked(work)
      and made.terms == @terms
      and made.scope == @scope.block()
  }

  // Saving a new contract never replaces an old one.
  claim if result is some(made) {
    if @number is some(number) {
      made.number == number
    } else {
      every other in work.contracts { other.number != made.number }
    }
  }

  claim if result is some(made) {
    every other in work.contracts {
      other.number != made.number or (other.ended == made.ended and other.replaced == made.replaced)
    }
  }

  if not @flaws(work).is_empty() { return none }
  number = @number else work.next_number()
  before = work.contract(number)
  Contract {
    number,
    seller: @seller,
    buyer: try @buyer,
    elements: @ticked(work),
    scope: try @scope.block(),
    terms: @terms,
    ended: before?.ended,
    replaced: before?.replaced else [],
  }
}

pub fn ContractDraft.flaws(self, work: Work) -> List<Flaw> {
  var found = @scope.flaws()
  if not has_party(work.parties, @seller) { found.push(:no_seller) }
  if not (@buyer is some(buyer) and has_party(work.parties, buyer)) { found.push(:no_buyer) }
  if @buyer == @seller { found.push(:buyer_is_seller) }
  if @ticked(work).is_empty() { found.push(:no_element) }
  found
}

fn owns_or_has_bought(work: Work, party: PartyId, element: Element) -> Bool {
  element.owner == party or work.contracts.any(it => it.buyer == party and it.covers(element.id))
}
