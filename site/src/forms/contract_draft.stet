// A contract as it stands in its form.
import time { Date }
import ../rules/contract { Contract, PartyId, Terms }
import ../rules/picks { Picks }
import ../rules/work { Work, has_party }
import ./scope_draft { ScopeDraft }

// A new contract gets its number when it's saved.
pub data ContractDraft {
  number: Int? = none,
  seller: PartyId,
  buyer: PartyId? = none,
  scope: ScopeDraft,
  terms: Terms = Terms {},
}

pub fn ContractDraft.of(contract: Contract) -> ContractDraft {
  ContractDraft {
    number: contract.number,
    seller: contract.seller,
    buyer: contract.buyer,
    scope: ScopeDraft.of(contract.scope),
    terms: contract.terms,
  }
}

// It runs for a year from today, and grants nothing yet.
pub fn ContractDraft.blank(seller: PartyId, buyer: PartyId?, today: Date) -> ContractDraft {
  nothing = Picks.empty()
  last = today.plus_months(12)?.plus_days(-1)
  scope = ScopeDraft {
    territories: nothing,
    languages: nothing,
    formats: nothing,
    first: today,
    last,
  }

  ContractDraft { seller, buyer, scope }
}

// Editing a contract that has been ended doesn't reinstate it.
pub fn ContractDraft.contract(self, work: Work) -> Contract? {
  // There's a contract just if the form names two of the work's parties and some right.
  claim (result is not none)
    == (@buyer is some(buyer)
      and buyer != @seller
      and has_party(work.parties, @seller)
      and has_party(work.parties, buyer)
      and @scope.block() is not none)

  // It says what the form says.
  claim if result is some(made) {
    made.seller == @seller
      and made.buyer == @buyer
      and made.terms == @terms
      and made.scope == @scope.block()
  }

  // Saving a new contract never replaces an old one.
  claim if result is some(made) {
    if @number is some(number) {
      made.number == number
    } else {
      every other in work.contracts { other.number != made.number }
    }
  }

  claim if result is some(made) {
    every other in work.contracts { other.number != made.number or other.ended == made.ended }
  }

  if @party_advice(work) is not none { return none }
  number = @number else work.next_number()
  Contract {
    number,
    seller: @seller,
    buyer: try @buyer,
    elements: work.elements.map(it => it.id),
    scope: try @scope.block(),
    terms: @terms,
    ended: work.contract(number)?.ended,
  }
}

// The first thing to mend in a draft that makes no contract.
pub fn ContractDraft.advice(self, work: Work) -> Text {
  @party_advice(work) else @scope.gap().advice
}

fn ContractDraft.party_advice(self, work: Work) -> Text? {
  if work.party(@seller) is none { return "Choose a seller." }
  if not (@buyer is some(buyer) and work.party(buyer) is not none) { return "Choose a buyer." }
  if @buyer == @seller { return "The buyer has to be someone other than the seller." }
  none
}
