// The contracts that the diagram picks out, for an element or for what the inspector shows.
import ../rules/catalog { everything }
import ../rules/clearance
import ../rules/contract { Contract, ElementId }
import ../rules/rights { Rights }
import ../rules/survey { Survey }
import ./focus
import ./library
import ./question
import ./review

// The element whose contracts the person has asked to see.
pub var element: ElementId? = none

// It's none when the whole diagram is lit.
live lit: List<Int>? = match focus.panel {
  _ if not focus.pointed_at.is_empty() => focus.pointed_at
  _ if @element is some(id) => numbers(library.work.contracts.filter(it => it.covers(id)))
  _ if focus.contract is not none => none
  :problems => none
  :holdings => numbers(review.by_element.flat_map(it => behind_holdings(it.survey)))
  :question => question.answer.map(
    answer => numbers(
      question.suppliers.map(it => it.0)
        + answer.by_element.flat_map(it => it.1.obstacles).map(it => it.contract)
        + question.unclear_pairs.flat_map(((pair, _)) => [pair.0, pair.1])
    )
  )
}

task light_every_element {
  restart on library.element_ids

  @element = none
}

pub fn highlight(chosen: ElementId?) { @element = chosen }

pub fn is_dim(contract: Contract) -> Bool {
  @lit is some(chosen) and not chosen.has(contract.number)
}

// All of an element's contracts concern its owner.
fn behind_holdings(survey: Survey) -> List<Contract> {
  if focus.party.id == survey.owner { return survey.contracts }
  clearance.suppliers(survey, focus.party.id, Rights.of(everything))
}

fn numbers(contracts: [Contract]) -> List<Int> { contracts.map(contract => contract.number) }
