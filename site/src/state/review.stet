// What the rules make of the open work.
import ../rules/contract { Contract, ElementId }
import ../rules/element_survey { ElementSurvey }
import ../rules/problems { Problem, Trouble }
import ../rules/rights { Rights }
import ./library

// These two keep a change of layout from working everything out again.
live contracts = library.work.contracts
live elements = library.work.elements

pub live by_element: List<ElementSurvey> = element_survey.of_each(@elements, @contracts)
pub live found = problems.find(@by_element)
pub live listed: List<Problem> = problems.in_order(@found, @contracts, :panel)

pub fn surveys_of(ids: [ElementId]) -> List<ElementSurvey> {
  @by_element.filter(it => ids.has(it.element.id))
}

pub fn problems_of(contract: Contract) -> List<Problem> {
  @listed.filter(it => it.fault.involves(contract))
}

// The clashes are listed first.
pub fn trouble_with(contract: Contract) -> Trouble? {
  @listed.first_where(it => it.fault.involves(contract)).map(it => it.fault.kind().trouble)
}

// The rights that are in trouble. Clashes come last, so that they're drawn on top.
pub fn marks(shown: [Problem]) -> List<(Trouble, Rights)> {
  shown
    .flat_map(it => it.shares.all.map(share => (it.fault.kind().trouble, share.rights)))
    .sorted_by(it => it.0 is :clash)
}
