// The contracts that the diagram picks out, to go with what the inspector shows.
import ../rules/catalog { everything }
import ../rules/clearance
import ../rules/contract { Contract }
import ../rules/rights { Rights }
import ./focus
import ./question
import ./review

// It's none when the whole diagram is lit.
live lit: List<Int>? = match focus.panel {
  _ if not focus.pointed_at.is_empty() => focus.pointed_at
  _ if focus.contract is not none => none
  :problems => none
  :holdings if focus.party.id == review.survey.owner => none
  :holdings => numbers(clearance.suppliers(review.survey, focus.party.id, Rights.of(everything)))
  :question => question.answer.map(
    answer => numbers(
      question.suppliers
        + answer.obstacles.map(it => it.contract)
        + question.unclear_pairs.flat_map(it => [it.first, it.second])
    )
  )
}

pub fn is_dim(contract: Contract) -> Bool {
  @lit is some(chosen) and not chosen.has(contract.number)
}

fn numbers(contracts: [Contract]) -> List<Int> { contracts.map(contract => contract.number) }
