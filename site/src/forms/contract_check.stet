// Says what would be wrong if a contract were saved. It can be saved anyway, since it may well have
// been signed like that.
import ../parts/badges { TroubleIcon }
import ../parts/rights_list { SharesList }
import ../rules/contract { Contract }
import ../rules/element_survey
import ../rules/findings { Shares }
import ../rules/problems { Kind }
import ../rules/story
import ../rules/wording
import ../state/library
import ../state/review

pub view ContractCheck(contract: Contract) {
  live warnings = warnings_for(contract)

  if contract.ended is some(day) {
    <p class="alert">
      "Ended early. It grants nothing from {wording.day(day)} on, so only earlier days are checked."
    </p>
  }
  for i, (kind, sentence, shares) in @warnings key i {
    <section class="finding" data-trouble={kind.trouble}>
      <h3><TroubleIcon trouble={kind.trouble}/>" {kind.heading}"</h3>
      <p>{sentence}</p>
      <SharesList shares={shares}/>
    </section>
  }
  if @warnings.is_empty() {
    <p class="alert success">
      if contract.ended is none {
        "The seller can grant all of this, and it clashes with nothing."
      } else {
        "The seller can grant those days, and they clash with nothing."
      }
    </p>
  }
}

// These are the contract's own problems, and any that it would cause further down the chain.
fn warnings_for(contract: Contract) -> List<(Kind, Text, Shares)> {
  var work = copy library.work
  work.put_contract(contract)
  by_element = element_survey.of_each(work.elements, work.contracts)
  due = problems.due_to(contract, review.found, problems.find(by_element))
  problems.in_order(due, work.contracts, :check)
    .map(it => (it.fault.kind(), story.of(work, by_element, it), it.shares))
}
