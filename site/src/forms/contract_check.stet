// Says what would be wrong if a contract were saved. It can be saved anyway, since it may well have
// been signed like that.
import ../parts/badges { TroubleIcon }
import ../parts/rights_list { RightsList }
import ../rules/clash
import ../rules/contract { Contract }
import ../rules/overreach
import ../rules/rights { Rights }
import ../rules/story { Story }
import ../rules/survey { Survey }
import ../rules/wording
import ../state/library
import ../state/review { Trouble }

pub view ContractCheck(contract: Contract) {
  live warnings = warnings_for(contract)

  if contract.ended is some(day) {
    <p class="alert">
      "Ended early. It grants nothing from {wording.day(day)} on, so only earlier days are checked."
    </p>
  }
  for i, (trouble, told, rights) in @warnings key i {
    <section class="finding" data-trouble={trouble}>
      <h3><TroubleIcon trouble={trouble}/>" {told.heading}"</h3>
      <p>{told.sentence}</p>
      <RightsList rights={rights}/>
    </section>
  }
  if @warnings.is_empty() {
    <p class="alert success">
      if contract.ended is none {
        "The seller can grant all of this, and it clashes with nothing."
      } else {
        "The seller can grant those days, and they clash with nothing."
      }
    </p>
  }
}

// These are the contract's own problems, and any that it would cause further down the chain.
fn warnings_for(contract: Contract) -> List<(Trouble, Story, Rights)> {
  var work = copy library.work
  work.put_contract(contract)
  survey = Survey(work.contracts, work.first_owner())
  clashes = clash.find(survey).filter(it => it.involves(contract) or not review.clashes.has(it))
  overreaches =
    overreach.find(survey).filter(it => it.contract == contract or not review.overreaches.has(it))
  clashes.map(it => (Trouble.clash, story.of_clash(work, survey, it), it.rights))
    + overreaches.map(it => (Trouble.overreach, story.of_overreach(work, it), it.rights))
}
