// What the rules make of the open work.
import ../rules/clash
import ../rules/contract { Contract }
import ../rules/overreach
import ../rules/rights { Rights }
import ../rules/survey { Survey }
import ./library

// The worst that's wrong with a contract.
pub type Trouble = clash | overreach

// These two keep a change of layout from working everything out again.
live contracts = library.work.contracts
live owner = library.work.first_owner()

pub live survey = Survey(@contracts, @owner)
pub live clashes = clash.find(@survey).sorted_by(it => not it.is_by_one_seller())
pub live overreaches = overreach.find(@survey)

pub fn trouble_with(contract: Contract) -> Trouble? {
  if @clashes.any(it => it.involves(contract)) { return :clash }
  if @overreaches.any(it => it.contract == contract) { return :overreach }
  none
}

// The rights of a contract that are in trouble. Clashes come last, so that they're drawn on top.
pub fn marks_on(contract: Contract) -> List<(Trouble, Rights)> {
  @overreaches.filter(it => it.contract == contract).map(it => (Trouble.overreach, it.rights))
    + @clashes.filter(it => it.involves(contract)).map(it => (Trouble.clash, it.rights))
}
