// Finds the contracts that promise more than their sellers can give.
import ./block { Right }
import ./chain
import ./contract { Contract, has_distinct_numbers, to_sell, to_sell_exclusively, to_use }
import ./rights { Rights }
import ./survey { Survey }

// What the seller was missing.
pub type Lack = never_acquired | cannot_pass_on | not_exclusive

pub data Overreach { contract: Contract, lack: Lack, rights: Rights }

pub spec fn overreaches(survey: Survey, contract: Contract, lack: Lack, right: Right) -> Bool {
  can_use = survey.holds(contract.seller, right, to_use)
  can_sell = survey.holds(contract.seller, right, to_sell)
  can_sell_exclusively = survey.holds(contract.seller, right, to_sell_exclusively)
  contract.promises(right) and match lack {
    :never_acquired => not can_use
    :cannot_pass_on => can_use and not can_sell
    :not_exclusive => contract.terms.is_exclusive and can_sell and not can_sell_exclusively
  }
}

pub fn find(survey: Survey) -> List<Overreach> {
  claim terminates
  claim never panics

  // Each one names exactly the rights that are missing.
  claim every found in result {
    survey.contracts.has(found.contract) and not found.rights.is_empty() and every right: Right {
      found.rights.has(right) == overreaches(survey, found.contract, found.lack, right)
    }
  }

  // None is missed.
  claim every contract in survey.contracts {
    every lack: Lack {
      every right: Right {
        if overreaches(survey, contract, lack, right) {
          any found in result { found.contract == contract and found.lack == lack }
        }
      }
    }
  }

  // None is listed twice.
  claim if has_distinct_numbers(survey.contracts) {
    result.all_distinct(found => (found.contract.number, found.lack))
  }

  var found = List<Overreach>()
  for at, contract in survey.contracts {
    invariant every earlier in found { survey.contracts[..at].has(earlier.contract) }

    for lack in Lack.all {
      rights = missing(survey, contract, lack)
      if not rights.is_empty() { found.push(Overreach { contract, lack, rights }) }
    }
  }

  found
}

// The harm to rule out: a buyer who's shown no overreach really has all that it was promised.
pub proof fn an_unmarked_contract_is_kept(survey: Survey, at: Int, right: Right) {
  require 0 <= at < survey.contracts.size

  spec contract = survey.contracts[at]

  require not overreaches(survey, contract, :never_acquired, right)
  require not overreaches(survey, contract, :cannot_pass_on, right)
  require not overreaches(survey, contract, :not_exclusive, right)

  claim if contract.promises(right) { survey.holds(contract.buyer, right, contract.terms) }

  chain.extends(survey.contracts, at, survey.owner, contract.terms)
}

fn missing(survey: Survey, contract: Contract, lack: Lack) -> Rights {
  claim every right: Right {
    result.has(right) == overreaches(survey, contract, lack, right)
  }

  (promised, seller) = (contract.promised(), contract.seller)
  match lack {
    :never_acquired => promised.without(survey.held(seller, to_use))
    :cannot_pass_on =>
      promised.shared_with(survey.held(seller, to_use)).without(survey.held(seller, to_sell))
    :not_exclusive if contract.terms.is_exclusive =>
      survey.delivered(contract).without(survey.held(seller, to_sell_exclusively))
    :not_exclusive => Rights.empty()
  }
}
