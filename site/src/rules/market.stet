// Lists what a party could still sell.
import ./block { Right }
import ./buy_back { is_unclear_for }
import ./chain { stopping_at }
import ./clearance { is_exclusive_against, may_run }
import ./contract { PartyId, Terms, to_sell, to_use }
import ./rights { Rights }
import ./survey { Survey }

// Any rival grant rules out an exclusive sale, but only one that counts as exclusive rules out an
// ordinary one.
pub spec fn is_for_sale(survey: Survey, seller: PartyId, right: Right, is_exclusive: Bool) -> Bool {
  survey.holds(seller, right, Terms { is_exclusive, can_pass_on: true })
    and every contract in survey.contracts {
      not ((is_exclusive or is_exclusive_against(survey, contract, seller, right))
        and survey.competes(contract, seller, right))
    }
}

pub fn for_sale(survey: Survey, seller: PartyId, among: Rights, is_exclusive: Bool) -> Rights {
  claim terminates
  claim never panics

  claim every right: Right {
    result.has(right) == (among.has(right) and is_for_sale(survey, seller, right, is_exclusive))
  }

  var open = among.shared_with(survey.held(seller, Terms { is_exclusive, can_pass_on: true }))
  for contract in survey.contracts {
    if is_exclusive {
      open = open.without(survey.competing(contract, seller))
    } else if contract.terms.is_exclusive {
      rival = survey.competing(contract, seller)
      allowed = clearance.not_exclusive_against(survey, contract, seller, rival)
      open = open.without(rival.without(allowed))
    }
  }

  open
}

// The harm to rule out: a party is told that it can sell a right that it may not even run.
pub proof fn what_is_for_sale_may_be_run(survey: Survey, seller: PartyId, is_exclusive: Bool) {
  claim every right: Right {
    if is_for_sale(survey, seller, right, is_exclusive) { may_run(survey, seller, right) }
  }

  chain.asking_less(
    survey.contracts,
    survey.owner,
    seller,
    Terms { is_exclusive, can_pass_on: true },
    to_use,
  )
  prove every right: Right {
    if is_unclear_for(survey, seller, right) {
      not is_for_sale(survey, seller, right, is_exclusive)
    }
  } by {
    buy_back.both_have_sold_an_exclusive(survey, seller, right)
  }

  prove every contract in survey.contracts {
    every right: Right {
      if survey.is_under(contract, seller, right, to_sell) {
        survey.is_under(contract, seller, right, to_use)
      }
    }
  }
}
