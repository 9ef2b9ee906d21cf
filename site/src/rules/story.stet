// Says what a problem is. Each sentence leads up to a list of the rights that it's about.
import ./clearance
import ./contract { Contract }
import ./element_survey { ElementSurvey }
import ./findings { Shares }
import ./overreach { Lack }
import ./problems { Kind, Problem }
import ./work { Work }

pub fn of(work: Work, surveys: [ElementSurvey], problem: Problem) -> Text {
  kind = problem.fault.kind()
  match problem.fault {
    :clash(first, _) if kind is :order_unclear => of_unclear_order(work, first)
    :clash(first, second) if is_the_exclusive(surveys, first, second, problem.shares) =>
      of_clash(work, kind, first, second)
    :clash(first, second) => of_clash(work, kind, second, first)
    :overreach(contract, lack) => of_overreach(work, contract, lack)
  }
}

fn is_the_exclusive(
  surveys: [ElementSurvey],
  sole: Contract,
  other: Contract,
  shares: Shares,
) -> Bool {
  surveys.all(it => {
    rights = shares.rights_for(it.element)
    clearance.not_exclusive_against(it.survey, sole, other.seller, rights).is_empty()
  })
}

// It's told from the side of a grant that counts as exclusive.
fn of_clash(work: Work, kind: Kind, sole: Contract, other: Contract) -> Text {
  promise = "{work.name_of(sole.seller)} promised these to {work.name_of(sole.buyer)} alone"
  buyer = work.name_of(other.buyer)
  if kind is :sold_twice {
    "{promise}, and also sold them to {buyer}:"
  } else {
    "{promise}, but {work.name_of(other.seller)} sold them to {buyer}:"
  }
}

fn of_unclear_order(work: Work, sale: Contract) -> Text {
  (seller, buyer) = (work.name_of(sale.seller), work.name_of(sale.buyer))
  facts = "{seller} granted these to {buyer} twice, and also bought them back exclusively."
  advice = "End whichever contracts were superseded, which may include the grant back:"
  "{facts} The page can't tell which came last. {advice}"
}

fn of_overreach(work: Work, contract: Contract, lack: Lack) -> Text {
  grant = "{work.name_of(contract.seller)} granted these to {work.name_of(contract.buyer)}"
  match lack {
    :never_acquired => "{grant}, but doesn't hold them:"
    :cannot_pass_on => "{grant}, but may only use them itself:"
    :not_exclusive => "{grant} exclusively, but has no exclusive to pass on:"
  }
}
