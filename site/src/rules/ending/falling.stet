// Finds the contracts that fall with one that's ended, and shows that ending them does no harm.
import time { DayNumber }
import ../block { Right }
import ../chain { Reach, reaches }
import ../contract { Contract, has_distinct_numbers, to_sell }
import ../element { Element }
import ../same_answers { are_same_answers, are_twins, is_mirrored }
import ../survey { Survey }
import ../work { Work, ended_alone, ended_together }

// Some right to the element gets to the contract's buyer on `day` or later.
pub spec fn delivers_element(
  element: Element,
  contracts: [Contract],
  contract: Contract,
  day: DayNumber,
) -> Bool {
  covering = contracts.filter(it => it.covers(element.id))
  contract.covers(element.id) and any right: Right {
    right.day >= day
      and contract.promises(right)
      and reaches(covering, element.owner, contract.seller, right, to_sell)
  }
}

pub spec fn delivers_from(
  elements: [Element],
  contracts: [Contract],
  contract: Contract,
  day: DayNumber,
) -> Bool {
  any element in elements { delivers_element(element, contracts, contract, day) }
}

pub spec fn falls(work: Work, contract: Contract, number: Int, day: DayNumber) -> Bool {
  contract.number != number
    and delivers_from(work.elements, work.contracts, contract, day)
    and not delivers_from(work.elements, ended_alone(work.contracts, number, day), contract, day)
}

// The contracts that fall if the one with this number is ended from `day`, in order of number.
pub fn find(work: Work, number: Int, day: DayNumber) -> List<Contract> {
  claim terminates
  claim never panics

  claim every contract: Contract {
    result.has(contract) == (work.contracts.has(contract) and falls(work, contract, number, day))
  }

  claim every at in 1..result.size { result[at - 1].number < result[at].number }

  var after = copy work
  after.end_contract(number, day)
  (before, left) = (still_delivering(work, day), still_delivering(after, day))
  fallen = work.contracts.filter(
    it => it.number != number and before.has(it.number) and not left.has(it.number)
  )
  prove fallen.all_distinct(it => it.number)
  fallen.sorted_by(it => it.number)
}

// The numbers of the contracts that deliver anything on `day` or later, for any of their elements.
fn still_delivering(work: Work, day: DayNumber) -> List<Int> {
  claim every contract in work.contracts {
    result.has(contract.number) == delivers_from(work.elements, work.contracts, contract, day)
  }

  var numbers = List<Int>()
  for element in work.elements { numbers.append(delivering(work, element, day)) }

  numbers
}

fn delivering(work: Work, element: Element, day: DayNumber) -> List<Int> {
  claim every contract in work.contracts {
    result.has(contract.number) == delivers_element(element, work.contracts, contract, day)
  }

  covering = work.contracts.filter(it => it.covers(element.id))
  sellable = Reach.from(covering, element.owner, to_sell)
  found = covering.filter(it => sellable.carried_by(it).has_any_from(day))
  prove every contract in work.contracts {
    found.has(contract) == delivers_element(element, work.contracts, contract, day)
  }

  found.map(it => it.number)
}

// This is what element_survey.of_each gives for the element.
pub spec fn is_survey_of(survey: Survey, element: Element, contracts: [Contract]) -> Bool {
  survey.owner == element.owner
    and survey.contracts == contracts.filter(it => it.covers(element.id))
}

// The harm to rule out: the tick changes an answer for a day before the chosen one.
pub proof fn earlier_answers_stand(
  work: Work,
  number: Int,
  day: DayNumber,
  element: Element,
  before: Survey,
  after: Survey,
  right: Right,
) {
  require is_survey_of(before, element, work.contracts)
  require is_survey_of(after, element, ended_together(work, number, day))
  require right.day < day
  claim are_same_answers(before, after, right)

  ended = ended_together(work, number, day)
  mirrors(work.contracts, ended, element, before, after, right)
  mirrors(ended, work.contracts, element, after, before, right)
  same_answers.what_delivers_alike_answers_alike(before, after, right)
}

// And another: it takes a right that had another route, or changes anything that was previewed.
pub proof fn the_tick_changes_no_answer(
  work: Work,
  number: Int,
  day: DayNumber,
  element: Element,
  alone: Survey,
  together: Survey,
  right: Right,
) {
  require work.elements.has(element)
  require is_survey_of(alone, element, ended_alone(work.contracts, number, day))
  require is_survey_of(together, element, ended_together(work, number, day))
  claim are_same_answers(alone, together, right)

  (one_ended, all_ended) =
    (ended_alone(work.contracts, number, day), ended_together(work, number, day))
  mirrors(one_ended, all_ended, element, alone, together, right)
  mirrors(all_ended, one_ended, element, together, alone, right)
  same_answers.what_delivers_alike_answers_alike(alone, together, right)
}

proof fn mirrors(
  all_of_a: [Contract],
  all_of_b: [Contract],
  element: Element,
  a: Survey,
  b: Survey,
  right: Right,
) {
  require is_survey_of(a, element, all_of_a) and is_survey_of(b, element, all_of_b)
  require all_of_a.size == all_of_b.size and has_distinct_numbers(all_of_a)
  require every at, x in all_of_a {
    y = all_of_b[at]
    are_twins(x, y)
      and x.elements == y.elements
      and (not (x.covers(element.id) and a.delivers(x, right)) or y.promises(right))
  }

  claim has_distinct_numbers(a.contracts) and is_mirrored(a, a.contracts, b.contracts, right)
}
