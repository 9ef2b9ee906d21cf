// The harms to rule out when the contracts that fall are ended with the chosen one.
import time { DayNumber }
import ./block { Right }
import ./contract { Contract, has_distinct_numbers }
import ./element { Element }
import ./same_answers { are_same_answers, are_twins, is_mirrored }
import ./survey { Survey }
import ./work { Work }

// This is what element_survey.of_each gives for the element.
pub spec fn is_survey_of(survey: Survey, element: Element, contracts: [Contract]) -> Bool {
  survey.owner == element.owner
    and survey.contracts == contracts.filter(it => it.covers(element.id))
}

// An answer changes for a day before the chosen one.
pub proof fn earlier_answers_stand(
  work: Work,
  number: Int,
  day: DayNumber,
  element: Element,
  before: Survey,
  after: Survey,
  right: Right,
) {
  require is_survey_of(before, element, work.contracts)
  require is_survey_of(after, element, work.ended_together(number, day))
  require right.day < day
  claim are_same_answers(before, after, right)

  ended = work.ended_together(number, day)
  mirrors(work.contracts, ended, element, before, after, right)
  mirrors(ended, work.contracts, element, after, before, right)
  same_answers.what_delivers_alike_answers_alike(before, after, right)
}

// The tick takes a right that had another route, or changes anything else that was previewed.
pub proof fn the_tick_changes_no_answer(
  work: Work,
  number: Int,
  day: DayNumber,
  element: Element,
  alone: Survey,
  together: Survey,
  right: Right,
) {
  require work.elements.has(element)
  require is_survey_of(alone, element, work.ended_alone(number, day))
  require is_survey_of(together, element, work.ended_together(number, day))
  claim are_same_answers(alone, together, right)

  (one_ended, all_ended) = (work.ended_alone(number, day), work.ended_together(number, day))
  mirrors(one_ended, all_ended, element, alone, together, right)
  mirrors(all_ended, one_ended, element, together, alone, right)
  same_answers.what_delivers_alike_answers_alike(alone, together, right)
}

proof fn mirrors(
  all_of_a: [Contract],
  all_of_b: [Contract],
  element: Element,
  a: Survey,
  b: Survey,
  right: Right,
) {
  require is_survey_of(a, element, all_of_a) and is_survey_of(b, element, all_of_b)
  require all_of_a.size == all_of_b.size and has_distinct_numbers(all_of_a)
  require every at, x in all_of_a {
    y = all_of_b[at]
    are_twins(x, y)
      and x.elements == y.elements
      and (not (x.covers(element.id) and a.delivers(x, right)) or y.promises(right))
  }

  claim has_distinct_numbers(a.contracts) and is_mirrored(a, a.contracts, b.contracts, right)
}
