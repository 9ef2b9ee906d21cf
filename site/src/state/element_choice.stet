// A choice among the open work's elements, as May it run? and Left to sell each have. It's every
// element until it's made, and again once one is added or removed, or another work is opened.
import ../rules/contract { ElementId }
import ../rules/element_survey { ElementSurvey }
import ./library
import ./review

pub type ElementChoice { ids: List<ElementId>, round: Int }

// A choice only counts in the round that it was made in.
var round = 0

task start_a_new_round {
  restart on library.element_ids

  @round += 1
}

pub fn of(ids: [ElementId]) -> ElementChoice { ElementChoice { ids, round: @round } }

pub fn surveys(choice: ElementChoice?) -> List<ElementSurvey> {
  if choice is some(made) and made.round == @round {
    review.surveys_of(made.ids)
  } else {
    review.by_element
  }
}
