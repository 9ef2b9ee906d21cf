// Gives each of a work's elements a survey of its own, so every rule applies to it separately.
import ./contract { Contract }
import ./element { Element }
import ./survey { Survey }

pub data ElementSurvey { element: Element, survey: Survey }

pub fn of_each(elements: [Element], contracts: [Contract]) -> List<ElementSurvey> {
  claim terminates
  claim never panics

  // An element's survey has its owner and its contracts, and knows of no others.
  claim result.size == elements.size and every at, one in result {
    one.element == elements[at]
      and one.survey.owner == one.element.owner
      and one.survey.contracts == contracts.filter(it => it.covers(one.element.id))
  }

  elements.map(element => ElementSurvey {
    element,
    survey: Survey(contracts.filter(it => it.covers(element.id)), element.owner),
  })
}
