// The question of whether a party may run the work, and its answer.
import ../forms/flaws
import ../forms/scope_draft { ScopeDraft }
import ../rules/catalog { Axis }
import ../rules/clearance { Verdict }
import ../rules/contract { Contract, ElementId, PartyId }
import ../rules/element { Element }
import ../rules/findings { Findings }
import ../rules/joint { JointAnswer }
import ../rules/rights { Rights }
import ./element_choice { ElementChoice }
import ./focus
import ./library
import ./review

// Until the person changes the question, it's about today, in the party's own market.
var edited: ScopeDraft? = none
var choice: ElementChoice? = none

// This is kept apart, since text that's typed and then cleared doesn't change the question.
var unpicked = Map<Axis, Text>()

pub live chosen = element_choice.surveys(@choice)
pub live draft: ScopeDraft = ScopeDraft { ..(@edited else suggestion()), unpicked: @unpicked }

// Here a blank last day means the first day alone.
pub live asked: Rights? = if @chosen.is_empty() {
  none
} else {
  ScopeDraft {
    ..@draft,
    last: if @draft.last is :blank { @draft.first } else { @draft.last },
  }.block().map(Rights.of)
}

// What to mend when nothing is asked. Whatever "On" has that isn't a date, the advice is to enter
// the day.
pub live advice: Text = {
  var found = @draft.flaws().map(it => if it is :mistyped_first_day { :no_first_day } else { it })
  if @chosen.is_empty() { found.push(:no_element) }
  flaws.advice(found)
}

pub live answer: JointAnswer? = @asked.map(rights => joint.ask(@chosen, focus.party.id, rights))

// Each contract that the rights come through, with the chosen elements that it brings.
pub live suppliers: List<(Contract, List<Element>)> = if @asked is some(rights) {
  routes = @chosen.map(it => (it.element, clearance.suppliers(it.survey, focus.party.id, rights)))
  library.work.contracts
    .map(contract => (contract, routes.filter(it => it.1.has(contract)).map(it => it.0)))
    .filter(it => not it.1.is_empty())
} else {
  []
}

// The party's pairs of contracts whose order is unclear, each with its share of the answer.
pub live unclear_pairs = {
  var pairs = Findings<(Contract, Contract)>()
  for problem in review.listed {
    if problem.fault.kind() is not :order_unclear { continue }
    :clash(first, second) = problem.fault else continue
    if not [first.seller, first.buyer].has(focus.party.id) { continue }
    for (element, given) in @answer?.by_element else [] {
      pairs.add(
        (first, second),
        element,
        problem.shares.rights_for(element).shared_with(given.unclear),
      )
    }
  }

  pairs.list()
}

pub fn change(make_change: fn(edit ScopeDraft)) {
  var changed = copy @draft
  make_change(edit changed)
  @edited = changed
}

pub fn note_unpicked(axis: Axis, text: Str) { @unpicked[axis] = text }

pub fn tick(ids: [ElementId]) { @choice = element_choice.of(ids) }

// Each card shows its verdict on the question as it stands, so choosing one mustn't change that.
pub fn turn_to(party: PartyId) {
  @edited = @draft
  focus.show_party(party)
}

pub fn verdict_for(party: PartyId) -> Verdict? { joint.ask(@chosen, party, try @asked).verdict }

fn suggestion() -> ScopeDraft {
  if library.work.contracts.first_where(it => it.buyer == focus.party.id) is some(contract) {
    return ScopeDraft { ..ScopeDraft.of(contract.scope), first: :date(library.today), last: :blank }
  }

  ScopeDraft {
    territories: Axis.territory.known("GB"),
    languages: Axis.language.known("en"),
    formats: Axis.format.known("web"),
    first: :date(library.today),
    last: :blank,
  }
}
