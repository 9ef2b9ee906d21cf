// Answers whether a party may run several elements together.
import ./block { Right }
import ./catalog { everything }
import ./chain
import ./clearance { Answer, Verdict, has_signed_away, may_run, verdict_on }
import ./contract { PartyId, to_use }
import ./element { Element }
import ./element_survey { ElementSurvey }
import ./rights { Rights }
import ./survey { Survey }

// The reasons are in `by_element`. `alone` has the elements that would get a yes by themselves.
pub data JointAnswer {
  by_element: List<(Element, Answer)>,
  clear: Rights,
  verdict: Verdict,
  alone: List<Element>,
}

pub spec fn may_run_all(chosen: [ElementSurvey], party: PartyId, right: Right) -> Bool {
  every one in chosen { may_run(one.survey, party, right) }
}

pub spec fn joint_verdict_on(chosen: [ElementSurvey], party: PartyId, asked: Rights) -> Verdict {
  if every right: Right { not asked.has(right) or may_run_all(chosen, party, right) } {
    return :yes
  }

  if any right: Right { asked.has(right) and may_run_all(chosen, party, right) } { return :in_part }
  if every one in chosen { keeps(one.survey, party, asked) } { :disputed } else { :no }
}

// The party holds everything asked, and has signed none of it away.
pub spec fn keeps(survey: Survey, party: PartyId, asked: Rights) -> Bool {
  every right: Right {
    if asked.has(right) {
      survey.holds(party, right, to_use) and not has_signed_away(survey, party, right)
    }
  }
}

pub fn ask(chosen: [ElementSurvey], party: PartyId, asked: Rights) -> JointAnswer {
  require not chosen.is_empty()
  claim terminates
  claim never panics

  claim every right: Right {
    result.clear.has(right) == (asked.has(right) and may_run_all(chosen, party, right))
  }

  claim result.verdict == joint_verdict_on(chosen, party, asked)
  claim result.by_element == chosen.map(it => (it.element, clearance.ask(it.survey, party, asked)))
  claim every element: Element {
    result.alone.has(element) == any one in chosen {
      one.element == element and verdict_on(one.survey, party, asked) is :yes
    }
  }

  // With one element chosen, the verdict is that element's own.
  claim if chosen.size == 1 { result.verdict == verdict_on(chosen[0].survey, party, asked) }

  // The harm to rule out: a party is told yes, or told yes in part, on the strength of one element.
  claim every one in chosen {
    alone = verdict_on(one.survey, party, asked)
    (result.verdict is not :yes or alone is :yes)
      and (result.verdict is not :in_part or alone is :yes | :in_part)
  }

  by_element = chosen.map(it => (it.element, clearance.ask(it.survey, party, asked)))
  clear = rights.shared_by(by_element.map(it => it.1.clear))
  var alone = List<Element>(), is_all_clear = true, keeps_it_all = true
  for at, (element, answer) in by_element {
    invariant is_all_clear
      == every one in chosen[..at] { verdict_on(one.survey, party, asked) is :yes }
    invariant keeps_it_all == every one in chosen[..at] { keeps(one.survey, party, asked) }

    if answer.verdict(party) is :yes { alone.push(element) } else { is_all_clear = false }
    if not answer.not_held.is_empty() or not answer.signed_away_by(party).is_empty() {
      keeps_it_all = false
    }
  }

  JointAnswer {
    by_element,
    clear,
    verdict: verdict_of(is_all_clear, not clear.is_empty(), keeps_it_all),
    alone,
  }
}

table verdict_of(is_all_clear: Bool, is_any_clear: Bool, keeps_it_all: Bool) -> Verdict {
  true  | _     | _     => :yes
  false | true  | _     => :in_part
  false | false | true  => :disputed
  false | false | false => :no
}

// Where and when the party could run every element before a change, and can't afterward.
pub fn lost(before: [ElementSurvey], after: [ElementSurvey], party: PartyId) -> Rights {
  require not before.is_empty() and not after.is_empty()
  claim terminates
  claim never panics

  claim every right: Right {
    result.has(right)
      == (may_run_all(before, party, right) and not may_run_all(after, party, right))
  }

  proof chain.only_real_rights_reach(
    before[0].survey.contracts,
    before[0].survey.owner,
    party,
    to_use,
  )
  could_run = ask(before, party, Rights.of(everything)).clear
  could_run.without(ask(after, party, could_run).clear)
}
