// Answers whether a party may run several elements together.
import ./block { Right }
import ./catalog { everything }
import ./chain
import ./clearance { Answer, Verdict, has_signed_away, may_run, verdict_on }
import ./contract { PartyId, to_use }
import ./element { Element }
import ./rights { Rights }
import ./surveys { ElementSurvey }

// The reasons are in `by_element`. `alone` has the elements that would get a yes by themselves.
pub data JointAnswer {
  by_element: List<(Element, Answer)>,
  clear: Rights,
  verdict: Verdict,
  alone: List<Element>,
}

pub spec fn may_run_all(chosen: [ElementSurvey], party: PartyId, right: Right) -> Bool {
  every one in chosen { may_run(one.survey, party, right) }
}

pub spec fn joint_verdict_on(chosen: [ElementSurvey], party: PartyId, asked: Rights) -> Verdict {
  if every right: Right { not asked.has(right) or may_run_all(chosen, party, right) } {
    return :yes
  }

  if any right: Right { asked.has(right) and may_run_all(chosen, party, right) } { return :in_part }
  keeps_it_all = every one in chosen {
    every right: Right {
      if asked.has(right) {
        one.survey.holds(party, right, to_use) and not has_signed_away(one.survey, party, right)
      }
    }
  }

  if keeps_it_all { :disputed } else { :no }
}

pub fn ask(chosen: [ElementSurvey], party: PartyId, asked: Rights) -> JointAnswer {
  require not chosen.is_empty()
  claim terminates
  claim never panics

  claim every right: Right {
    result.clear.has(right) == (asked.has(right) and may_run_all(chosen, party, right))
  }

  claim result.verdict == joint_verdict_on(chosen, party, asked)
  claim result.by_element == chosen.map(it => (it.element, clearance.ask(it.survey, party, asked)))
  claim every element: Element {
    result.alone.has(element) == any one in chosen {
      one.element == element and verdict_on(one.survey, party, asked) is :yes
    }
  }

  // One element gets the answer that it always did.
  claim if chosen.size == 1 { result.verdict == verdict_on(chosen[0].survey, party, asked) }

  // The harm to rule out: a party is told yes, or told yes in part, on the strength of one element.
  claim every one in chosen {
    alone = verdict_on(one.survey, party, asked)
    (result.verdict is not :yes or alone is :yes)
      and (result.verdict is not :in_part or alone is :yes | :in_part)
  }

  by_element = chosen.map(it => (it.element, clearance.ask(it.survey, party, asked)))
  answers = by_element.map(it => it.1)
  clear = rights.shared_by(answers.map(it => it.clear))
  verdict: Verdict = if answers.all(it => it.verdict(party) is :yes) {
    :yes
  } else if not clear.is_empty() {
    :in_part
  } else if answers.all(it => it.not_held.is_empty() and it.signed_away_by(party).is_empty()) {
    :disputed
  } else {
    :no
  }

  alone = by_element.filter(it => it.1.verdict(party) is :yes).map(it => it.0)
  JointAnswer { by_element, clear, verdict, alone }
}

// Where and when the party could run every element before a change, and can't afterward.
pub fn lost(before: [ElementSurvey], after: [ElementSurvey], party: PartyId) -> Rights {
  require not before.is_empty() and not after.is_empty()
  claim terminates
  claim never panics

  claim every right: Right {
    result.has(right)
      == (may_run_all(before, party, right) and not may_run_all(after, party, right))
  }

  proof chain.only_real_rights_reach(
    before[0].survey.contracts,
    before[0].survey.owner,
    party,
    to_use,
  )
  could_run = ask(before, party, Rights.of(everything)).clear
  could_run.without(ask(after, party, could_run).clear)
}
