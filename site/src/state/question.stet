// The question of whether a party may run the work, and its answer.
import ../forms/scope_draft { ScopeDraft }
import ../rules/catalog { Axis }
import ../rules/clash { Clash }
import ../rules/clearance { Answer, Verdict }
import ../rules/contract { Contract, PartyId }
import ../rules/rights { Rights }
import ./focus
import ./library
import ./review

// Until the person changes the question, it's about today, in the party's own market.
var edited: ScopeDraft? = none

pub live draft: ScopeDraft = @edited else suggestion()

// The draft has no last day then either, but it mustn't be taken for a blank.
pub var is_last_mistyped = false

// Here a blank last day means the first day alone.
pub live asked: Rights? = if @is_last_mistyped {
  none
} else {
  ScopeDraft {
    ..@draft,
    last: if @draft.last is none { @draft.first } else { @draft.last },
  }.block().map(Rights.of)
}

pub live answer: Answer? =
  @asked.map(rights => clearance.ask(review.survey, focus.party.id, rights))

pub live suppliers: List<Contract> = if @asked is some(rights) {
  clearance.suppliers(review.survey, focus.party.id, rights)
} else {
  []
}

// The party's pairs of contracts whose order is unclear, each with its share of the answer.
pub live unclear_pairs: List<Clash> = if @answer is some(given) {
  review.clashes
    .filter(it => it.is_order_unclear() and [it.first.seller, it.first.buyer].has(focus.party.id))
    .map(it => Clash { ..it, rights: it.rights.shared_with(given.unclear) })
    .filter(it => not it.rights.is_empty())
} else {
  []
}

pub fn change(make_change: fn(edit ScopeDraft)) {
  var changed = copy @draft
  make_change(edit changed)
  @edited = changed
}

pub fn mark_last_day(is_mistyped: Bool) { @is_last_mistyped = is_mistyped }

// Each card shows its verdict on the question as it stands, so choosing one mustn't change that.
pub fn turn_to(party: PartyId) {
  @edited = @draft
  focus.show_party(party)
}

pub fn verdict_for(party: PartyId) -> Verdict? {
  clearance.ask(review.survey, party, try @asked).verdict(party)
}

fn suggestion() -> ScopeDraft {
  if library.work.contracts.first_where(it => it.buyer == focus.party.id) is some(contract) {
    return ScopeDraft { ..ScopeDraft.of(contract.scope), first: library.today, last: none }
  }

  ScopeDraft {
    territories: Axis.territory.known("GB"),
    languages: Axis.language.known("en"),
    formats: Axis.format.known("web"),
    first: library.today,
    last: none,
  }
}
