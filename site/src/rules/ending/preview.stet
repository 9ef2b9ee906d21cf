// Works out who would lose what if a contract were ended early.
import time { DayNumber }
import ../block { Block, Right }
import ../catalog { everything }
import ../chain
import ../clearance { is_relied_on, may_run }
import ../contract { Contract, PartyId, Terms, to_sell, to_sell_exclusively, to_use, to_use_alone }
import ../element_survey { ElementSurvey }
import ../findings { Findings, Shares }
import ../joint
import ../market { is_for_sale }
import ../rights { Rights }
import ../survey { Survey }
import ../work { Party, Work }

// Each label follows a party's name.
pub table Change       | label: Str {
  loses                | "loses"
  is_shut_out          | "is shut out of these by an exclusive"
  loses_exclusivity    | "keeps these, but no longer exclusively"
  loses_passing_on     | "keeps these, but may no longer pass them on"
  loses_exclusive_sale | "keeps these, but may no longer pass them on exclusively"
  keeps                | "keeps these by another route"
}

pub data Effect { change: Change, rights: Rights }

// `whole_piece` is what the party can no longer run with every element.
pub data Affected { party: Party, effects: List<(Change, Shares)>, whole_piece: Rights }

// Each party that's affected if the contract is ended from `day`. `before` has the work's surveys.
pub fn of(
  work: Work,
  before: [ElementSurvey],
  contract: Contract,
  day: DayNumber,
) -> List<Affected> {
  var ended = copy work
  ended.end_contract(contract.number, day)
  after = element_survey.of_each(ended.elements, ended.contracts)
  work.parties
    .map(party => Affected {
      party,
      effects: effects_by_element(before, after, contract, day, party.id),
      whole_piece: if work.has_several_elements() {
        joint.lost(before, after, party.id)
      } else {
        Rights.empty()
      },
    })
    .filter(it => not it.effects.is_empty() or not it.whole_piece.is_empty())
}

fn effects_by_element(
  before: [ElementSurvey],
  after: [ElementSurvey],
  contract: Contract,
  day: DayNumber,
  party: PartyId,
) -> List<(Change, Shares)> {
  var found = Findings<Change>()
  for at, one in before {
    if not contract.covers(one.element.id) { continue }
    for effect in effects(one.survey, after[at].survey, contract, day, party) {
      found.add(effect.change, one.element, effect.rights)
    }
  }

  found.list().sorted_by(it => Int(it.0))
}

pub spec fn is_lost(
  before: Survey,
  after: Survey,
  party: PartyId,
  right: Right,
  needs: Terms,
) -> Bool {
  before.holds(party, right, needs) and not after.holds(party, right, needs)
}

pub fn lost(before: Survey, after: Survey, party: PartyId, needs: Terms) -> Rights {
  claim every right: Right {
    result.has(right) == is_lost(before, after, party, right, needs)
  }

  before.held(party, needs).without(after.held(party, needs))
}

// The party has lost its leave to sell the right, or has it only by a route that would clash.
pub spec fn is_off_the_market(
  before: Survey,
  after: Survey,
  party: PartyId,
  right: Right,
  is_exclusive: Bool,
) -> Bool {
  is_lost(before, after, party, right, Terms { is_exclusive, can_pass_on: true })
    or (is_for_sale(before, party, right, is_exclusive)
      and not is_for_sale(after, party, right, is_exclusive))
}

pub spec fn undergoes(
  before: Survey,
  after: Survey,
  party: PartyId,
  change: Change,
  right: Right,
) -> Bool {
  is_shut_out = may_run(before, party, right) and not may_run(after, party, right)
  not_alone = is_lost(before, after, party, right, to_use_alone)
  not_sellable = is_off_the_market(before, after, party, right, false)
  not_sellable_alone = is_off_the_market(before, after, party, right, true)
  if not after.holds(party, right, to_use) {
    return change is :loses and before.holds(party, right, to_use)
  }

  if is_shut_out { return change is :is_shut_out }
  match change {
    :loses | :is_shut_out => false
    :loses_exclusivity => not_alone
    :loses_passing_on => not_sellable
    :loses_exclusive_sale => not_sellable_alone and not not_alone and not not_sellable
    :keeps => not (not_alone or not_sellable or not_sellable_alone)
  }
}

// A right that's unharmed is only worth showing if the contract was going to bring it.
pub spec fn is_shown(
  before: Survey,
  after: Survey,
  contract: Contract,
  day: DayNumber,
  party: PartyId,
  change: Change,
  right: Right,
) -> Bool {
  undergoes(before, after, party, change, right)
    and (change is not :keeps
      or (right.day >= day and is_relied_on(before, contract, party, right)))
}

// What ending `contract` on `day` does to one party. `after` is the survey once it has ended.
pub fn effects(
  before: Survey,
  after: Survey,
  contract: Contract,
  day: DayNumber,
  party: PartyId,
) -> List<Effect> {
  claim terminates
  claim never panics

  // Each effect names exactly its rights, and none is missed.
  claim every effect in result {
    not effect.rights.is_empty() and every right: Right {
      effect.rights.has(right)
        == is_shown(before, after, contract, day, party, effect.change, right)
    }
  }

  claim every change: Change {
    every right: Right {
      if is_shown(before, after, contract, day, party, change, right) {
        any effect in result { effect.change == change }
      }
    }
  }

  claim result.all_distinct(effect => effect.change)

  // The harm to rule out: a party can no longer run the work, and the preview doesn't say so.
  claim every right: Right {
    if may_run(before, party, right) and not may_run(after, party, right) {
      any effect in result {
        effect.change is :loses | :is_shut_out and effect.rights.has(right)
      }
    }
  }

  // And another: a right goes from what the party has left to sell, with no warning.
  claim every right: Right {
    every is_exclusive: Bool {
      if is_for_sale(before, party, right, is_exclusive)
          and not is_for_sale(after, party, right, is_exclusive) {
        any effect in result { effect.change is not :keeps and effect.rights.has(right) }
      }
    }
  }

  proof chain.only_real_rights_reach(after.contracts, after.owner, party, to_use)
  proof market.what_is_for_sale_may_be_run(before, party, false)
  proof market.what_is_for_sale_may_be_run(before, party, true)
  shut_out = newly_shut_out(before, after, party)
  kept = after.held(party, to_use).without(shut_out)
  not_alone = lost(before, after, party, to_use_alone).shared_with(kept)
  not_sellable = off_the_market(before, after, party, kept, false)
  on_same_terms = kept.without(not_alone).without(not_sellable)
  not_sellable_alone = off_the_market(before, after, party, on_same_terms, true)
  relied_on =
    clearance.relied_on(before, contract, party, Rights.of(Block { ..everything, first: day }))
  [
    Effect { change: :loses, rights: lost(before, after, party, to_use) },
    Effect { change: :is_shut_out, rights: shut_out },
    Effect { change: :loses_exclusivity, rights: not_alone },
    Effect { change: :loses_passing_on, rights: not_sellable },
    Effect { change: :loses_exclusive_sale, rights: not_sellable_alone },
    Effect {
      change: :keeps,
      rights: relied_on.shared_with(on_same_terms).without(not_sellable_alone),
    },
  ].filter(effect => not effect.rights.is_empty())
}

// The harm to rule out: a party is told that it keeps a right, and is worse off for it in some way.
pub proof fn what_is_kept_is_unharmed(
  before: Survey,
  after: Survey,
  party: PartyId,
  right: Right,
  needs: Terms,
) {
  require undergoes(before, after, party, :keeps, right)
  claim after.holds(party, right, to_use)
  claim if before.holds(party, right, needs) { after.holds(party, right, needs) }
  claim if may_run(before, party, right) { may_run(after, party, right) }
  claim every is_exclusive: Bool {
    if is_for_sale(before, party, right, is_exclusive) {
      is_for_sale(after, party, right, is_exclusive)
    }
  }

  claim every change: Change {
    undergoes(before, after, party, change, right) == (change is :keeps)
  }

  prove needs == to_use or needs == to_use_alone or needs == to_sell or needs == to_sell_exclusively
}

fn off_the_market(
  before: Survey,
  after: Survey,
  party: PartyId,
  among: Rights,
  is_exclusive: Bool,
) -> Rights {
  claim every right: Right {
    result.has(right)
      == (among.has(right) and is_off_the_market(before, after, party, right, is_exclusive))
  }

  was_open = market.for_sale(before, party, among, is_exclusive)
  closed = was_open.without(market.for_sale(after, party, was_open, is_exclusive))
  lost(before, after, party, Terms { is_exclusive, can_pass_on: true })
    .shared_with(among)
    .union(closed)
}

// These still reach the party, as an owner's always do, but it may no longer run them.
fn newly_shut_out(before: Survey, after: Survey, party: PartyId) -> Rights {
  claim every right: Right {
    result.has(right)
      == (after.holds(party, right, to_use)
        and may_run(before, party, right)
        and not may_run(after, party, right))
  }

  held = after.held(party, to_use)
  blocked = held.without(clearance.ask(after, party, held).clear)
  clearance.ask(before, party, blocked).clear
}
