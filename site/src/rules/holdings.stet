// Sorts what a party holds by how freely it can use it.
import ./block { Right }
import ./catalog { everything }
import ./chain
import ./clearance { has_signed_away, is_disputed, is_shut_out, may_run }
import ./contract { PartyId, to_sell, to_use, to_use_alone }
import ./market { is_for_sale }
import ./rights { Rights }
import ./survey { Survey }

// A right is `granted_back` if the party sold it exclusively, and the buyer let it go on using it.
// One that's `order_unclear` is in dispute too, though no exclusive shuts the party out.
pub table Standing | label: Str {
  exclusive        | "Exclusive"
  shared           | "Non-exclusive"
  granted_back     | "Granted back"
  disputed         | "Disputed"
  order_unclear    | "Disputed, order unclear"
  signed_away      | "Signed away"
}

// A party `can_pass_on` a right just if it's listed among what that party has left to sell.
pub data Holding { standing: Standing, can_pass_on: Bool = false, rights: Rights }

// It's none if the right doesn't reach the party.
pub spec fn standing_of(survey: Survey, party: PartyId, right: Right) -> Standing? {
  if not survey.holds(party, right, to_use) { return none }
  if has_signed_away(survey, party, right) { return :signed_away }
  if is_disputed(survey, party, right) {
    return if is_shut_out(survey, party, right) { :disputed } else { :order_unclear }
  }

  if has_sold_exclusively(survey, party, right) { return :granted_back }
  if survey.holds(party, right, to_use_alone) { :exclusive } else { :shared }
}

pub spec fn has_sold_exclusively(survey: Survey, seller: PartyId, right: Right) -> Bool {
  any contract in survey.contracts {
    contract.seller == seller and contract.terms.is_exclusive and survey.delivers(contract, right)
  }
}

pub spec fn Holding.is_exact(self, survey: Survey, party: PartyId) -> Bool {
  every right: Right {
    @rights.has(right)
      == (standing_of(survey, party, right) == @standing
        and is_for_sale(survey, party, right, false) == @can_pass_on)
  }
}

pub fn of(survey: Survey, party: PartyId) -> List<Holding> {
  claim terminates
  claim never panics

  // Each right that reaches the party is in just one holding, which has its standing.
  claim every holding in result {
    holding.is_exact(survey, party) and not holding.rights.is_empty()
  }

  claim result.all_distinct(holding => (holding.standing, holding.can_pass_on))
  claim every right: Right {
    if survey.holds(party, right, to_use) {
      any holding in result { holding.rights.has(right) }
    }
  }

  // A right is listed as the party's to use just if May it run? would say yes.
  claim every holding in result {
    every right: Right {
      if holding.rights.has(right) {
        may_run(survey, party, right) == (holding.standing is :exclusive | :shared | :granted_back)
      }
    }
  }

  // A holding never overstates what reaches the party, or on what terms.
  claim every holding in result {
    every right: Right {
      if holding.rights.has(right) {
        survey.holds(party, right, to_use)
          and (holding.standing is not :exclusive or survey.holds(party, right, to_use_alone))
          and (not holding.can_pass_on or survey.holds(party, right, to_sell))
      }
    }
  }

  proof chain.only_real_rights_reach(survey.contracts, survey.owner, party, to_use)
  proof market.what_is_for_sale_may_be_run(survey, party, false)
  answer = clearance.ask(survey, party, Rights.of(everything))
  alone = survey.held(party, to_use_alone)
  sellable = market.for_sale(survey, party, answer.clear, false)
  sold = sold_exclusively(survey, party)
  kept = answer.clear.without(sold)
  (exclusive, shared) = (kept.shared_with(alone), kept.without(alone))
  only_unclear = answer.only_unclear()
  blocked = survey.held(party, to_use).without(answer.clear).without(only_unclear)
  signed_away = blocked.shared_with(answer.signed_away_by(party))

  // Without this step, the proof needs the longer search.
  prove every right: Right {
    only_unclear.has(right) == (standing_of(survey, party, right) == Standing.order_unclear)
      and signed_away.has(right) == (standing_of(survey, party, right) == Standing.signed_away)
      and blocked.has(right)
        == (standing_of(survey, party, right) is some(:disputed | :signed_away))
  }

  [
    Holding { standing: :exclusive, can_pass_on: true, rights: exclusive.shared_with(sellable) },
    Holding { standing: :exclusive, rights: exclusive.without(sellable) },
    Holding { standing: :shared, can_pass_on: true, rights: shared.shared_with(sellable) },
    Holding { standing: :shared, rights: shared.without(sellable) },
    Holding { standing: :granted_back, rights: answer.clear.shared_with(sold) },
    Holding { standing: :disputed, rights: blocked.without(signed_away) },
    Holding { standing: :order_unclear, rights: only_unclear },
    Holding { standing: :signed_away, rights: signed_away },
  ].filter(holding => not holding.rights.is_empty())
}

fn sold_exclusively(survey: Survey, seller: PartyId) -> Rights {
  claim every right: Right {
    result.has(right) == has_sold_exclusively(survey, seller, right)
  }

  var sold = Rights.empty()
  for contract in survey.contracts {
    if contract.seller == seller and contract.terms.is_exclusive {
      sold = sold.union(survey.delivered(contract))
    }
  }

  sold
}
