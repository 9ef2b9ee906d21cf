// Sorts what a party holds by how freely it can use it.
import ./catalog { everything }
import ./clearance
import ./contract { PartyId, to_sell, to_use, to_use_alone }
import ./rights { Rights }
import ./survey { Survey }

pub table Standing | label: Str {
  exclusive        | "Exclusive"
  shared           | "Non-exclusive"
  disputed         | "Disputed"
  signed_away      | "Signed away"
}

pub data Holding { standing: Standing, can_pass_on: Bool, rights: Rights }

// Each right that reaches the party is in just one holding. `can_pass_on` is false for those that
// it can't run, since they aren't its to sell again.
pub fn of(survey: Survey, party: PartyId) -> List<Holding> {
  answer = clearance.ask(survey, party, Rights.of(everything))
  (alone, sellable) = (survey.held(party, to_use_alone), survey.held(party, to_sell))
  (exclusive, shared) = (answer.clear.shared_with(alone), answer.clear.without(alone))
  blocked = survey.held(party, to_use).without(answer.clear)
  signed_away = blocked.shared_with(answer.signed_away_by(party))
  [
    Holding { standing: :exclusive, can_pass_on: true, rights: exclusive.shared_with(sellable) },
    Holding { standing: :exclusive, can_pass_on: false, rights: exclusive.without(sellable) },
    Holding { standing: :shared, can_pass_on: true, rights: shared.shared_with(sellable) },
    Holding { standing: :shared, can_pass_on: false, rights: shared.without(sellable) },
    Holding { standing: :disputed, can_pass_on: false, rights: blocked.without(signed_away) },
    Holding { standing: :signed_away, can_pass_on: false, rights: signed_away },
  ].filter(holding => not holding.rights.is_empty())
}
