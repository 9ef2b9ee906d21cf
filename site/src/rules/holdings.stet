// Sorts what a party holds by how freely it can use it.
import ./block { Right }
import ./catalog { everything }
import ./clearance
import ./contract { PartyId, to_sell, to_use, to_use_alone }
import ./rights { Rights }
import ./survey { Survey }

// A right is `granted_back` if the party sold it exclusively, and the buyer let it go on using it.
pub table Standing | label: Str {
  exclusive        | "Exclusive"
  shared           | "Non-exclusive"
  granted_back     | "Granted back"
  disputed         | "Disputed"
  signed_away      | "Signed away"
}

// Only a right that's `exclusive` or `shared` is the party's to pass on.
pub data Holding { standing: Standing, can_pass_on: Bool = false, rights: Rights }

// Each right that reaches the party is in just one holding.
pub fn of(survey: Survey, party: PartyId) -> List<Holding> {
  // A holding never overstates what reaches the party, or on what terms.
  claim every holding in result {
    every right: Right {
      if holding.rights.has(right) {
        survey.holds(party, right, to_use)
          and (holding.standing is not :exclusive or survey.holds(party, right, to_use_alone))
          and (not holding.can_pass_on or survey.holds(party, right, to_sell))
      }
    }
  }

  answer = clearance.ask(survey, party, Rights.of(everything))
  (alone, sellable) = (survey.held(party, to_use_alone), survey.held(party, to_sell))
  sold = sold_exclusively(survey, party)
  kept = answer.clear.without(sold)
  (exclusive, shared) = (kept.shared_with(alone), kept.without(alone))
  blocked = survey.held(party, to_use).without(answer.clear)
  signed_away = blocked.shared_with(answer.signed_away_by(party))
  [
    Holding { standing: :exclusive, can_pass_on: true, rights: exclusive.shared_with(sellable) },
    Holding { standing: :exclusive, rights: exclusive.without(sellable) },
    Holding { standing: :shared, can_pass_on: true, rights: shared.shared_with(sellable) },
    Holding { standing: :shared, rights: shared.without(sellable) },
    Holding { standing: :granted_back, rights: answer.clear.shared_with(sold) },
    Holding { standing: :disputed, rights: blocked.without(signed_away) },
    Holding { standing: :signed_away, rights: signed_away },
  ].filter(holding => not holding.rights.is_empty())
}

fn sold_exclusively(survey: Survey, seller: PartyId) -> Rights {
  var sold = Rights.empty()
  for contract in survey.contracts {
    if contract.seller == seller and contract.terms.is_exclusive {
      sold = sold.union(survey.delivered(contract))
    }
  }

  sold
}
