// What the map in Holdings says of a territory.
import time { DayNumber }
import ./block { Right, calendar_start }
import ./holdings { Holding, Standing }
import ./picks { Index }

pub type Mark = held(Standing) | no_longer_held | nothing_held

// A territory that has several standings takes the first of these.
const by_importance = [
  Standing.disputed,
  Standing.order_unclear,
  Standing.exclusive,
  Standing.shared,
  Standing.granted_back,
  Standing.signed_away,
]

// Some right in the territory has that standing, on `day` or later.
spec fn stands(held: [Holding], standing: Standing, territory: Index, day: DayNumber) -> Bool {
  any holding in held {
    holding.standing == standing and any right: Right {
      right.territory == territory and right.day >= day and holding.rights.has(right)
    }
  }
}

pub fn mark(held: [Holding], territory: Index, today: DayNumber) -> Mark {
  // It never shows a standing that the party has only on earlier days.
  claim if result is :held(standing) { stands(held, standing, territory, today) }

  // It shows one if there's any, and otherwise says whether there used to be.
  claim (result is :held(_)) == any standing: Standing { stands(held, standing, territory, today) }
  claim (result is :nothing_held)
    == every standing: Standing { not stands(held, standing, territory, calendar_start) }

  // A dispute is never hidden.
  claim if stands(held, :disputed, territory, today)
      or stands(held, :order_unclear, territory, today) {
    result is :held(:disputed | :order_unclear)
  }

  first = by_importance.first_where(
    standing => held.any(
      it => it.standing == standing and it.rights.has_any_from(today, only: territory)
    )
  )
  if first is some(standing) { return :held(standing) }
  was_held = held.any(it => it.rights.has_any_from(calendar_start, only: territory))
  if was_held { :no_longer_held } else { :nothing_held }
}
