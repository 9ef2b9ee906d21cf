// A contract is saved with codes and dates, so that a file can be read by a person, and doesn't
// depend on the order of the catalog.
part of contract

import json { Json }
import time { Date }
import ./block { calendar_end }
import ./catalog { Axis }

// `elements` is left out of a work that was saved before there were any, and so is
// `replaced_endings` from before those were kept.
pub data SavedContract is Json {
  number: Int,
  seller: PartyId,
  buyer: PartyId,
  elements: List<ElementId> = [],
  territories: List<Text>,
  languages: List<Text>,
  formats: List<Text>,
  first_day: Date,
  last_day: Date?,
  is_exclusive: Bool,
  can_pass_on: Bool,
  ended_from: Date?,
  replaced_endings: List<Date> = [],
}

pub Contract is StandIn {
  rejection = "needs two different parties, known territories, languages and formats, and dates that are in order"

  fn stand_in(self) -> SavedContract {
    SavedContract {
      number: @number,
      seller: @seller,
      buyer: @buyer,
      elements: @elements,
      territories: Axis.territory.codes(@scope.territories),
      languages: Axis.language.codes(@scope.languages),
      formats: Axis.format.codes(@scope.formats),
      first_day: Date.from_day_number(@scope.first),
      last_day: if @scope.last == calendar_end { none } else { Date.from_day_number(@scope.last) },
      is_exclusive: @terms.is_exclusive,
      can_pass_on: @terms.can_pass_on,
      ended_from: @ended.map(day => Date.from_day_number(day)),
      replaced_endings: @replaced.map(day => Date.from_day_number(day)),
    }
  }

  fn from_stand_in(take saved: SavedContract) -> Contract? {
    if saved.seller == saved.buyer { return none }
    if saved.ended_from is none and not saved.replaced_endings.is_empty() { return none }
    Contract {
      number: saved.number,
      seller: saved.seller,
      buyer: saved.buyer,
      elements: saved.elements,
      scope: try Block.of(
        try Axis.territory.read(saved.territories),
        try Axis.language.read(saved.languages),
        try Axis.format.read(saved.formats),
        saved.first_day.day_number(),
        saved.last_day?.day_number() else calendar_end,
      ),
      terms: Terms { is_exclusive: saved.is_exclusive, can_pass_on: saved.can_pass_on },
      ended: saved.ended_from?.day_number(),
      replaced: saved.replaced_endings.map(date => date.day_number()),
    }
  }
}
