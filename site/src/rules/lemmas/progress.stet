// Why passing rights along comes to an end, even in a circle. There are only so many rights, and
// each round but the last gives some buyer one that it didn't have.
part of chain

import ../block { calendar_start, calendar_end }

spec fn all_rights() -> [Right] {
  opaque

  claim every right: Right { result.has(right) }

  rights_through(Right { territory: 63, language: 63, format: 63, day: calendar_end })
}

// Lists the rights from the very first to this one, in the order that an odometer would.
spec fn rights_through(last: Right) -> [Right] {
  opaque

  decreases rank(last)
  claim every right: Right {
    if rank(right) <= rank(last) { result.has(right) }
  }

  if last.day > calendar_start {
    return rights_through(Right { ..last, day: last.day - 1 }) + [last]
  }

  if last.format > 0 {
    return rights_through(Right { ..last, format: last.format - 1, day: calendar_end }) + [last]
  }

  if last.language > 0 {
    return rights_through(Right {
      ..last,
      language: last.language - 1,
      format: 63,
      day: calendar_end,
    }) + [last]
  }

  if last.territory == 0 { return [last] }
  rights_through(Right {
    territory: last.territory - 1,
    language: 63,
    format: 63,
    day: calendar_end,
  }) + [last]
}

spec fn rank(right: Right) -> Int {
  market = (right.territory * 64 + right.language) * 64 + right.format
  market * (calendar_end - calendar_start + 1) + right.day - calendar_start
}

spec fn Reach.lacks(self, party: PartyId, rights: [Right]) -> Int {
  claim result >= 0

  rights.count(right => not @has(party, right))
}

spec fn Reach.room_left(self, contracts: [Contract]) -> Int {
  claim result >= 0

  contracts.sum(contract => @lacks(contract.buyer, all_rights()))
}

spec fn Reach.includes(self, other: Reach) -> Bool {
  every party: PartyId {
    every right: Right { not other.has(party, right) or @has(party, right) }
  }
}

proof fn giving_leaves_less_room(
  contracts: [Contract],
  before: Reach,
  after: Reach,
  at: Int,
  fresh: Right,
) {
  require 0 <= at < contracts.size and after.includes(before)
  require after.has(contracts[at].buyer, fresh) and not before.has(contracts[at].buyer, fresh)
  claim after.room_left(contracts) < before.room_left(contracts)

  lacks_less(before, after, contracts[at].buyer, all_rights(), fresh)
}

proof fn lacks_less(before: Reach, after: Reach, party: PartyId, rights: [Right], fresh: Right) {
  require after.includes(before)
  claim after.lacks(party, rights) <= before.lacks(party, rights)
  claim if rights.has(fresh) and after.has(party, fresh) and not before.has(party, fresh) {
    after.lacks(party, rights) < before.lacks(party, rights)
  }

  if rights.size > 0 {
    lacks_less(before, after, party, rights[..rights.size - 1], fresh)
  }
}
