// Answers about a right go by the contracts that deliver it. So cutting short a contract changes
// none, unless that contract was delivering the right.
import ./block { Right }
import ./buy_back { buys_back, is_unclear, is_unclear_for, return_one_sale }
import ./chain { Route, is_route, reaches, stopping_at }
import ./clearance {
  grants_back, has_signed_away, is_exclusive_against, is_shut_out, may_run, shuts_out,
}
import ./contract {
  Contract, PartyId, Terms, has_distinct_numbers, to_sell, to_sell_exclusively, to_use,
}
import ./market { is_for_sale }
import ./survey { Survey }

part lemmas/same_answers

// Each party holds, may run, has signed away and may sell the right in both, or in neither.
pub spec fn are_same_answers(a: Survey, b: Survey, right: Right) -> Bool {
  every party: PartyId {
    (every needs: Terms { a.holds(party, right, needs) == b.holds(party, right, needs) })
      and may_run(a, party, right) == may_run(b, party, right)
      and has_signed_away(a, party, right) == has_signed_away(b, party, right)
      and every is_exclusive: Bool {
        is_for_sale(a, party, right, is_exclusive) == is_for_sale(b, party, right, is_exclusive)
      }
  }
}

pub spec fn are_twins(x: Contract, y: Contract) -> Bool {
  x.number == y.number and x.seller == y.seller and x.buyer == y.buyer and x.terms == y.terms
}

// Each of these contracts of `a` that delivers the right has a twin among the others that promises
// it.
pub spec fn is_mirrored(
  a: Survey,
  some_of_a: [Contract],
  some_of_b: [Contract],
  right: Right,
) -> Bool {
  every x in some_of_a {
    a.contracts.has(x)
      and (not a.delivers(x, right) or any y in some_of_b { are_twins(x, y) and y.promises(right) })
  }
}

pub spec fn deliver_alike(a: Survey, b: Survey, right: Right) -> Bool {
  a.owner == b.owner
    and has_distinct_numbers(a.contracts)
    and has_distinct_numbers(b.contracts)
    and is_mirrored(a, a.contracts, b.contracts, right)
    and is_mirrored(b, b.contracts, a.contracts, right)
}

pub proof fn what_delivers_alike_answers_alike(a: Survey, b: Survey, right: Right) {
  require deliver_alike(a, b, right)
  claim are_same_answers(a, b, right)

  holds_alike(a, b, right)
  prove every party: PartyId { is_told_as_much(a, b, party, right) } by {
    tells(a, b, party, right)
  }

  prove every party: PartyId { is_told_as_much(b, a, party, right) } by {
    tells(b, a, party, right)
  }
}
