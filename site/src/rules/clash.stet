// Finds the pairs of contracts that can't both be honored, because one of them is exclusive, or
// whose order matters and isn't known.
import ./block { Right }
import ./buy_back { is_unclear }
import ./clearance { is_exclusive_against }
import ./contract { Contract, has_distinct_numbers }
import ./rights { Rights }
import ./survey { Survey }

// `first` comes before `second` in the list of contracts.
pub data Clash { first: Contract, second: Contract, rights: Rights }

// Two grants to the same buyer clash only if their order is unclear. A grant doesn't clash with one
// that's made under it.
pub spec fn clash_over(survey: Survey, a: Contract, b: Contract, right: Right) -> Bool {
  if a.buyer == b.buyer {
    return is_unclear(survey, a, b, right) or is_unclear(survey, b, a, right)
  }

  (is_exclusive_against(survey, a, b.seller, right)
      or is_exclusive_against(survey, b, a.seller, right))
    and survey.competes(a, b.seller, right)
    and survey.competes(b, a.seller, right)
}

pub spec fn Clash.is_exact(self, survey: Survey) -> Bool {
  not @rights.is_empty() and every right: Right {
    @rights.has(right) == clash_over(survey, @first, @second, right)
  }
}

pub spec fn has_all_clashes(
  clashes: [Clash],
  survey: Survey,
  earlier: [Contract],
  second: Contract,
) -> Bool {
  every first in earlier {
    every right: Right {
      if clash_over(survey, first, second, right) {
        any clash in clashes { clash.first == first and clash.second == second }
      }
    }
  }
}

pub spec fn Clash.is_among(self, contracts: [Contract]) -> Bool {
  any later, second in contracts { second == @second and contracts[..later].has(@first) }
}

// No two contracts are paired twice, in either order.
pub spec fn has_each_pair_once(clashes: [Clash]) -> Bool {
  every later, clash in clashes {
    every other in clashes[..later] {
      not (other.involves(clash.first) and other.involves(clash.second))
    }
  }
}

pub fn find(survey: Survey) -> List<Clash> {
  claim terminates
  claim never panics

  // A clash names exactly the territories, languages, formats and days that are shared.
  claim every clash in result { clash.is_exact(survey) }

  // None is missed.
  claim every later, contract in survey.contracts {
    has_all_clashes(result, survey, survey.contracts[..later], contract)
  }

  // Both contracts are the work's, and a pair is listed once.
  claim every clash in result { clash.is_among(survey.contracts) }
  claim if has_distinct_numbers(survey.contracts) { has_each_pair_once(result) }

  var found = List<Clash>()
  for later, second in survey.contracts {
    invariant every clash in found { clash.is_among(survey.contracts[..later]) }

    found.append(clashes_with(survey, survey.contracts[..later], second))
  }

  found
}

// The harm to rule out: a seller promises a right to one buyer alone, sells it to another as well,
// and nobody is told.
pub proof fn selling_twice_is_a_clash(survey: Survey, a: Contract, b: Contract, right: Right) {
  require a.seller == b.seller and a.buyer != b.buyer and a.terms.is_exclusive
  claim clash_over(survey, a, b, right) == (a.promises(right) and b.promises(right))
  claim clash_over(survey, b, a, right) == (a.promises(right) and b.promises(right))
}

pub fn Clash.involves(self, contract: Contract) -> Bool {
  @first == contract or @second == contract
}

fn clashes_with(survey: Survey, earlier: [Contract], second: Contract) -> List<Clash> {
  claim every clash in result { clash.is_exact(survey) }
  claim has_all_clashes(result, survey, earlier, second)
  claim every clash in result { earlier.has(clash.first) and clash.second == second }
  claim if has_distinct_numbers(earlier) { result.all_distinct(clash => clash.first) }

  var found = List<Clash>()
  for at, first in earlier {
    invariant every clash in found { earlier[..at].has(clash.first) }

    rights = contested(survey, first, second)
    if not rights.is_empty() { found.push(Clash { first, second, rights }) }
  }

  found
}

fn contested(survey: Survey, a: Contract, b: Contract) -> Rights {
  claim every right: Right { result.has(right) == clash_over(survey, a, b, right) }

  is_exclusive = a.terms.is_exclusive or b.terms.is_exclusive
  if not is_exclusive or a.scope.shared_with(b.scope) is none { return Rights.empty() }
  if a.buyer == b.buyer {
    promised = a.promised()
    return buy_back.unclear(survey, a, b, promised).union(buy_back.unclear(survey, b, a, promised))
  }

  shared = survey.competing(a, b.seller).shared_with(survey.competing(b, a.seller))
  allowed_by_a = clearance.not_exclusive_against(survey, a, b.seller, shared)
  shared.without(clearance.not_exclusive_against(survey, b, a.seller, allowed_by_a))
}
