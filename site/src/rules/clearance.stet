// Answers whether a party may run the work, and says what's in the way if it may not.
import ./block { Right }
import ./buy_back { is_unclear_for }
import ./chain { Reach, reaches, stopping_at }
import ./contract { Contract, PartyId, to_sell, to_sell_exclusively, to_use }
import ./rights { Rights }
import ./survey { Survey }

// An exclusive that someone else has. If the party itself sold it, it has signed those rights away.
pub data Obstacle { contract: Contract, rights: Rights }

// Each right that was asked about is `clear`, is `not_held`, or is blocked. It's blocked if it's in
// any of the obstacles, or if a buy-back has left it `unclear`.
pub data Answer { clear: Rights, not_held: Rights, obstacles: List<Obstacle>, unclear: Rights }

pub type Verdict = yes | in_part | disputed | no

// An exclusive shuts out everyone who doesn't get the right from its buyer, even its own seller.
// But if that seller had no exclusive to give, it binds only itself and those who have the right
// from it.
pub spec fn shuts_out(survey: Survey, contract: Contract, party: PartyId, right: Right) -> Bool {
  contract.terms.is_exclusive
    and survey.delivers(contract, right)
    and if party == contract.seller {
      not any back in survey.contracts { grants_back(survey, back, contract, right) }
    } else {
      not survey.is_under(contract, party, right, to_use)
        and (survey.holds(contract.seller, right, to_sell_exclusively)
          or survey.has_from(contract.seller, party, right))
    }
}

// Whether the contract counts as exclusive against this seller's grants. If it's by another seller,
// who had no exclusive to give, it has to shut this one out.
pub spec fn is_exclusive_against(
  survey: Survey,
  contract: Contract,
  seller: PartyId,
  right: Right,
) -> Bool {
  contract.terms.is_exclusive
    and (seller == contract.seller
      or survey.holds(contract.seller, right, to_sell_exclusively)
      or shuts_out(survey, contract, seller, right))
}

// `back` returns a right to the seller of `sale`, from someone who has it under that sale. In a
// circle, the contract by which the seller got the right to sell looks just the same, but isn't
// one.
pub spec fn grants_back(survey: Survey, back: Contract, sale: Contract, right: Right) -> Bool {
  is_source = back.terms.can_pass_on
    and reaches(
      stopping_at(survey.contracts, sale.seller),
      survey.owner,
      back.seller,
      right,
      to_sell,
    )
  back.buyer == sale.seller
    and survey.delivers(back, right)
    and survey.is_under(sale, back.seller, right, to_sell)
    and not is_source
}

pub spec fn is_shut_out(survey: Survey, party: PartyId, right: Right) -> Bool {
  any contract in survey.contracts { shuts_out(survey, contract, party, right) }
}

pub spec fn may_run(survey: Survey, party: PartyId, right: Right) -> Bool {
  survey.holds(party, right, to_use)
    and not is_shut_out(survey, party, right)
    and not is_unclear_for(survey, party, right)
}

// The party holds the right, but an exclusive that it sold itself shuts it out.
pub spec fn has_signed_away(survey: Survey, party: PartyId, right: Right) -> Bool {
  survey.holds(party, right, to_use) and any contract in survey.contracts {
    contract.seller == party and shuts_out(survey, contract, party, right)
  }
}

// The party holds the right, and is stopped only by other sellers' exclusives or an unclear order.
pub spec fn is_disputed(survey: Survey, party: PartyId, right: Right) -> Bool {
  survey.holds(party, right, to_use)
    and not may_run(survey, party, right)
    and not has_signed_away(survey, party, right)
}

pub spec fn verdict_on(survey: Survey, party: PartyId, asked: Rights) -> Verdict {
  if every right: Right { not asked.has(right) or may_run(survey, party, right) } { return :yes }
  if any right: Right { asked.has(right) and may_run(survey, party, right) } { return :in_part }
  if every right: Right { not asked.has(right) or is_disputed(survey, party, right) } {
    return :disputed
  }

  :no
}

pub spec fn Obstacle.is_exact(self, survey: Survey, party: PartyId, asked: Rights) -> Bool {
  survey.contracts.has(@contract) and not @rights.is_empty() and every right: Right {
    @rights.has(right)
      == (asked.has(right)
        and survey.holds(party, right, to_use)
        and shuts_out(survey, @contract, party, right))
  }
}

pub spec fn has_all_obstacles(
  obstacles: [Obstacle],
  survey: Survey,
  contracts: [Contract],
  party: PartyId,
  asked: Rights,
) -> Bool {
  every contract in contracts {
    every right: Right {
      if asked.has(right)
          and survey.holds(party, right, to_use)
          and shuts_out(survey, contract, party, right) {
        any obstacle in obstacles { obstacle.contract == contract }
      }
    }
  }
}

pub fn ask(survey: Survey, party: PartyId, asked: Rights) -> Answer {
  claim terminates
  claim never panics

  claim every right: Right {
    result.clear.has(right) == (asked.has(right) and may_run(survey, party, right))
  }

  claim every right: Right {
    result.not_held.has(right) == (asked.has(right) and not survey.holds(party, right, to_use))
  }

  claim every right: Right {
    result.unclear.has(right)
      == (asked.has(right)
        and survey.holds(party, right, to_use)
        and is_unclear_for(survey, party, right))
  }

  // Each obstacle names exactly the rights that it takes, and none is missed.
  claim every obstacle in result.obstacles { obstacle.is_exact(survey, party, asked) }
  claim has_all_obstacles(result.obstacles, survey, survey.contracts, party, asked)

  claim every right: Right {
    result.signed_away_by(party).has(right)
      == (asked.has(right) and has_signed_away(survey, party, right))
  }

  claim every right: Right {
    result.only_unclear().has(right)
      == (result.unclear.has(right) and not is_shut_out(survey, party, right))
  }

  claim result.verdict(party) == verdict_on(survey, party, asked)

  held = asked.shared_with(survey.held(party, to_use))
  var clear = copy held, obstacles = List<Obstacle>()
  for at, contract in survey.contracts {
    invariant every right: Right {
      clear.has(right)
        == (held.has(right)
          and every done in survey.contracts[..at] { not shuts_out(survey, done, party, right) })
    }

    invariant obstacles.is_empty() == every right: Right {
      if held.has(right) { clear.has(right) }
    }

    rights = shut_out(survey, contract, party, held)
    if rights.is_empty() { continue }
    clear = clear.without(rights)
    obstacles.push(Obstacle { contract, rights })
  }

  unclear = buy_back.unclear_for(survey, party, held)
  Answer { clear: clear.without(unclear), not_held: asked.without(held), obstacles, unclear }
}

// It's only a dispute if the party holds all that it asked for, and sold none of it itself.
pub fn Answer.verdict(self, party: PartyId) -> Verdict {
  claim terminates
  claim never panics

  if @not_held.is_empty() and @obstacles.is_empty() and @unclear.is_empty() { return :yes }
  if not @clear.is_empty() { return :in_part }
  if @not_held.is_empty() and @signed_away_by(party).is_empty() { :disputed } else { :no }
}

pub fn Answer.signed_away_by(self, party: PartyId) -> Rights {
  claim terminates
  claim never panics

  claim every right: Right {
    result.has(right) == any obstacle in @obstacles {
      obstacle.contract.seller == party and obstacle.rights.has(right)
    }
  }

  var rights = Rights.empty()
  for obstacle in @obstacles {
    if obstacle.contract.seller == party { rights = rights.union(obstacle.rights) }
  }

  rights
}

// What would be clear, if the order of a buy-back weren't in doubt.
pub fn Answer.only_unclear(self) -> Rights {
  claim terminates
  claim never panics

  claim every right: Right {
    result.has(right)
      == (@unclear.has(right) and every obstacle in @obstacles { not obstacle.rights.has(right) })
  }

  var rights = copy @unclear
  for obstacle in @obstacles { rights = rights.without(obstacle.rights) }
  rights
}

// The contract brings the right to the party, or grants it back after the party sold it
// exclusively.
pub spec fn is_relied_on(survey: Survey, contract: Contract, party: PartyId, right: Right) -> Bool {
  survey.supplies(contract, party, right)
    or (contract.buyer == party and undoes_an_exclusive(survey, contract, survey.contracts, right))
}

pub spec fn undoes_an_exclusive(
  survey: Survey,
  back: Contract,
  sales: [Contract],
  right: Right,
) -> Bool {
  any sale in sales {
    sale.terms.is_exclusive
      and survey.delivers(sale, right)
      and grants_back(survey, back, sale, right)
  }
}

pub fn relied_on(survey: Survey, contract: Contract, party: PartyId, among: Rights) -> Rights {
  claim every right: Right {
    result.has(right) == (among.has(right) and is_relied_on(survey, contract, party, right))
  }

  var rights = survey.supplied(contract, party, among)
  if contract.buyer != party { return rights }
  for at, sale in survey.contracts {
    invariant every right: Right {
      rights.has(right)
        == (among.has(right)
          and (survey.supplies(contract, party, right)
            or undoes_an_exclusive(survey, contract, survey.contracts[..at], right)))
    }

    if sale.seller == party and sale.terms.is_exclusive {
      sold = among.shared_with(survey.delivered(sale))
      rights = rights.union(sold.shared_with(granted_back(survey, contract, sale)))
    }
  }

  rights
}

// The contracts that bring any of these rights to the party, by any route.
pub fn suppliers(survey: Survey, party: PartyId, rights: Rights) -> List<Contract> {
  claim terminates
  claim never panics

  claim every contract: Contract {
    result.has(contract)
      == (survey.contracts.has(contract) and any right: Right {
        rights.has(right) and is_relied_on(survey, contract, party, right)
      })
  }

  survey.contracts.filter(contract => not relied_on(survey, contract, party, rights).is_empty())
}

pub fn not_exclusive_against(
  survey: Survey,
  contract: Contract,
  seller: PartyId,
  among: Rights,
) -> Rights {
  claim every right: Right {
    result.has(right)
      == (among.has(right) and not is_exclusive_against(survey, contract, seller, right))
  }

  if not contract.terms.is_exclusive { return among }
  if seller == contract.seller or among.is_empty() { return Rights.empty() }
  unbacked = among.without(survey.held(contract.seller, to_sell_exclusively))
  unbacked.without(shut_out(survey, contract, seller, unbacked))
}

fn shut_out(survey: Survey, contract: Contract, party: PartyId, among: Rights) -> Rights {
  claim every right: Right {
    result.has(right) == (among.has(right) and shuts_out(survey, contract, party, right))
  }

  if not contract.terms.is_exclusive { return Rights.empty() }
  taken = among.shared_with(survey.delivered(contract))
  if taken.is_empty() { return taken }
  if party != contract.seller {
    outside = survey.not_under(contract, party, to_use, taken)
    unbacked = outside.without(survey.held(contract.seller, to_sell_exclusively))
    if unbacked.is_empty() { return outside }
    return outside.without(survey.not_from(contract.seller, party, unbacked))
  }

  var rest = copy taken
  for back in survey.contracts { rest = rest.without(granted_back(survey, back, contract)) }
  rest
}

pub fn granted_back(survey: Survey, back: Contract, sale: Contract) -> Rights {
  claim every right: Right { result.has(right) == grants_back(survey, back, sale, right) }

  if back.buyer != sale.seller { return Rights.empty() }
  delivered = survey.delivered(back)
  returned = delivered.without(survey.not_under(sale, back.seller, to_sell, delivered))
  if returned.is_empty() or not back.terms.can_pass_on { return returned }
  returned.without(
    Reach.up_to(survey.contracts, survey.owner, sale.seller, to_sell).at(back.seller)
  )
}
