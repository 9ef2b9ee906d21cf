// Problems, Holdings, May it run? and Left to sell are worked out apart, and have to tell one story
// about each right.
import ./block { Block }
import ./clash
import ./clearance { Verdict }
import ./contract { Contract, PartyId, Terms, to_sell, to_sell_exclusively, to_use, to_use_alone }
import ./holdings { Standing }
import ./market
import ./overreach
import ./rights { Rights }
import ./small_world { Link, Turn, each_tiny_work, knot_of, model_holds, span, the_right, wired }
import ./survey { Survey }

const term = span(:first, 1, 1)

// What one party is told about `the_right`.
data Told {
  verdict: Verdict,
  standing: Standing?,
  can_pass_on: Bool = false,
  is_for_sale: Bool = false,
}

fn told(survey: Survey, party: PartyId) -> Told {
  holding = holdings.of(survey, party).first_where(it => it.rights.has(the_right))
  Told {
    verdict: clearance.ask(survey, party, Rights.of(term)).verdict(party),
    standing: holding?.standing,
    can_pass_on: holding?.can_pass_on else false,
    is_for_sale: market.for_sale(survey, party, Rights.of(term), false).has(the_right),
  }
}

fn clashes(survey: Survey) -> List<(Int, Int)> {
  clash.find(survey).map(it => (it.first.number, it.second.number))
}

fn has_problem(survey: Survey) -> Bool {
  not clash.find(survey).is_empty() or not overreach.find(survey).is_empty()
}

fn expect_agreement(contracts: [Contract]) {
  survey = Survey(contracts, 0)
  all = List.filled_by(4, party => told(survey, party))
  for one in all {
    expect one.verdict == match one.standing {
      some(:exclusive | :shared | :granted_back) => Verdict.yes
      some(:disputed | :order_unclear) => :disputed
      some(:signed_away) | none => :no
    }

    expect one.can_pass_on == one.is_for_sale and (one.verdict is :yes or not one.is_for_sale)
  }

  // With no problem listed, nobody is in dispute, somebody may run it, and whoever is told that
  // it's exclusive has only its own buyers to share it with.
  if not has_problem(survey) {
    expect all.all(one => one.verdict is not :disputed) and all.any(one => one.verdict is :yes)
    for party, one in all {
      if one.standing is some(:exclusive) and not contracts.any(it => it.seller == party) {
        expect all.count(other => other.verdict is :yes) == 1
      }
    }
  }

  // Whoever has the right only by the other side of a clash with an exclusive isn't told yes, if
  // that exclusive is a real one or by the same seller.
  for found in clash.find(survey) {
    for (sole, other) in [(found.first, found.second), (found.second, found.first)] {
      is_only_source = other.buyer != 0 and contracts.count(it => it.buyer == other.buyer) == 1
      binds = sole.seller == other.seller
        or model_holds(contracts, 0, sole.seller, the_right, to_sell_exclusively)
      if sole.terms.is_exclusive and binds and is_only_source {
        expect all[other.buyer].verdict is not :yes
      }
    }
  }

  // A contract that delivers nothing changes nobody's answer.
  delivering = Survey(contracts.filter(it => survey.delivered(it).has(the_right)), 0)
  expect List.filled_by(4, party => told(delivering, party)) == all
}

test "the answers agree in every work of up to three contracts" {
  set_time_limit(120s)
  each_tiny_work(contracts => expect_agreement(contracts))
}

test "the answers agree in larger knots" (links: List<Link>) { expect_agreement(knot_of(links)) }

test "the answers agree in larger knots that have no problem" (links: List<Link>) {
  var sound = List<Link>()
  for link in links + links {
    if has_problem(Survey(knot_of(sound + [link]), 0)) { continue }
    sound.push(link)
    expect_agreement(knot_of(sound))
  }
}

// The owner's exclusive is handed on, whole, one contract after another, so it's the last buyer's
// alone. A seller who will get it back may have let its buyer use it first. The page isn't told the
// order, so it may decline to answer, but it mustn't say yes to anyone else without a warning.
fn expect_no_wrong_yes(turns: [Turn], licence_at: Int?, last_terms: Terms) {
  var holders: List<PartyId> = [0]
  for at, turn in turns { holders.push((holders[at] + turn) % 4) }
  var signed = List<(PartyId, PartyId, Block, Terms)>()
  for at in 0..turns.size {
    (seller, buyer) = (holders[at], holders[at + 1])
    if at == licence_at {
      if not holders[at + 1..].has(seller) { return }
      signed.push((seller, buyer, term, to_use))
    }

    signed.push(
      (seller, buyer, term, if at == turns.size - 1 { last_terms } else { to_sell_exclusively })
    )
  }

  for entered in [signed, signed.reversed()] {
    survey = Survey(wired(entered), 0)
    if has_problem(survey) { continue }
    for party in 0..4 {
      expect (told(survey, party).verdict is :yes) == (party == holders.last())
    }
  }
}

fn try_histories(turns: [Turn]) {
  for last_terms in [to_use_alone, to_sell_exclusively] {
    expect_no_wrong_yes(turns, none, last_terms)
    for at in 0..turns.size { expect_no_wrong_yes(turns, at, last_terms) }
  }

  if turns.size == 5 { return }
  for turn in 1..=3 { try_histories(turns + [turn]) }
}

test "however an exclusive changes hands, there's a problem listed or a yes for its last buyer alone" {
  set_time_limit(120s)
  try_histories([])
}

// Whoever has no line of contracts from the seller is told just what it would be if the seller
// hadn't called its grant exclusive, and its own grants have the same clashes.
fn expect_outsiders_unharmed(contracts: [Contract]) {
  survey = Survey(contracts, 0)
  lines = contracts.map(it => Contract { ..it, terms: to_sell })
  for found in overreach.find(survey).filter(it => it.lack is :not_exclusive) {
    var corrected: List<Contract> = contracts
    corrected[found.contract.number - 1].terms.is_exclusive = false
    honest = Survey(corrected, 0)
    for party in 0..4 {
      if model_holds(lines, found.contract.seller, party, the_right, to_use) { continue }
      expect told(survey, party) == told(honest, party)
      own = contracts.filter(it => it.seller == party).map(it => it.number)
      expect clashes(survey).filter(it => own.has(it.0) or own.has(it.1))
        == clashes(honest).filter(it => own.has(it.0) or own.has(it.1))
    }
  }
}

test "a false exclusive harms no outsider, in every work of up to three contracts" {
  set_time_limit(120s)
  each_tiny_work(contracts => expect_outsiders_unharmed(contracts))
}

test "a false exclusive harms no outsider, in larger knots" (links: List<Link>, can_pass_on: Bool) {
  false_promise = [
    Link { seller: 0, turn: 1, terms: to_sell },
    Link { seller: 1, turn: 1, terms: Terms { is_exclusive: true, can_pass_on } },
  ]
  expect_outsiders_unharmed(knot_of(false_promise[..] + links))
}

test "a right that's granted back with leave to pass it on is still sold twice if it's sold again" {
  survey = Survey(
    wired([
      (0, 1, term, to_sell_exclusively),
      (1, 0, term, each(to_sell, to_sell_exclusively)),
      (0, 2, term, to_sell),
      (2, 3, term, to_use),
    ]),
    0,
  )
  expect clashes(survey) == [(1, 3), (1, 4)]
  expect told(survey, 0) == Told { verdict: :yes, standing: :granted_back }
  expect told(survey, 2) == Told { verdict: :disputed, standing: :disputed }
  expect told(survey, 3) == Told { verdict: :disputed, standing: :disputed }
}

test "an exclusive that's granted back shuts out the party that granted it" {
  contracts = wired([
    (0, 1, term, to_sell_exclusively),
    (1, 0, term, each(to_use_alone, to_sell_exclusively)),
  ])
  survey = Survey(contracts, 0)
  expect not has_problem(survey)
  expect told(survey, 0) == Told { verdict: :yes, standing: :granted_back }
  expect told(survey, 1) == Told { verdict: :no, standing: :signed_away }
}

test "an exclusive that goes round a circle ends up with one party" {
  survey = Survey(
    wired([
      (0, 1, term, to_sell_exclusively),
      (1, 2, term, to_sell_exclusively),
      (2, 0, term, to_sell_exclusively),
    ]),
    0,
  )
  expect [0, 1, 2].map(party => told(survey, party).verdict) == [:yes, :no, :no]
}

test "a buyer that may not pass a right on can't grant it back, or settle a dispute" {
  survey = Survey(
    wired([
      (0, 1, term, to_use_alone),
      (1, 0, term, to_use),
      (0, 2, term, to_use),
      (1, 2, term, to_use),
    ]),
    0,
  )
  expect told(survey, 0) == Told { verdict: :no, standing: :signed_away }
  expect told(survey, 2) == Told { verdict: :disputed, standing: :disputed }
}
