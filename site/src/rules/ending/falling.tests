import json
import ../block { Block }
import ../catalog
import ../clearance
import ../contract { Contract, PartyId, Terms, to_sell, to_sell_exclusively, to_use }
import ../element_survey
import ../market
import ../problems
import ../rights { Rights }
import ../small_piece { Piece, work_with }
import ../small_world {
  Link, SmallDay, knot_of, model_holds, model_promises, small_rights, span, wired,
}
import ../work { Library, Work }

fn falling(work: Work, number: Int, day: Int) -> List<Int> {
  find(work, number, day).map(it => it.number)
}

// A plain model, from the README's words, which tries one right of one element at a time.
fn model_delivers(work: Work, contracts: [Contract], contract: Contract, day: Int) -> Bool {
  work.elements.any(element => {
    covering = contracts.filter(it => it.elements.has(element.id))
    contract.elements.has(element.id) and small_rights().any(right => {
      right.day >= day
        and model_promises(contract, right)
        and model_holds(covering, element.owner, contract.seller, right, to_sell)
    })
  })
}

// From the day on, it's as if the chosen contract had never been.
fn model_falling(work: Work, number: Int, day: Int) -> List<Int> {
  others = work.contracts.filter(it => it.number != number)
  others
    .filter(it => model_delivers(work, work.contracts, it, day))
    .filter(it => not model_delivers(work, others, it, day))
    .map(it => it.number)
    .sorted()
}

// What each party may run and sell of these rights, and each problem that's about them.
fn answers(work: Work, about: Block) -> List<(Text, Rights)> {
  asked = Rights.of(about)
  var lines = List<(Text, Rights)>()
  for it in element_survey.of_each(work.elements, work.contracts) {
    for party in 0..5 {
      answer = clearance.ask(it.survey, party, asked)
      lines.push(("{answer.verdict(party)}", answer.clear))
      for is_exclusive in [false, true] {
        lines.push(("for sale", market.for_sale(it.survey, party, asked, is_exclusive)))
      }
    }
  }

  lines
}

fn faults(work: Work, about: Block) -> List<(Text, Rights)> {
  element_survey.of_each(work.elements, work.contracts)
    .flat_map(it => problems.in_order(problems.find([it]), work.contracts, :check))
    .map(it => ("{it.fault.id()}", it.shares.all[0].rights.shared_with(Rights.of(about))))
    .filter(it => not it.1.is_empty())
}

fn are_alike(a: [(Text, Rights)], b: [(Text, Rights)]) -> Bool {
  a.map(it => it.0) == b.map(it => it.0) and every at, line in a { line.1.is_same_as(b[at].1) }
}

fn days(first: Int, last: Int) -> Block { Block { ..catalog.everything, first, last } }

fn check_ending(work: Work, number: Int, day: SmallDay) {
  listed = falling(work, number, day)
  expect listed == model_falling(work, number, day)
  var (alone, together) = (copy work, copy work)
  alone.end_contract(number, day)
  together.end_with_falling(number, day)
  expect together.contracts == work.contracts.map(it => {
    if listed.has(it.number) {
      Contract {
        ..it,
        ended: day,
        replaced: it.replaced + [it.ended].filter_map(earlier => earlier),
      }
    } else {
      alone.contract(it.number) else it
    }
  })

  // Earlier days are as they were, and later ones are as the preview of the one ending says.
  earlier = days(-1, day - 1)
  expect are_alike(answers(together, earlier), answers(work, earlier))
  expect are_alike(faults(together, earlier), faults(work, earlier))
  expect are_alike(answers(together, days(day, 5)), answers(alone, days(day, 5)))
}

test "what falls is what a plain search finds, and ending it changes no answer" (
  piece: Piece,
  day: SmallDay,
) {
  work = piece.work()
  for contract in work.contracts { check_ending(work, contract.number, day) }
}

test "and so it is among circles and grants back" (links: List<Link>) {
  work = work_with(knot_of(links))
  for contract in work.contracts { check_ending(work, contract.number, 1) }
}

test "any run of endings can be saved, and then taken back a step at a time" (
  piece: Piece,
  endings: List<(u8, SmallDay, Bool)>,
) {
  var work = piece.work(), done = List<(Work, List<Int>)>()
  if work.contracts.is_empty() { return }
  for (choice, day, is_ticked) in endings {
    number = work.contracts[choice % work.contracts.size].number
    done.push((work, if is_ticked { falling(work, number, day) + [number] } else { [number] }))
    if is_ticked { work.end_with_falling(number, day) } else { work.end_contract(number, day) }
  }

  work = copy Library.read(json.encode(Library { works: [work] })).works[0]
  for (before, numbers) in reverse done {
    for number in numbers { work.reinstate(number) }
    expect work == before
  }
}

test "a contract that keeps a territory or some later days by another route doesn't fall" {
  (other_route, listed): (Block, List<Int>) =
    each((span(:second, 1, 30), [3]), (span(:both, 30, 30), [4]), (span(:both, 1, 10), [2, 3, 4]))
  work = work_with(wired([
    (0, 1, span(:both, 1, 30), to_sell),
    (1, 2, span(:both, 1, 30), to_use),
    (1, 3, span(:first, 1, 30), to_use),
    (1, 4, span(:both, 1, 29), to_use),
    (0, 1, other_route, to_sell),
  ]))
  expect falling(work, 1, 11) == listed
}

test "another route that can't be passed on saves nothing, and nor does a circle" {
  term = span(:both, 1, 30)
  work = work_with(wired([
    (0, 1, term, to_sell),
    (0, 1, term, to_use),
    (1, 2, term, to_sell),
    (2, 1, term, to_sell),
    (2, 0, term, to_use),
  ]))
  expect falling(work, 1, 11) == [3, 4, 5]
  expect falling(work, 2, 11).is_empty() and falling(work, 77, 11).is_empty()
}

test "a contract that loses only its exclusivity doesn't fall" {
  term = span(:both, 1, 30)
  work = work_with(wired([
    (0, 1, term, to_sell_exclusively),
    (0, 1, term, to_sell),
    (1, 2, term, to_sell_exclusively),
  ]))
  expect falling(work, 1, 11).is_empty()
}

test "they're in order of number, whatever order a file has them in" {
  term = span(:both, 1, 30)
  chain = wired([(0, 1, term, to_sell), (1, 2, term, to_sell), (2, 3, term, to_sell)])
  expect falling(work_with(chain.reversed()), 1, 11) == [2, 3]
}
