import ./contract { Contract, to_use_alone }
import ./ending/preview
import ./small_piece { Mix, Piece, ids_in }
import ./small_world { SmallBlock, SmallDay, block_of, small_rights, span, wired }

// A plain model, from the README's words, which asks about one right of one element at a time.
fn verdicts_alone(alone: [ElementSurvey], party: PartyId, right: Right) -> List<Verdict> {
  one = Rights.of(block_of(right))
  alone.map(it => clearance.ask(it.survey, party, one).verdict(party))
}

test "several elements get the answer that their own works would give between them" (
  piece: Piece,
  mix: Mix,
  asked: SmallBlock,
) {
  (chosen, alone) = (piece.surveys(mix: mix), ids_in(mix).map(id => piece.alone(id)))
  rights = small_rights().filter(it => asked.block().has(it))
  for party in 0..5 {
    answer = ask(chosen, party, Rights.of(asked.block()))
    told = rights.map(right => verdicts_alone(alone, party, right))
    is_clear = told.map(verdicts => verdicts.all(it => it is :yes))
    expect rights.map(right => answer.clear.has(right)) == is_clear
    expect answer.verdict
      == if not is_clear.has(false) {
        Verdict.yes
      } else if is_clear.has(true) {
        :in_part
      } else if told.any(verdicts => verdicts.has(:no)) {
        :no
      } else {
        :disputed
      }

    for at, one in chosen {
      expect answer.alone.has(one.element) == told.all(verdicts => verdicts[at] is :yes)
    }
  }
}

test "elements that are each clear only where the other is disputed are disputed together" {
  contracts = wired([
    (0, 1, span(:both, 1, 1), to_use),
    (0, 2, span(:first, 1, 1), to_use_alone),
    (0, 2, span(:second, 1, 1), to_use_alone),
  ])
  covers: List<List<Int>> = [[1, 2], [1], [2]]
  chosen = element_survey.of_each(
    [1, 2].map(id => Element { id, name: "{id}", owner: 0 }),
    contracts.map(it => Contract { ..it, elements: covers[it.number - 1] }),
  )
  answer = ask(chosen, 1, Rights.of(span(:both, 1, 1)))
  expect answer.by_element.map(it => it.1.verdict(1)) == [:in_part, :in_part]
  expect answer.verdict == :disputed and answer.alone.is_empty()
}

test "a party loses the whole piece just where it could run it, and some element's preview says so" (
  piece: Piece,
  day: SmallDay,
) {
  var work = piece.work()
  ended = copy (work.contracts.first() else return)
  work.end_contract(ended.number, day)
  (before, after) = (piece.surveys(), element_survey.of_each(work.elements, work.contracts))
  for party in 0..5 {
    gone = lost(before, after, party)
    losses = ended.elements
      .flat_map(
        id => preview.effects(before[id - 1].survey, after[id - 1].survey, ended, day, party)
      )
      .filter(it => it.change is :loses | :is_shut_out)
    for right in small_rights() {
      could_run = verdicts_alone(before, party, right).all(it => it is :yes)
      expect gone.has(right) == (could_run and losses.any(it => it.rights.has(right)))
    }
  }
}
