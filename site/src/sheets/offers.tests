import ../rules/contract { Contract, Terms }
import ../rules/problems
import ../rules/small_piece { Mix, Piece, ids_in }
import ../rules/small_world { SmallBlock, small_rights }

test "a right is offered just when selling it for those elements to a newcomer would raise no problem" (
  piece: Piece,
  mix: Mix,
  terms: Terms,
) {
  scope = SmallBlock { territories: :both, languages: :both, formats: :both, days: (0, 4) }.block()
  chosen = piece.surveys(mix: mix)
  for seller in 0..5 {
    listed = Stock.of(chosen, seller, scope)
      .offers(scope)
      .filter(it => it.is_exclusive or not terms.is_exclusive)
    sale = Contract { number: 99, seller, buyer: 5, elements: ids_in(mix), scope, terms }
    work = piece.work()
    found = problems.find(element_survey.of_each(work.elements, work.contracts + [sale]))
    marked = found.list().filter(it => it.0.involves(sale)).flat_map(it => it.1.all)
    for right in small_rights().filter(it => scope.has(it)) {
      expect listed.any(it => it.block.has(right)) == not marked.any(it => it.rights.has(right))
    }
  }
}
