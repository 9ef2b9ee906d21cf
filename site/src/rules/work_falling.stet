// Finds the contracts that fall with one that's ended, and ends them with it.
part of work

// The contracts that fall if the one with this number is ended from `day`, in order of number.
pub fn Work.falling_with(self, number: Int, day: DayNumber) -> List<Contract> {
  var after = copy self
  after.end_contract(number, day)
  (before, left) = (@still_delivering(day), after.still_delivering(day))
  @contracts
    .filter(it => it.number != number and before.has(it.number) and not left.has(it.number))
    .sorted_by(it => it.number)
}

pub fn Work.end_with_falling(edit self, number: Int, day: DayNumber) {
  falling = @falling_with(number, day)
  @contracts = @contracts.map(it => if it.number == number or falling.has(it) {
    it.ended_from(day)
  } else {
    it
  })
}

// The numbers of the contracts that deliver anything on `day` or later, for any of their elements.
fn Work.still_delivering(self, day: DayNumber) -> Set<Int> {
  from_then = Rights.of(Block { ..everything, first: day })
  var numbers = Set<Int>()
  for element in @elements {
    covering = @contracts.filter(it => it.covers(element.id))
    sellable = Reach.from(covering, element.owner, to_sell)
    for contract in covering {
      if not sellable.carried_by(contract).shared_with(from_then).is_empty() {
        numbers.add(contract.number)
      }
    }
  }

  numbers
}
