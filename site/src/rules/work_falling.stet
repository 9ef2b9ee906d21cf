// Finds the contracts that fall with one that's ended, and ends them with it.
part of work

// Some right to the element gets to the contract's buyer on `day` or later.
pub spec fn delivers_element(
  element: Element,
  contracts: [Contract],
  contract: Contract,
  day: DayNumber,
) -> Bool {
  covering = contracts.filter(it => it.covers(element.id))
  contract.covers(element.id) and any right: Right {
    right.day >= day
      and contract.promises(right)
      and reaches(covering, element.owner, contract.seller, right, to_sell)
  }
}

pub spec fn delivers_from(
  elements: [Element],
  contracts: [Contract],
  contract: Contract,
  day: DayNumber,
) -> Bool {
  any element in elements { delivers_element(element, contracts, contract, day) }
}

pub spec fn Work.ended_alone(self, number: Int, day: DayNumber) -> [Contract] {
  @contracts.map(it => cut_short(it, number, day))
}

pub spec fn Work.falls(self, contract: Contract, number: Int, day: DayNumber) -> Bool {
  contract.number != number
    and delivers_from(@elements, @contracts, contract, day)
    and not delivers_from(@elements, @ended_alone(number, day), contract, day)
}

// The chosen contract is ended as it would be alone, and those that fall get the very same day.
pub spec fn Work.ended_together(self, number: Int, day: DayNumber) -> [Contract] {
  @contracts.map(it => if @falls(it, number, day) {
    Contract { ..it, ended: day, replaced: it.endings() }
  } else {
    cut_short(it, number, day)
  })
}

// The contracts that fall if the one with this number is ended from `day`, in order of number.
pub fn Work.falling_with(self, number: Int, day: DayNumber) -> List<Contract> {
  claim terminates
  claim never panics

  claim every contract: Contract {
    result.has(contract) == (@contracts.has(contract) and @falls(contract, number, day))
  }

  claim every at in 1..result.size { result[at - 1].number < result[at].number }

  var after = copy self
  after.end_contract(number, day)
  prove after.contracts == @ended_alone(number, day)
  (before, left) = (@still_delivering(day), after.still_delivering(day))
  falling = @contracts.filter(
    it => it.number != number and before.has(it.number) and not left.has(it.number)
  )
  prove falling.all_distinct(it => it.number)
  falling.sorted_by(it => it.number)
}

pub fn Work.end_with_falling(edit self, number: Int, day: DayNumber) {
  claim @contracts == (old self).ended_together(number, day)
  claim identical(self, Work { ..old self, contracts: @contracts })

  // Reinstating each contract that it ended, once each, leaves the work as it was.
  claim every at, contract in old @contracts {
    is_ended = contract.number == number or (old self).falls(contract, number, day)
    contract == if is_ended { @contracts[at].reinstated() } else { @contracts[at] }
  }

  falling = @falling_with(number, day)
  @contracts = @contracts.map(it => if it.number == number or falling.has(it) {
    it.ended_from(day)
  } else {
    it
  })
}

// The numbers of the contracts that deliver anything on `day` or later, for any of their elements.
fn Work.still_delivering(self, day: DayNumber) -> List<Int> {
  claim every contract in @contracts {
    result.has(contract.number) == delivers_from(@elements, @contracts, contract, day)
  }

  var numbers = List<Int>()
  for element in @elements { numbers.append(@delivering(element, day)) }

  numbers
}

fn Work.delivering(self, element: Element, day: DayNumber) -> List<Int> {
  claim every contract in @contracts {
    result.has(contract.number) == delivers_element(element, @contracts, contract, day)
  }

  covering = @contracts.filter(it => it.covers(element.id))
  sellable = Reach.from(covering, element.owner, to_sell)
  found = covering.filter(it => has_day_from(sellable.carried_by(it), day))
  prove every contract in @contracts {
    found.has(contract) == delivers_element(element, @contracts, contract, day)
  }

  found.map(it => it.number)
}

fn has_day_from(rights: Rights, day: DayNumber) -> Bool {
  claim result == any right: Right { right.day >= day and rights.has(right) }

  prove every block in rights.blocks { block.has(Right { ..block.example(), day: block.last }) }
  rights.blocks.any(block => block.last >= day)
}
