// The kinds of problem, and those that a work's elements have, each listed once.
import ./block { Right }
import ./clash { clash_over }
import ./contract { Contract }
import ./element { Element }
import ./element_survey { ElementSurvey }
import ./findings { Findings, Share, Shares }
import ./overreach { Lack, overreaches }
import ./rights { Rights }
import ./survey { Survey }

// How a problem is colored and marked. A clash is the worse.
pub type Trouble = clash | overreach

// Problems are listed in the Problems panel, and in the contract form's check.
pub type Listing = panel | check

// The last two columns give a kind's rank in each listing. The panel has one seller's clashes ahead
// of the rival grants, which often follow from them. The check has all its clashes together.
pub table Kind   | heading: Str           | trouble: Trouble | in_panel: Int | in_check: Int {
  sold_twice     | "Sold twice"           | :clash           | 0             | 0
  order_unclear  | "Order unclear"        | :clash           | 0             | 0
  rival_grants   | "Rival grants"         | :clash           | 1             | 0
  never_acquired | "Never acquired"       | :overreach       | 2             | 1
  cannot_pass_on | "Can't be passed on"   | :overreach       | 2             | 1
  not_exclusive  | "No exclusive to give" | :overreach       | 2             | 1
}

// A clash's `first` comes before its `second` in the list of contracts.
pub type Fault = clash(first: Contract, second: Contract) | overreach(Contract, Lack)

pub data Problem { fault: Fault, shares: Shares }

pub fn Fault.kind(self) -> Kind {
  match self {
    :clash(first, second) if first.buyer == second.buyer => :order_unclear
    :clash(first, second) if first.seller == second.seller => :sold_twice
    :clash(_, _) => :rival_grants
    :overreach(_, :never_acquired) => :never_acquired
    :overreach(_, :cannot_pass_on) => :cannot_pass_on
    :overreach(_, :not_exclusive) => :not_exclusive
  }
}

pub fn Fault.contracts(self) -> List<Contract> {
  match self {
    :clash(first, second) => [first, second]
    :overreach(contract, _) => [contract]
  }
}

// No two of a work's problems have the same one, and it doesn't change when a contract is edited.
pub fn Fault.id(self) -> (List<Int>, Lack?) {
  lack = if self is :overreach(_, it) { some(it) } else { none }
  (@contracts().map(contract => contract.number), lack)
}

pub fn Fault.involves(self, contract: Contract) -> Bool {
  match self {
    :clash(first, second) => first == contract or second == contract
    :overreach(only, _) => only == contract
  }
}

pub spec fn is_at_fault(survey: Survey, fault: Fault, right: Right) -> Bool {
  match fault {
    :clash(first, second) => clash_over(survey, first, second, right)
      and any later, contract in survey.contracts {
        contract == second and survey.contracts[..later].has(first)
      }
    :overreach(contract, lack) =>
      survey.contracts.has(contract) and overreaches(survey, contract, lack, right)
  }
}

pub fn find(surveys: [ElementSurvey]) -> Findings<Fault> {
  claim terminates
  claim never panics

  // A problem names a right for an element just if that element's own survey has it.
  claim every fault: Fault {
    every element: Element {
      every right: Right {
        result.has(fault, element, right) == any one in surveys {
          one.element == element and is_at_fault(one.survey, fault, right)
        }
      }
    }
  }

  var found = Findings<Fault>()
  for next in surveys { found.add_each(next.element, faults_of(next.survey)) }

  found
}

fn faults_of(survey: Survey) -> List<(Fault, Rights)> {
  claim every fault: Fault {
    every right: Right {
      (any line in result { line.0 == fault and line.1.has(right) })
        == is_at_fault(survey, fault, right)
    }
  }

  clash.find(survey).map(it => (Fault.clash(it.first, it.second), it.rights))
    + overreach.find(survey).map(it => (Fault.overreach(it.contract, it.lack), it.rights))
}

// What's found now, and either involves the contract or wasn't so for that element before.
pub fn due_to(
  contract: Contract,
  before: Findings<Fault>,
  now: Findings<Fault>,
) -> Findings<Fault> {
  var due = Findings<Fault>()
  for fault, shares in now.by_subject {
    earlier = before.by_subject.get(fault) else Shares.empty()
    for Share { elements, rights } in shares.all {
      for element in elements {
        if fault.involves(contract) or not earlier.rights_for(element).is_same_as(rights) {
          due.add(fault, element, rights)
        }
      }
    }
  }

  due
}

// Problems of one rank are in the order of their contracts, whatever their elements are.
pub fn in_order(found: Findings<Fault>, contracts: [Contract], listing: Listing) -> List<Problem> {
  var places = Map<Int, Int>()
  for at, contract in contracts { places[contract.number] = at }
  found.list().map(((fault, shares)) => Problem { fault, shares }).sorted_by(it => {
    kind = it.fault.kind()
    rank = if listing is :panel { kind.in_panel } else { kind.in_check }
    match it.fault {
      :clash(first, second) => (rank, places[second.number], places[first.number])
      :overreach(contract, lack) => (rank, places[contract.number], Int(lack))
    }
  })
}
