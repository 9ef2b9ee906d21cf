// What the person is looking at.
import ../rules/contract { Contract, PartyId }
import ../rules/work { Party }
import ./library

pub table Panel | label: Str {
  problems      | "Problems"
  holdings      | "Holdings"
  question      | "May it run?"
}

pub var panel = Panel.problems

// The contracts that the diagram picks out, while a problem is pointed at.
pub var pointed_at: List<Int> = []

var party_id: PartyId? = none
var contract_number: Int? = none

// While a contract is open, it takes the place of the panel.
pub live contract: Contract? = if @contract_number is some(number) {
  library.work.contract(number)
} else {
  none
}

// The party whose holdings are shown. If it's removed, or none was chosen, one of our titles is.
pub live party: Party = {
  parties = library.work.parties
  parties.first_where(it => it.id == @party_id)
    else parties.first_where(it => it.role is :title)
    else parties[0]
}

task start_afresh {
  restart on library.work.id

  (@pointed_at, @party_id, @contract_number) = ([], none, none)
}

// A problem that's settled while it's pointed at never hears the pointer leave.
task stop_pointing {
  restart on library.work.contracts

  @pointed_at = []
}

pub fn show_panel(chosen: Panel) {
  @panel = chosen
  close_contract()
}

pub fn show_contract(number: Int) { (@contract_number, @pointed_at) = (number, []) }

pub fn close_contract() { (@contract_number, @pointed_at) = (none, []) }

// A question that's being asked turns to this party.
pub fn show_party(id: PartyId) {
  @party_id = id
  show_panel(if @panel is :question { :question } else { :holdings })
}

pub fn point_at(numbers: [Int]) { @pointed_at = numbers }
