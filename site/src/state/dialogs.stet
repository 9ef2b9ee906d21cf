// The dialog that's open, if any.
import ../forms/contract_draft { ContractDraft }
import ../rules/contract { PartyId }
import ./library

// A form with no id adds something new.
pub type Form = contract(ContractDraft) | ending(number: Int) | party(PartyId?)

pub var form: Form? = none

// Another tab can delete the work that a dialog is about.
task close_with_the_work {
  restart on library.work.id

  close()
}

pub fn open(chosen: Form) { @form = chosen }

pub fn write_contract(seller: PartyId, buyer: PartyId?) {
  open(:contract(ContractDraft.blank(seller, buyer, library.today)))
}

pub fn close() { @form = none }
