// The dialog that's open, if any.
import ../forms/contract_draft { ContractDraft }
import ../rules/contract { PartyId }
import ./library

// A form with no id adds something new.
pub type Form =
  | contract(ContractDraft)
  | ending(number: Int)
  | party(PartyId?)
  | new_work
  | rename_work
  | help

pub var form: Form? = none

// Whether the contract or the party that's being edited still exists.
live has_subject = match @form {
  some(:contract(draft)) =>
    not (draft.number is some(number) and library.work.contract(number) is none)
  some(:ending(number)) => library.work.contract(number) is not none
  some(:party(some(id))) => library.work.party(id) is not none
  else => true
}

// Another tab can delete what a dialog is about.
task close_with_its_subject {
  restart on library.work.id, @has_subject

  close()
}

pub fn open(chosen: Form) { @form = chosen }

pub fn write_contract(seller: PartyId, buyer: PartyId?) {
  open(:contract(ContractDraft.blank(seller, buyer, library.today)))
}

pub fn close() { @form = none }
