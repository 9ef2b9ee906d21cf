// The dialog that's open, if any.
import ../forms/contract_draft { ContractDraft }
import ../rules/contract { ElementId, PartyId }
import ../rules/work { Kind, Role }
import ./library

// A form with no id adds something new.
pub type Form =
  | contract(ContractDraft)
  | ending(number: Int)
  | party(PartyId?)
  | elements
  | element(ElementId?)
  | new_work
  | rename_work
  | help

pub var form: Form? = none

// What a form would write over.
type Subject =
  | nothing
  | contract(ContractDraft)
  | party(Text, Role)
  | element(Text, PartyId)
  | work(Text, Kind)

var subject_when_opened: Subject? = none

// It's none if the contract, party or element that's being edited no longer exists.
live subject: Subject? = match @form {
  some(:contract(draft)) if draft.number is some(number) =>
    library.work.contract(number).map(it => Subject.contract(ContractDraft.of(it)))
  some(:ending(number)) => library.work.contract(number).map(_ => Subject.nothing)
  some(:party(some(id))) => library.work.party(id).map(it => Subject.party(it.name, it.role))
  some(:element(some(id))) => library.work.element(id).map(it => Subject.element(it.name, it.owner))
  some(:rename_work) => Subject.work(library.work.title, library.work.kind)
  else => Subject.nothing
}

live has_subject = @subject is not none

// Whether another tab has changed it since the form was opened.
pub live is_overtaken = @subject != @subject_when_opened

// Another tab can delete what a dialog is about.
task close_with_its_subject {
  restart on library.work.id, @has_subject

  close()
}

pub fn open(chosen: Form) {
  @form = chosen
  @subject_when_opened = @subject
}

pub fn write_contract(seller: PartyId, buyer: PartyId?) {
  open(:contract(ContractDraft.blank(seller, buyer, library.today)))
}

pub fn close() { @form = none }
