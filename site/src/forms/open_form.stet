// Draws whichever dialog is open. A click outside doesn't close one, so that a half-filled form
// isn't lost by accident.
import widgets/dialog { AlertDialog }
import ../state/dialogs { Form }
import ../state/library
import ./contract_form { ContractForm }
import ./element_form { ElementForm }
import ./element_list { ElementList }
import ./ending_form { EndingForm }
import ./help { Help }
import ./party_form { PartyForm }
import ./work_form { NewWorkForm, RenameForm }

table name_of(form: Form) -> Str {
  :contract(_)              => "Contract"
  :ending(_)                => "End a contract"
  :party(_)                 => "Party"
  :elements or :element(_)  => "Elements"
  :new_work or :rename_work => "Work details"
  :help                     => "How rights travel"
}

pub view OpenForm() {
  form = dialogs.form else return

  <AlertDialog
    class.wide={form is :contract(_)}
    aria-label={name_of(form)}
    on.close={dialogs.close()}
  >
    if dialogs.is_overtaken {
      <p class="alert warning" role="alert">
        "Another tab has changed this since you opened it. Saving would undo that change."
      </p>
    }
    match form {
      :contract(draft) => <ContractForm start={draft} key={draft.number}/>
      :ending(number) => if library.work.contract(number) is some(contract) {
        <EndingForm contract={contract} key={number}/>
      }
      :party(id) => <PartyForm
        existing={library.work.parties.first_where(it => it.id == id)}
        key={id}
      />
      :elements => <ElementList/>
      :element(id) => <ElementForm
        existing={library.work.elements.first_where(it => it.id == id)}
        key={id}
      />
      :new_work => <NewWorkForm/>
      :rename_work => <RenameForm/>
      :help => <Help/>
    }
  </AlertDialog>
}
