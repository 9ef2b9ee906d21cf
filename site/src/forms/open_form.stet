// Draws whichever dialog is open. A click outside doesn't close one, so that a half-filled form
// isn't lost by accident.
import widgets/dialog { AlertDialog }
import ../state/dialogs
import ../state/library
import ./contract_form { ContractForm }
import ./ending_form { EndingForm }
import ./party_form { PartyForm }

pub view OpenForm() {
  form = dialogs.form else return

  match form {
    :contract(draft) => <AlertDialog class="wide" aria-label="Contract" on.close={dialogs.close()}>
      <ContractForm start={draft} key={draft.number}/>
    </AlertDialog>
    :party(id) => <AlertDialog aria-label="Party" on.close={dialogs.close()}>
      <PartyForm existing={library.work.parties.first_where(it => it.id == id)} key={id}/>
    </AlertDialog>
    :ending(number) => if library.work.contract(number) is some(contract) {
      <AlertDialog aria-label="End a contract" on.close={dialogs.close()}>
        <EndingForm contract={contract} key={number}/>
      </AlertDialog>
    }
  }
}
