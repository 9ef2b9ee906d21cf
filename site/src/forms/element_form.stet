// Adds an element, or renames and reassigns one.
import unicode
import ../parts/footer { Footer }
import ../parts/party_select { OptionalPartySelect }
import ../parts/tick_box { TickBox }
import ../rules/contract { PartyId }
import ../rules/element { Element }
import ../rules/wording
import ../rules/work { has_party }
import ../state/dialogs
import ../state/library

pub view ElementForm(existing: Element?) {
  var name = existing?.name else ""
  var owner: PartyId? = existing?.owner
  var ticked: List<Int> = []
  live trimmed = unicode.trim(@name)
  live is_taken = library.work.is_element_name_taken(@trimmed, existing?.id)
  live has_owner = @owner is some(id) and has_party(library.work.parties, id)
  live can_save = not @trimmed.is_empty() and not @is_taken and @has_owner

  fn submit() {
    if not @can_save { return }
    (new_name, new_owner, numbers) = (copy @trimmed, @owner else return, copy @ticked)
    is_saved = library.change_work(work => if existing is some(before) {
      work.rename_element(before.id, new_name)
      work.set_owner(before.id, new_owner)
    } else {
      work.add_element(new_name, new_owner, numbers)
    })

    if is_saved { dialogs.open(:elements) }
  }

  <form on.submit={submit()}>
    <h2>
      if existing is none { "New element" } else { "Edit element" }
    </h2>
    <label>"Name" <input autofocus aria-invalid={@is_taken} value={edit @name}/></label>
    if @is_taken {
      <p class="danger" role="alert">"Another element has that name."</p>
    }
    <label>"Owner" <OptionalPartySelect chosen={edit @owner}/></label>
    if existing is none and not library.work.contracts.is_empty() {
      <ContractTicks ticked={edit @ticked}/>
    }
    <Footer label="Save element" can_save={@can_save} on.cancel={dialogs.open(:elements)}/>
  </form>
}

view ContractTicks(edit ticked: List<Int>) {
  <fieldset>
    <legend>"Contracts that cover it"</legend>
    <div class="contracts">
      for contract in library.work.contracts {
        <label>
          <TickBox
            aria-label={library.work.describe(contract)}
            item={contract.number}
            ticked={edit @ticked}
          />
          <span>
            {library.work.describe(contract)}
            <small>
              "{wording.brief(:territory, contract.scope.territories)}, {wording.brief_days(contract)}"
            </small>
          </span>
        </label>
      }
    </div>
  </fieldset>
}
