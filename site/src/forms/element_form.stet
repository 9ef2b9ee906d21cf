// Adds an element, or renames and reassigns one.
import unicode
import ../rules/contract { PartyId }
import ../rules/element { Element }
import ../rules/wording
import ../rules/work { has_party }
import ../state/dialogs
import ../state/library

pub view ElementForm(existing: Element?) {
  var name = existing?.name else ""
  var owner: PartyId? = existing?.owner
  var ticked: List<Int> = []
  live trimmed = unicode.trim(@name)
  live is_taken = library.work.is_element_name_taken(@trimmed, existing?.id)
  live has_owner = @owner is some(id) and has_party(library.work.parties, id)
  live can_save = not @trimmed.is_empty() and not @is_taken and @has_owner

  fn submit() {
    if not @can_save { return }
    (new_name, new_owner, numbers) = (copy @trimmed, @owner else return, copy @ticked)
    is_saved = library.change_work(work => if existing is some(before) {
      work.rename_element(before.id, new_name)
      work.set_owner(before.id, new_owner)
    } else {
      work.add_element(new_name, new_owner, numbers)
    })

    if is_saved { dialogs.open(:elements) }
  }

  <form on.submit={submit()}>
    <h2>
      if existing is none { "New element" } else { "Edit element" }
    </h2>
    <label>"Name" <input autofocus aria-invalid={@is_taken} value={edit @name}/></label>
    if @is_taken {
      <p class="danger" role="alert">"Another element has that name."</p>
    }
    <label>
      "Owner"
      <select value={edit @owner}>
        <option value="">"Choose…"</option>
        for party in library.work.parties { <option value={party.id}>{party.name}</option> }
      </select>
    </label>
    if existing is none and not library.work.contracts.is_empty() {
      <ContractTicks ticked={edit @ticked}/>
    }
    <footer>
      <button type="button" on.click={dialogs.open(:elements)}>"Cancel"</button>
      <button class="primary" disabled={not @can_save}>"Save element"</button>
    </footer>
  </form>
}

view ContractTicks(edit ticked: List<Int>) {
  <fieldset>
    <legend>"Contracts that cover it"</legend>
    <div class="contracts">
      for contract in library.work.contracts {
        <label>
          <input
            type="checkbox"
            aria-label={library.work.describe(contract)}
            checked={@ticked.has(contract.number)}
            on.change={
              if checked {
                @ticked.push(contract.number)
              } else {
                @ticked.retain(it => it != contract.number)
              }
            }
          />
          <span>
            {library.work.describe(contract)}
            <small>
              "{wording.brief(:territory, contract.scope.territories)}, {wording.brief_days(contract)}"
            </small>
          </span>
        </label>
      }
    </div>
  </fieldset>
}
