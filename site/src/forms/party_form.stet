// Adds a party, or edits one.
import unicode
import ../diagram/arrange
import ../diagram/geometry
import ../diagram/stage
import ../parts/footer { Footer }
import ../parts/tick_box { TickBox }
import ../rules/contract { ElementId }
import ../rules/work { Party, Role }
import ../state/dialogs
import ../state/library

pub view PartyForm(existing: Party?) {
  var name = existing?.name else ""
  var role = existing?.role else Role.title
  var will_own: List<ElementId> = []
  live id = existing?.id else library.work.next_party_id()
  live is_taken = library.work.is_party_name_taken(@name, @id)
  live can_save = not unicode.trim(@name).is_empty() and not @is_taken

  fn submit() {
    if not @can_save { return }
    place = if existing is some(before) {
      geometry.middle(before)
    } else {
      arrange.free_place(library.work)
    }

    party =
      geometry.placed(Party { id: @id, name: unicode.trim(@name), role: @role, x: 0, y: 0 }, place)
    is_saved = library.change_work(work => {
      work.put_party(party)
      for element in @will_own { work.set_owner(element, party.id) }
    })

    if not is_saved { return }
    if existing is none { stage.fit() }
    dialogs.close()
  }

  <form on.submit={submit()}>
    <h2>
      if existing is none { "New party" } else { "Edit party" }
    </h2>
    <label>
      "Name" <input autofocus maxlength="80" aria-invalid={@is_taken} value={edit @name}/>
    </label>
    if @is_taken {
      <p class="danger" role="alert">"Another party has that name."</p>
    }
    <label>"Role" <RoleSelect role={edit @role}/></label>
    for element in library.work.elements.filter(it => it.owner != @id) {
      owned = if library.work.has_several_elements() { element.name } else { "the work" }
      <label>
        <TickBox item={element.id} ticked={edit @will_own}/>
        "Owns {owned}, in place of {library.work.name_of(element.owner)}"
      </label>
    }
    <Footer label="Save party" can_save={@can_save} on.cancel={dialogs.close()}/>
  </form>
}

pub view RoleSelect(edit role: Role) {
  <select value={edit @role}>
    for choice in Role.all { <option value={choice.name}>{choice.label}</option> }
  </select>
}
