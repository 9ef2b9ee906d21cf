// Starts a work, or renames the open one.
import unicode
import widgets/toasts
import ../diagram/arrange
import ../parts/footer { Footer }
import ../rules/work { Kind, Party, Role, Work }
import ../state/dialogs
import ../state/library
import ./party_form { RoleSelect }

pub view NewWorkForm() {
  var title = ""
  var kind = Kind.article
  var owner_name = ""
  var owner_role = Role.creator
  var brings_ours = true
  live ours = library.work.parties.filter(party => party.role is :group | :title)
  live can_save = not unicode.trim(@title).is_empty() and not unicode.trim(@owner_name).is_empty()

  fn submit() {
    if not @can_save { return }
    owner = Party { id: 1, name: unicode.trim(@owner_name), role: @owner_role, x: 0, y: 0 }
    var work = Work(0, unicode.trim(@title), @kind, owner)
    if @brings_ours { bring(edit work, @ours) }
    added = library.add_works([work]) else return
    if added == 0 { toasts.show("“{work.title}” is here already.") }
    dialogs.close()
  }

  <form on.submit={submit()}>
    <h2>"New work"</h2>
    <TitleFields title={edit @title} kind={edit @kind}/>
    <label>"Who owns it" <input maxlength="80" value={edit @owner_name}/></label>
    <label>"The owner's role" <RoleSelect role={edit @owner_role}/></label>
    if not @ours.is_empty() {
      <label>
        <input type="checkbox" checked={edit @brings_ours}/>
        "Also start with {@ours.map(party => party.name).join(", ")}"
      </label>
    }
    <Footer label="Create work" can_save={@can_save} on.cancel={dialogs.close()}/>
  </form>
}

pub view RenameForm() {
  var title = library.work.title
  var kind = library.work.kind
  live can_save = not unicode.trim(@title).is_empty()

  fn submit() {
    if not @can_save { return }
    if library.change_work(work => (work.title, work.kind) = (unicode.trim(@title), @kind)) {
      dialogs.close()
    }
  }

  <form on.submit={submit()}>
    <h2>"Rename this work"</h2>
    <TitleFields title={edit @title} kind={edit @kind}/>
    <Footer label="Save work" can_save={@can_save} on.cancel={dialogs.close()}/>
  </form>
}

view TitleFields(edit title: Text, edit kind: Kind) {
  <label>"Title" <input autofocus maxlength="120" value={edit @title}/></label>
  <label>
    "Kind"
    <select value={edit @kind}>
      for choice in Kind.all { <option value={choice.name}>{choice.label}</option> }
    </select>
  </label>
}

// The groups go under the owner, and the titles under those. One of them may be the owner itself.
fn bring(edit work: Work, ours: [Party]) {
  others = ours.filter(party => not work.is_party_name_taken(party.name, work.next_party_id()))
  (groups, titles) =
    (others.filter(it => it.role is :group), others.filter(it => it.role is :title))
  title_row = if groups.is_empty() { 1 } else { 2 }
  for party in arrange.in_a_row(groups, 1) + arrange.in_a_row(titles, title_row) {
    work.put_party(Party { ..party, id: work.next_party_id() })
  }
}
