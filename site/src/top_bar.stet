// The bar along the top, for what concerns a whole work or all of them.
import icons { Icon }
import uploads { FileButton }
import widgets/dialog
import widgets/menus { Menu, MenuItem }
import ./state/dialogs
import ./state/files
import ./state/library

pub view TopBar() {
  <header>
    <h1><Icon name={icons.waypoints}/><span class="wide-only">"Rights Chains"</span></h1>
    <select aria-label="Work" value={library.work.id} on.change={library.open(value)}>
      for work in library.works { <option value={work.id}>{work.title}</option> }
    </select>
    <span class="badge wide-only">{library.work.kind.label}</span>
    <WorkMenu/>
    <Tool class="end" label="Undo" disabled={not library.can_undo} on.click={library.undo_change()}>
      <Icon name={icons.undo_2}/>
    </Tool>
    <Tool label="Redo" disabled={not library.can_redo} on.click={library.redo_change()}>
      <Icon name={icons.redo_2}/>
    </Tool>
    <FileButton
      class="ghost icon"
      aria-label="Add works from a file"
      data-tip="Add works from a file"
      accept=".json,application/json"
      on.files={for file in value { files.import_works(file) }}
    >
      <Icon name={icons.folder_open}/>
    </FileButton>
    <Tool label="Help" on.click={dialogs.open(:help)}>
      <Icon name={icons.circle_question_mark}/>
    </Tool>
  </header>
  if library.is_unreadable {
    <p class="alert warning" role="alert">
      <span>"What this browser had saved can't be read, so these are the samples."</span>
      " "
      <button class="link" on.click={files.download_unread()}>"Download it"</button>
    </p>
  }
}

view WorkMenu() {
  <Menu class="ghost icon" aria-label="Works">
    view label() { <Icon name={icons.ellipsis}/> }
    <MenuItem on.click={dialogs.open(:new_work)}>"New work…"</MenuItem>
    <MenuItem on.click={dialogs.open(:rename_work)}>"Rename this work…"</MenuItem>
    <MenuItem on.click={dialogs.open(:elements)}>"Elements…"</MenuItem>
    <MenuItem disabled={library.works.size == 1} on.click={ask_to_delete()}>
      "Delete this work"
    </MenuItem>
    <MenuItem on.click={files.download()}>"Download all works"</MenuItem>
    if library.unread is not none {
      <MenuItem on.click={files.download_unread()}>"Download what couldn't be read"</MenuItem>
    }
  </Menu>
}

action ask_to_delete() {
  skip if running

  parties = library.work.parties.size.with_noun("party", "parties")
  contracts = library.work.contracts.size.with_noun("contract", "contracts")
  is_agreed = await dialog.confirm(
    "Delete “{library.work.title}”?",
    detail: "Its {parties} and {contracts} will go with it.",
    accept: "Delete work",
    is_destructive: true,
  )
  if is_agreed { library.delete_work() }
}

// Once another tab has changed or deleted the work, a yes would take something that wasn't named.
task withdraw_the_question {
  restart on library.work

  ask_to_delete.stop()
}

view Tool(label: Str, children: view(), ...button) {
  <button class="ghost icon" aria-label={label} data-tip={label} ...>children()</button>
}
