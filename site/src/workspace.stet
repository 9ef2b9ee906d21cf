// The main pane, with the buttons that add to the work.
import icons { Icon }
import ./diagram/diagram { Diagram }
import ./diagram/stage
import ./state/dialogs
import ./state/library

pub view Workspace() {
  <div class="workspace">
    <header>
      <div class="row end tools">
        <button class="ghost small" aria-label="Tidy" on.click={stage.tidy()}>
          <Icon name={icons.network}/><span>"Tidy"</span>
        </button>
        <button class="small" aria-label="Add party" on.click={dialogs.open(:party(none))}>
          <Icon name={icons.user_plus}/><span>"Add party"</span>
        </button>
        <button
          class="primary small"
          aria-label="New contract"
          disabled={library.work.parties.size < 2}
          on.click={dialogs.write_contract(library.work.owner, none)}
        >
          <Icon name={icons.file_plus}/><span>"New contract"</span>
        </button>
      </div>
    </header>
    <Diagram/>
  </div>
}
