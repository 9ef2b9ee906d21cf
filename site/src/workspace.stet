// The main pane, with its views and the buttons that add to the work.
import icons { Icon }
import widgets/tabs
import ./diagram/diagram { Diagram }
import ./diagram/stage
import ./sheets/contract_list { ContractList }
import ./sheets/left_to_sell { LeftToSell }
import ./state/dialogs
import ./state/library

table Sheet    | label: Str {
  diagram      | "Diagram"
  contracts    | "Timeline"
  left_to_sell | "Left to sell"
}

var sheet = Sheet.diagram

pub view Workspace() {
  <div class="workspace">
    <header>
      <tabs.Tabs
        id="sheets"
        class="tab-bar"
        aria-label="Views"
        items={Sheet.all}
        selected={@sheet}
        on.select={@sheet = value}
      >
        view label(item) { {item.label} }
      </tabs.Tabs>
      <Tools/>
    </header>
    <tabs.Panel id="sheets" class="shown">
      match @sheet {
        :diagram => <Diagram/>
        :contracts => <ContractList key={library.work.id}/>
        :left_to_sell => <LeftToSell key={library.work.id}/>
      }
    </tabs.Panel>
  </div>
}

view Tools() {
  <div class="row end tools">
    if @sheet is :diagram {
      <button class="ghost small wide-only" aria-label="Tidy" on.click={stage.tidy()}>
        <Icon name={icons.network}/><span>"Tidy"</span>
      </button>
    }
    <button class="small" aria-label="Add party" on.click={dialogs.open(:party(none))}>
      <Icon name={icons.user_plus}/><span>"Add party"</span>
    </button>
    <button
      class="primary small"
      aria-label="New contract"
      disabled={library.work.parties.size < 2}
      on.click={dialogs.write_contract(library.work.first_owner(), none)}
    >
      <Icon name={icons.file_plus}/><span>"New contract"</span>
    </button>
  </div>
}
