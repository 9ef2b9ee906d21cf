// The panel beside the diagram.
import icons { Icon }
import widgets/tabs
import ../state/focus { Panel }
import ../state/review
import ./contract_details { ContractDetails }
import ./holdings { Holdings }
import ./problems { Problems }
import ./question { Question }

pub view Inspector() {
  <aside tabindex="-1" aria-label="Inspector">
    if focus.contract is some(contract) {
      <header>
        <button class="ghost small" on.click={focus.close_contract()}>
          <Icon name={icons.arrow_left}/>"Back"
        </button>
        <strong>"Contract #{contract.number}"</strong>
      </header>
      <div class="body" key={contract.number}><ContractDetails contract={contract}/></div>
    } else {
      <Panels/>
    }
  </aside>
}

view Panels() {
  <tabs.Tabs
    id="inspector"
    class="tab-bar"
    aria-label="Inspector"
    items={Panel.all}
    selected={focus.panel}
    on.select={focus.show_panel(value)}
  >
    view label(panel) {
      {panel.label}
      count = review.listed.size
      if panel is :problems and count > 0 { " " <span class="badge danger">"{count}"</span> }
    }
  </tabs.Tabs>
  <tabs.Panel id="inspector" class="body" key={focus.panel}>
    match focus.panel {
      :problems => <Problems/>
      :holdings => <Holdings/>
      :question => <Question/>
    }
  </tabs.Panel>
}
