// Writes or edits a contract, and checks it against the others as it's filled in.
import ../parts/element_ticks { ElementTicks }
import ../parts/party_select { OptionalPartySelect, PartySelect }
import ../parts/territory_map { MapKey, Shade, TerritoryMap }
import ../rules/catalog { Axis }
import ../rules/contract { to_sell }
import ../rules/rights
import ../rules/territories
import ../state/dialogs
import ../state/focus
import ../state/library
import ../state/review
import ./contract_check { ContractCheck }
import ./contract_draft { ContractDraft }
import ./day_field { DayField }
import ./flaws
import ./picks_field { PicksField }
import ./scope_draft { ScopeDraft }

pub view ContractForm(start: ContractDraft) {
  var draft = start
  live contract = @draft.contract(library.work)
  live advice = flaws.advice(@draft.flaws(library.work))

  fn submit() {
    finished = copy @contract else return
    if not library.change_work(work => work.put_contract(finished)) { return }
    focus.show_contract(finished.number)
    dialogs.close()
  }

  <form class="contract-form" on.submit={submit()}>
    <h2>
      if @draft.number is some(number) { "Edit contract #{number}" } else { "New contract" }
    </h2>
    <div class="halves">
      <div class="fields">
        <Parties draft={edit @draft}/>
        <ElementTicks ticked={@draft.ticked(library.work)} on.change={@draft.elements = value}/>
        <ScopeFields scope={edit @draft.scope}/>
        <label>
          <input type="checkbox" role="switch" checked={edit @draft.terms.is_exclusive}/>"Exclusive"
        </label>
        <label>
          <input type="checkbox" role="switch" checked={edit @draft.terms.can_pass_on}/>
          "The buyer may pass these rights on"
        </label>
      </div>
      <div class="aid">
        <MapField draft={edit @draft}/>
        <div class="check" role="status">
          if @contract is some(finished) {
            <ContractCheck contract={finished}/>
          } else {
            <p class="alert">{@advice}</p>
          }
        </div>
      </div>
    </div>
    <footer>
      if @contract is none {
        <small class="narrow-only">{@advice}</small>
      }
      <button type="button" on.click={dialogs.close()}>"Cancel"</button>
      <button class="primary" disabled={@contract is none}>"Save contract"</button>
    </footer>
  </form>
}

view Parties(edit draft: ContractDraft) {
  <div class="pair">
    <label>"Seller" <PartySelect chosen={@draft.seller} on.choose={@draft.seller = value}/></label>
    <label>"Buyer" <OptionalPartySelect chosen={edit @draft.buyer}/></label>
  </div>
}

view ScopeFields(edit scope: ScopeDraft) {
  for axis in Axis.all {
    <PicksField
      id={"{picks_field.id_of(axis)}"}
      axis={axis}
      scope={@scope}
      on.change={@scope.picks(axis) = value}
      on.type={@scope.unpicked[axis] = value}
    />
  }
  <div class="pair">
    <DayField
      id="first-day"
      label="First day"
      entry={@scope.first}
      on.change={@scope.first = value}
    />
    <DayField
      id="last-day"
      label="Last day, if any"
      entry={@scope.last}
      on.change={@scope.last = value}
    />
  </div>
}

view MapField(edit draft: ContractDraft) {
  live sellable = rights.shared_by(
    review.surveys_of(@draft.ticked(library.work)).map(it => it.survey.held(@draft.seller, to_sell))
  ).territories()

  picked = @draft.scope.territories
  shades = List.filled_by(territories.all.size, index => {
    if picked.has(index) { return Shade { tone: :full, meaning: "In this contract" } }
    if @sellable.has(index) {
      return Shade { tone: :part, meaning: "The seller can pass some on" }
    }

    Shade { tone: :blank, meaning: "Not the seller's" }
  })

  <TerritoryMap
    shades={shades}
    chosen={picked}
    on.pick={@draft.scope.territories = @draft.scope.territories.toggled(value)}
  />
  <MapKey shades={shades}/>
}
