// Ends a contract early, after showing who would lose what, and which contracts would fall with it.
import time { Date, DayNumber }
import ../parts/rights_list { RightsList, SharesList }
import ../rules/contract { Contract }
import ../rules/ending/falling
import ../rules/ending/preview { Affected }
import ../rules/wording
import ../state/dialogs
import ../state/library
import ../state/review

pub view EndingForm(contract: Contract) {
  var date: Date? = Date.from_day_number(
    library.today.day_number().clamp(contract.scope.first, contract.scope.last)
  )
  live day: DayNumber? = if @date is some(chosen) and chosen.day_number() <= contract.scope.last {
    chosen.day_number()
  } else {
    none
  }

  // As a live value, this isn't worked out again at each tick.
  live losses: List<Affected>? =
    @day.map(ended => preview.of(library.work, review.by_element, contract, ended))

  var is_ticked = false
  live fallen: List<Contract> = if @day is some(ended) {
    falling.find(library.work, contract.number, ended)
  } else {
    []
  }

  live count = if @is_ticked { 1 + @fallen.size } else { 1 }

  fn submit() {
    (ended, ended_count) = (@day else return, @count)
    is_saved = library.change_work(work => if ended_count > 1 {
      work.end_with_falling(contract.number, ended)
    } else {
      work.end_contract(contract.number, ended)
    })

    if not is_saved { return }
    subject = if ended_count > 1 {
      "Ended {ended_count} contracts. They grant"
    } else {
      "Contract #{contract.number} grants"
    }

    library.offer_undo("{subject} nothing from {wording.day(ended)} on.")
    dialogs.close()
  }

  <form on.submit={submit()}>
    <h2>"End {library.work.describe(contract)}"</h2>
    if library.work.has_several_elements() {
      <p class="covered">
        "This ends it for {wording.elements(library.work.elements_of(contract))}."
      </p>
    }
    <label>"First day without it" <input type="date" required value={edit @date}/></label>
    if not @fallen.is_empty() {
      <Falling contracts={@fallen} is_ticked={edit @is_ticked}/>
    }
    if @losses is some(shown) {
      <Effects affected={shown}/>
    } else if @date is not none {
      <p class="alert warning" role="status">
        "Its last day is {wording.day(contract.scope.last)} anyway."
      </p>
    }
    <footer>
      <button type="button" on.click={dialogs.close()}>"Cancel"</button>
      <button class="danger" disabled={@day is none}>
        if @count > 1 { "End {@count} contracts" } else { "End contract" }
      </button>
    </footer>
  </form>
}

view Falling(contracts: [Contract], edit is_ticked: Bool) {
  <div class="falling">
    <label>
      <input type="checkbox" checked={edit @is_ticked}/>
      "Also end the contracts that fall with it"
    </label>
    <ul aria-label="Contracts that fall with it">
      for contract in contracts {
        <li>
          {library.work.describe(contract)}
          if contract.ended is some(day) { ", already ended from {wording.day(day)}" }
        </li>
      }
    </ul>
  </div>
}

view Effects(affected: [Affected]) {
  <div class="effects">
    for Affected { party, effects, whole_piece } in affected key party.id {
      for (change, shares) in effects key change {
        <section class="finding {change.name}">
          <h3>"{party.name} {change.label}"</h3>
          <SharesList shares={shares}/>
        </section>
      }
      if not whole_piece.is_empty() {
        <section class="finding loses">
          <h3>"{party.name} can no longer run the whole piece"</h3>
          <RightsList rights={whole_piece}/>
        </section>
      }
    }
    if affected.is_empty() { <p class="muted">"Nobody would lose anything."</p> }
  </div>
}
