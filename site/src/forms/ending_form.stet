// Ends a contract early, after showing who would lose what.
import time { Date, DayNumber }
import ../parts/rights_list { RightsList }
import ../rules/contract { Contract }
import ../rules/ending { Effect }
import ../rules/survey { Survey }
import ../rules/wording
import ../rules/work { Party }
import ../state/dialogs
import ../state/library
import ../state/review

pub view EndingForm(contract: Contract) {
  var date: Date? = Date.from_day_number(
    library.today.day_number().clamp(contract.scope.first, contract.scope.last)
  )
  live day: DayNumber? = if @date is some(chosen) and chosen.day_number() <= contract.scope.last {
    chosen.day_number()
  } else {
    none
  }

  fn submit() {
    ended = @day else return
    if not library.change_work(work => work.end_contract(contract.number, ended)) { return }
    library.offer_undo("Contract #{contract.number} grants nothing from {wording.day(ended)} on.")
    dialogs.close()
  }

  <form on.submit={submit()}>
    <h2>"End {library.work.describe(contract)}"</h2>
    <label>"First day without it" <input type="date" required value={edit @date}/></label>
    if @day is some(ended) {
      <Effects affected={affected(contract, ended)}/>
    } else if @date is not none {
      <p class="alert warning" role="status">
        "Its last day is {wording.day(contract.scope.last)} anyway."
      </p>
    }
    <footer>
      <button type="button" on.click={dialogs.close()}>"Cancel"</button>
      <button class="danger" disabled={@day is none}>"End contract"</button>
    </footer>
  </form>
}

view Effects(affected: [(Party, List<Effect>)]) {
  <div class="effects">
    for (party, effects) in affected key party.id {
      for effect in effects key effect.change {
        <section class="finding {effect.change.name}">
          <h3>"{party.name} {effect.change.label}"</h3>
          <RightsList rights={effect.rights}/>
        </section>
      }
    }
    if affected.is_empty() { <p class="muted">"Nobody would lose anything."</p> }
  </div>
}

fn affected(contract: Contract, day: DayNumber) -> List<(Party, List<Effect>)> {
  var work = copy library.work
  work.end_contract(contract.number, day)
  after = Survey(work.contracts, work.first_owner())
  work.parties
    .map(party => (party, ending.effects(review.survey, after, contract, day, party.id)))
    .filter(it => not it.1.is_empty())
}
