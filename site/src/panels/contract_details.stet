// One contract: what it says, what's wrong with it, and what can be done with it.
import icons { Icon }
import ../forms/contract_draft { ContractDraft }
import ../parts/rights_list { RightsList }
import ../rules/contract { Contract }
import ../rules/rights { Rights }
import ../rules/wording
import ../state/dialogs
import ../state/focus
import ../state/library
import ../state/review
import ./problems { ProblemCards }

pub view ContractDetails(contract: Contract) {
  (promised, delivered) = (contract.promised(), review.survey.delivered(contract))
  (seller, buyer) = (library.work.name_of(contract.seller), library.work.name_of(contract.buyer))
  overreaches = review.overreaches.filter(it => it.contract == contract)

  <h2>
    <button class="link" on.click={focus.show_party(contract.seller)}>{seller}</button>
    " → "
    <button class="link" on.click={focus.show_party(contract.buyer)}>{buyer}</button>
  </h2>
  <section class="finding">
    <h3>{wording.terms(contract.terms)}</h3>
    <RightsList rights={Rights.of(contract.scope)}/>
  </section>
  if contract.ended is some(day) {
    <p class="alert">"Ended early. It grants nothing from {wording.day(day)} on."</p>
  }
  <Actions contract={contract}/>
  <ProblemCards
    clashes={review.clashes.filter(it => it.involves(contract))}
    overreaches={overreaches}
  />
  if delivered.is_empty() {
    <p class="muted">"Nothing reaches {buyer} through this contract."</p>
  } else if overreaches.is_empty() {
    <p class="success"><Icon name={icons.check}/>" All that it grants reaches {buyer}."</p>
  } else if promised.without(delivered).is_empty() {
    <p class="muted">"It all reaches {buyer}, but not all of it exclusively."</p>
  } else {
    <section class="finding">
      <h3>"What does reach {buyer}"</h3>
      <RightsList rights={delivered}/>
    </section>
  }
}

view Actions(contract: Contract) {
  <div class="row actions">
    <button on.click={dialogs.open(:contract(ContractDraft.of(contract)))}>
      <Icon name={icons.pencil}/>"Edit"
    </button>
    if contract.ended is none {
      <button on.click={dialogs.open(:ending(contract.number))}>
        <Icon name={icons.scissors}/>"End early"
      </button>
    } else {
      <button on.click={reinstate(contract)}><Icon name={icons.rotate_ccw}/>"Reinstate"</button>
    }
    <button class="ghost end" on.click={delete(contract.number)}>
      <Icon name={icons.trash_2}/>"Delete"
    </button>
  </div>
}

fn reinstate(contract: Contract) {
  _ = library.change_work(work => work.put_contract(Contract { ..contract, ended: none }))
}

fn delete(number: Int) {
  if not library.change_work(work => work.remove_contract(number)) { return }
  library.offer_undo("Deleted contract #{number}.")
  focus.close_contract()
}
