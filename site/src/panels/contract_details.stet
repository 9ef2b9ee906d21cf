// One contract: what it says, what's wrong with it, and what can be done with it.
import icons { Icon }
import ../forms/contract_draft { ContractDraft }
import ../parts/rights_list { ElementNames, RightsList, SharesList }
import ../rules/contract { Contract }
import ../rules/findings { Shares }
import ../rules/rights { Rights }
import ../rules/wording
import ../state/dialogs
import ../state/focus
import ../state/library
import ../state/review
import ./problems { ProblemCards }

pub view ContractDetails(contract: Contract) {
  (own, delivered) = (review.problems_of(contract), delivered_by(contract))
  (seller, buyer) = (library.work.name_of(contract.seller), library.work.name_of(contract.buyer))
  lacks = own.filter_map(it => if it.fault is :overreach(_, lack) { some(lack) } else { none })

  <h2>
    <button class="link" on.click={focus.show_party(contract.seller)}>{seller}</button>
    " → "
    <button class="link" on.click={focus.show_party(contract.buyer)}>{buyer}</button>
  </h2>
  <section class="finding">
    <h3>{wording.terms(contract.terms)}</h3>
    <ElementNames elements={library.work.elements_of(contract)}/>
    <RightsList rights={Rights.of(contract.scope)}/>
  </section>
  if contract.ended is some(day) {
    <p class="alert">
      "Ended early. It grants nothing from {wording.day(day)} on."
      if contract.reinstated().ended is some(earlier) {
        " Reinstate would leave it ended from {wording.day(earlier)}."
      }
    </p>
  }
  <Actions contract={contract}/>
  <ProblemCards shown={own}/>
  if delivered.is_empty() {
    <p class="muted">"Nothing reaches {buyer} through this contract."</p>
  } else if lacks.is_empty() {
    <p class="success"><Icon name={icons.check}/>" All that it grants reaches {buyer}."</p>
  } else if lacks == [:not_exclusive] {
    <p class="muted">"It all reaches {buyer}, but not all of it exclusively."</p>
  } else {
    <section class="finding">
      <h3>"What does reach {buyer}"</h3>
      <SharesList shares={delivered}/>
    </section>
  }
}

view Actions(contract: Contract) {
  <div class="row actions">
    <button on.click={dialogs.open(:contract(ContractDraft.of(contract)))}>
      <Icon name={icons.pencil}/>"Edit"
    </button>
    if contract.ended is none {
      <button on.click={dialogs.open(:ending(contract.number))}>
        <Icon name={icons.scissors}/>"End early"
      </button>
    } else {
      // The button stays if there's an earlier ending, which a double click mustn't take back too.
      <button on.click={if event.click_count <= 1 { reinstate(contract.number) }}>
        <Icon name={icons.rotate_ccw}/>"Reinstate"
      </button>
    }
    <button class="ghost end" on.click={delete(contract.number)}>
      <Icon name={icons.trash_2}/>"Delete"
    </button>
  </div>
}

fn delivered_by(contract: Contract) -> Shares {
  var shares = Shares.empty()
  for it in review.surveys_of(contract.elements) {
    shares.add(it.element, it.survey.delivered(contract))
  }

  shares
}

fn reinstate(number: Int) { _ = library.change_work(work => work.reinstate(number)) }

fn delete(number: Int) {
  if not library.change_work(work => work.remove_contract(number)) { return }
  library.offer_undo("Deleted contract #{number}.")
  focus.close_contract()
}
