// Lists the clashes and the overreaching grants.
import icons { Icon }
import ../parts/badges { TroubleIcon }
import ../parts/rights_list { Caution, RightsList }
import ../parts/timeline { Timeline, Years }
import ../rules/clash { Clash }
import ../rules/contract { Contract }
import ../rules/overreach { Overreach }
import ../rules/rights { Rights }
import ../rules/story { Story }
import ../state/focus
import ../state/library
import ../state/review { Trouble }

pub view Problems() {
  if library.work.contracts.is_empty() {
    <div class="empty">
      <Icon name={icons.spline}/>
      <h2>"No contracts yet"</h2>
      <p>"Add a party, and then drag from the + on a seller's card to its buyer."</p>
    </div>
  } else if review.clashes.is_empty() and review.overreaches.is_empty() {
    <div class="empty">
      <Icon name={icons.shield_check}/>
      <h2>"The chain is sound"</h2>
      <p>"Every grant is backed all the way to the owner, and no exclusive is sold twice."</p>
    </div>
  }
  <ProblemCards clashes={review.clashes} overreaches={review.overreaches}/>
}

pub view ProblemCards(clashes: [Clash], overreaches: [Overreach]) {
  for clash in clashes key (clash.first.number, clash.second.number) {
    <Problem
      trouble={:clash}
      told={story.of_clash(library.work, review.survey, clash)}
      contracts={[clash.first, clash.second]}
      rights={clash.rights}
    />
  }
  for found in overreaches key (found.contract.number, found.lack) {
    <Problem
      trouble={:overreach}
      told={story.of_overreach(library.work, found)}
      contracts={[found.contract]}
      rights={found.rights}
    />
  }
}

view Problem(trouble: Trouble, told: Story, contracts: [Contract], rights: Rights) {
  numbers = contracts.map(contract => contract.number)

  <article
    class="problem"
    data-trouble={trouble}
    on.pointerenter={focus.point_at(numbers)}
    on.pointerleave={focus.point_at([])}
  >
    <h3><TroubleIcon trouble={trouble}/>{told.heading}</h3>
    <p>{told.sentence}</p>
    <RightsList rights={rights}/>
    if trouble is :clash { <Caution rights={rights}/> }
    <div class="terms">
      for contract in contracts {
        <button class="link" on.click={focus.show_contract(contract.number)}>
          "#{contract.number} {library.work.name_of(contract.buyer)}"
        </button>
        <Timeline contract={contract} marks={[(trouble, rights)]}/>
      }
      <span></span>
      <Years/>
    </div>
  </article>
}
