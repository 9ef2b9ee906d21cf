// Lists the clashes and the overreaching grants.
import icons { Icon }
import ../parts/badges { TroubleIcon }
import ../parts/rights_list { Caution, SharesList }
import ../parts/timeline { Timeline, Years }
import ../rules/problems { Problem }
import ../rules/story
import ../state/focus
import ../state/library
import ../state/review

pub view Problems() {
  if library.work.contracts.is_empty() {
    <div class="empty">
      <Icon name={icons.spline}/>
      <h2>"No contracts yet"</h2>
      <p>"Add a party, and then drag from the + on a seller's card to its buyer."</p>
    </div>
  } else if review.listed.is_empty() {
    <div class="empty">
      <Icon name={icons.shield_check}/>
      <h2>"The chain is sound"</h2>
      <p>"Every grant is backed all the way to the owner, and no exclusive is sold twice."</p>
    </div>
  }
  <ProblemCards shown={review.listed}/>
}

pub view ProblemCards(shown: [Problem]) {
  for problem in shown key problem.fault.id() { <ProblemCard problem={problem}/> }
}

view ProblemCard(problem: Problem) {
  (kind, contracts) = (problem.fault.kind(), problem.fault.contracts())
  numbers = contracts.map(contract => contract.number)

  <article
    class="problem"
    data-trouble={kind.trouble}
    on.pointerenter={focus.point_at(numbers)}
    on.pointerleave={focus.point_at([])}
  >
    <h3><TroubleIcon trouble={kind.trouble}/>{kind.heading}</h3>
    <p>{story.of(library.work, review.by_element, problem)}</p>
    <SharesList shares={problem.shares}/>
    if kind.trouble is :clash { <Caution about={problem.shares.all.map(it => it.rights)}/> }
    <div class="terms">
      for contract in contracts {
        <button class="link" on.click={focus.show_contract(contract.number)}>
          "#{contract.number} {library.work.name_of(contract.buyer)}"
        </button>
        <Timeline contract={contract} marks={review.marks([problem])}/>
      }
      <span></span>
      <Years/>
    </div>
  </article>
}
