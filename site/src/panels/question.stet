// Asks whether a party may run the work, and explains the answer.
import ../forms/day_field { DayField }
import ../forms/picks_field { PicksField }
import ../parts/badges { VerdictIcon }
import ../parts/element_ticks { ElementTicks }
import ../parts/party_select { PartySelect }
import ../parts/rights_list { Caution, ElementNames, RightsList, SharesList }
import ../rules/catalog { Axis }
import ../rules/clearance { Obstacle, Verdict }
import ../rules/contract { to_sell_exclusively }
import ../rules/findings { Findings, Shares }
import ../rules/joint { JointAnswer }
import ../rules/rights { Rights }
import ../rules/survey { Survey }
import ../rules/wording
import ../state/focus
import ../state/library
import ../state/question

pub view Question() {
  draft = question.draft

  <div class="asking">
    <div class="sentence">
      "May "
      <PartySelect aria-label="Party" chosen={focus.party.id} on.choose={focus.show_party(value)}/>
      " run it in…"
    </div>
    <div class="scope">
      for axis in Axis.all {
        <PicksField
          id="ask-{picks_field.id_of(axis)}"
          axis={axis}
          scope={draft}
          on.change={question.change(it => it.picks(axis) = value)}
          on.type={question.note_unpicked(axis, value)}
        />
      }
      <DayField
        id="ask-first"
        label="On"
        entry={draft.first}
        on.change={question.change(it => it.first = value)}
      />
      <DayField
        id="ask-last"
        label="Through (optional)"
        entry={draft.last}
        on.change={question.change(it => it.last = value)}
      />
    </div>
    <ElementTicks
      ticked={question.chosen.map(it => it.element.id)}
      on.change={question.tick(value)}
    />
  </div>
  if question.answer is some(answer) {
    <Explanation answer={answer}/>
  } else {
    <p class="alert" role="status">{question.advice}</p>
  }
}

view Explanation(answer: JointAnswer) {
  verdict = answer.verdict

  <p class="verdict" role="status" data-verdict={verdict}>
    <VerdictIcon verdict={verdict}/>
    {headline(verdict, focus.party.name)}
  </p>
  if verdict is not :yes and answer.by_element.size > 1 {
    <p class="alone">
      if answer.alone.is_empty() {
        "None of these elements would get a yes alone."
      } else {
        "{wording.elements(answer.alone)} alone may run."
      }
    </p>
  }
  for (heading, shares) in reasons(answer) key heading {
    <section class="finding blocked">
      <h3>{heading}</h3>
      <SharesList shares={shares}/>
    </section>
  }
  if not answer.clear.is_empty() {
    <section class="finding clear">
      <h3>"Clear to run"</h3>
      <ElementNames elements={answer.by_element.map(it => it.0)}/>
      <RightsList rights={answer.clear}/>
      <Caution about={[answer.clear]}/>
    </section>
  }
  if not question.suppliers.is_empty() {
    <section class="finding">
      <h3>"The rights come through"</h3>
      <ul class="route">
        for (contract, elements) in question.suppliers key contract.number {
          <li>
            <button class="link" on.click={focus.show_contract(contract.number)}>
              {library.work.describe(contract)}
            </button>
            if library.work.has_several_elements() {
              " " <small class="muted">{wording.elements(elements)}</small>
            }
          </li>
        }
      </ul>
    </section>
  }
}

fn headline(verdict: Verdict, name: Str) -> Text {
  match verdict {
    :yes => "Yes, {name} may run it."
    :in_part => "Only in part."
    :disputed => "Not safely. It's disputed."
    :no => "No, {name} may not run it."
  }
}

// What's in the way, under a heading for each reason.
fn reasons(answer: JointAnswer) -> List<(Text, Shares)> {
  var found = Findings<Text>()
  for (element, given) in answer.by_element {
    found.add("These don't reach {focus.party.name}", element, given.not_held)
  }

  for at, (element, given) in answer.by_element {
    survey = question.chosen[at].survey
    found.add_each(element, given.obstacles.flat_map(it => explain(survey, it)))
  }

  found.list() + question.unclear_pairs.map(((pair, shares)) => {
    ("Order unclear between #{pair.0.number}, #{pair.1.number} and a buy-back", shares)
  })
}

// An exclusive that overreaches is in the way too, but its buyer doesn't hold it.
fn explain(survey: Survey, obstacle: Obstacle) -> List<(Text, Rights)> {
  Obstacle { contract, rights } = obstacle
  (buyer, number) = (library.work.name_of(contract.buyer), contract.number)
  if contract.seller == focus.party.id { return [("Signed away to {buyer}, in #{number}", rights)] }
  backed = survey.held(contract.seller, to_sell_exclusively)
  [
    ("Exclusive to {buyer}, under #{number}", rights.shared_with(backed)),
    (
      "Promised to {buyer} alone in #{number}, by a seller with no exclusive to give",
      rights.without(backed),
    ),
  ]
}
