// What one party actually holds.
import icons { Icon }
import ../parts/party_select { PartySelect }
import ../parts/rights_list { SharesList }
import ../parts/territory_map { FilterMap, Shade, Tone }
import ../rules/block { Block }
import ../rules/catalog { Axis, everything }
import ../rules/contract { PartyId }
import ../rules/findings { Findings }
import ../rules/holdings { Holding, Standing }
import ../rules/holdings_map
import ../rules/picks { Index }
import ../rules/rights { Rights }
import ../rules/territories
import ../rules/work { Party }
import ../state/dialogs
import ../state/focus
import ../state/library
import ../state/review

table tone_of(standing: Standing) -> Tone {
  :exclusive                  => :full
  :shared or :granted_back    => :part
  :disputed or :order_unclear => :disputed
  :signed_away                => :spent
}

pub view Holdings() {
  <div class="row chooser">
    <PartySelect aria-label="Party" chosen={focus.party.id} on.choose={focus.show_party(value)}/>
    <button
      class="ghost icon"
      aria-label="Edit party"
      data-tip="Edit party"
      on.click={dialogs.open(:party(focus.party.id))}
    >
      <Icon name={icons.pencil}/>
    </button>
    if not library.work.is_owner(focus.party.id) {
      <button
        class="ghost icon"
        aria-label="Remove party"
        data-tip="Remove party"
        on.click={remove(copy focus.party)}
      >
        <Icon name={icons.trash_2}/>
      </button>
    }
  </div>
  <Held key={focus.party.id}/>
}

view Held() {
  var only: Index? = none
  live held = review.by_element
    .flat_map(one => holdings.of(one.survey, focus.party.id).map(it => (one.element, it)))
    .sorted_by(it => (Int(it.1.standing), not it.1.can_pass_on))
  live shown = Rights.of(Block { ..everything, territories: Axis.territory.narrowed_to(@only) })
  live listed = {
    var found = Findings<(Standing, Text)>()
    for (element, holding) in @held {
      subject = (holding.standing, heading(holding, element.owner))
      found.add(subject, element, holding.rights.shared_with(@shown))
    }

    found.list()
  }

  <FilterMap shades={shades(@held.map(it => it.1))} only={edit @only}/>
  for ((standing, words), shares) in @listed key words {
    <section class="finding {standing.name}">
      <h3>{words}</h3>
      <SharesList shares={shares}/>
    </section>
  }
  if @listed.is_empty() {
    <p class="muted">
      "No rights reach {focus.party.name}{if @only is none { "" } else { " there" }}."
    </p>
  }
}

fn remove(party: Party) {
  count = library.work.contracts.count(it => it.seller == party.id or it.buyer == party.id)
  if not library.change_work(work => work.remove_party(party.id)) { return }
  with_it = if count == 0 { "" } else { " and its {count.with_noun("contract", "contracts")}" }
  library.offer_undo("Removed {party.name}{with_it}.")

  // Otherwise a second click would remove whichever party is shown next.
  focus.show_panel(:problems)
}

fn heading(holding: Holding, owner: PartyId) -> Text {
  match holding.standing {
    :disputed => "Disputed by someone else's exclusive"
    :order_unclear => "Disputed, since the order of a buy-back is unclear"
    :granted_back => "Sold exclusively, and granted back"
    :signed_away => "Signed away exclusively"
    :exclusive if focus.party.id == owner => "Owned outright"
    else =>
      "{holding.standing.label}, {if holding.can_pass_on { "may pass on" } else { "own use only" }}"
  }
}

fn shades(held: [Holding]) -> List<Shade> {
  List.filled_by(
    territories.all.size,
    index => match holdings_map.mark(held, index, library.today.day_number()) {
      :held(standing) => Shade { tone: tone_of(standing), meaning: standing.label }
      :no_longer_held => Shade { tone: :past, meaning: "No longer held" }
      :nothing_held => Shade { tone: :blank, meaning: "Nothing held" }
    },
  )
}
