// What a party could still sell, without overreaching or clashing with anything.
import browser
import icons { Icon }
import time { Date }
import extra/data_table { column }
import ../forms/contract_draft { ContractDraft }
import ../forms/flaws { Flaw }
import ../forms/scope_draft { ScopeDraft }
import ../parts/element_ticks { ElementTicks }
import ../parts/entry_select { EntrySelect }
import ../parts/party_select { PartySelect }
import ../parts/territory_map { FilterMap }
import ../rules/block { Block }
import ../rules/catalog { Axis, everything }
import ../rules/contract { PartyId, Terms }
import ../rules/element { Element }
import ../rules/picks { Index }
import ../rules/wording
import ../state/dialogs
import ../state/element_choice { ElementChoice }
import ../state/library
import ./offers { Offer, Stock }

const columns = [
  column("territories", "Territories", cell_class: "wrap"),
  column("languages", "Languages", cell_class: "wrap"),
  column("formats", "Formats", cell_class: "wrap"),
  column("days", "Days", sortable: false),
  column("basis", "Can be sold as"),
  data_table.actions_column("Sell", width: 64),
]

pub view LeftToSell() {
  var chosen_seller: PartyId? = none
  var choice: ElementChoice? = none
  var from: Date? = library.today
  var territory: Index? = none
  var language: Index? = none
  var format: Index? = none

  live seller: PartyId = seller_or_default(@chosen_seller)
  live chosen = element_choice.surveys(@choice)
  live elements = @chosen.map(it => it.element)
  live among = Block {
    ..everything,
    languages: Axis.language.narrowed_to(@language),
    formats: Axis.format.narrowed_to(@format),
    first: (@from else library.today).day_number(),
  }

  live stock = Stock.of(@chosen, @seller, @among)
  live listed =
    @stock.offers(Block { ..@among, territories: Axis.territory.narrowed_to(@territory) })

  <div class="sheet">
    <div class="overview">
      <div class="controls">
        <label class="whole">
          "Seller" <PartySelect chosen={@seller} on.choose={@chosen_seller = value}/>
        </label>
        <ElementTicks
          ticked={@elements.map(it => it.id)}
          on.change={@choice = element_choice.of(value)}
        />
        <label>"Language" <EntrySelect axis={:language} only={edit @language}/></label>
        <label>"Format" <EntrySelect axis={:format} only={edit @format}/></label>
        <label>"From" <input type="date" value={edit @from}/></label>
        <button disabled={@listed.is_empty()} on.click={download(@listed, @elements)}>
          <Icon name={icons.download}/>"Download CSV"
        </button>
        <p class="whole muted">
          "Anything listed here can be sold to a new buyer without overreaching or clashing."
        </p>
      </div>
      <div class="stack"><FilterMap shades={@stock.shades()} only={edit @territory}/></div>
    </div>
    <OfferTable seller={@seller} elements={@elements} listed={@listed}/>
  </div>
}

view OfferTable(seller: PartyId, elements: [Element], listed: List<Offer>) {
  live table = data_table.table(offers.rows(listed), row => "{row.position}", columns)

  <data_table.Table
    table={@table}
    label="Left to sell"
    class="in-pane"
    empty={
      if elements.is_empty() {
        Flaw.no_element.sentence()
      } else {
        "{library.work.name_of(seller)} has nothing here to sell."
      }
    }
  >
    view cell(row, field) {
      match field {
        "actions" => <button class="small" on.click={sell(seller, elements, listed[row.position])}>
          "Sell"
        </button>
        else => "{@table.cell_text(row, field)}"
      }
    }
  </data_table.Table>
  if @table.page_count > 1 { <data_table.Footer table={@table}/> }
}

// It's usually the media group that does the selling.
fn seller_or_default(chosen: PartyId?) -> PartyId {
  parties = library.work.parties
  parties.first_where(it => it.id == chosen)?.id
    else parties.first_where(it => it.role is :group)?.id
    else library.work.first_owner()
}

fn sell(seller: PartyId, chosen: [Element], offer: Offer) {
  terms = Terms { is_exclusive: offer.is_exclusive }
  elements = chosen.map(element => element.id)
  dialogs.open(:contract(ContractDraft {
    seller,
    elements,
    scope: ScopeDraft.of(offer.block),
    terms,
  }))
}

fn download(listed: [Offer], chosen: [Element]) {
  names = if library.work.has_several_elements() { some(wording.elements(chosen)) } else { none }
  Files.download(File([offers.to_csv(offers.rows(listed), names)], "left-to-sell.csv"))
}
