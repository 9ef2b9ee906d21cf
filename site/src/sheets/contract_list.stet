// Every contract in a table, with its term on a timeline.
import fields { Fields }
import time { Date }
import extra/data_table { column }
import ../parts/badges { TroubleIcon }
import ../parts/timeline { Timeline, Years }
import ../rules/contract { Contract }
import ../rules/wording
import ../state/focus
import ../state/library
import ../state/review

data ContractRow {
  number: Int,
  parties: Text,
  terms: Text,
  elements: Text,
  territories: Text,
  uses: Text,
  start: Date,
}

ContractRow is Fields

const columns = [
  column("number", "No.", width: 72),
  column("parties", "Seller and buyer", cell_class: "wrap", also_shows: ["terms"]),
  column("territories", "Rights", cell_class: "wrap", also_shows: ["elements", "uses"]),
  column("start", "Term", searchable: false),
]

pub view ContractList() {
  live table = data_table.table(
    library.work.contracts.map(row_of),
    row => "{row.number}",
    columns,
    default_sort: "number",
  )

  <div class="sheet">
    <div class="row">
      <data_table.Search table={@table} label="Search contracts"/>
      <small class="muted end">
        "The dotted line is today, and hatching marks the days in trouble."
      </small>
    </div>
    <data_table.Table
      table={@table}
      label="Contracts"
      class="in-pane"
      empty="There are no contracts yet."
    >
      view cell(row, field) {
        contract = library.work.contract(row.number) else return
        match field {
          "number" => <Number contract={contract}/>
          "parties" => <div class="lines">
            <button
              class="link"
              aria-current={focus.contract == contract}
              on.click={focus.show_contract(row.number)}
            >
              {row.parties}
            </button>
            <small>{row.terms}</small>
          </div>
          "territories" => <div class="lines">
            if not row.elements.is_empty() { <strong>{row.elements}</strong> }
            {row.territories}
            <small>{row.uses}</small>
          </div>
          else => <Term contract={contract}/>
        }
      }
    </data_table.Table>
    if @table.page_count > 1 { <data_table.Footer table={@table}/> }
  </div>
}

view Number(contract: Contract) {
  if review.trouble_with(contract) is some(trouble) {
    <span class="trouble" data-trouble={trouble} role="img" aria-label={trouble.name}>
      <TroubleIcon trouble={trouble}/>
    </span>
  }
  " #{contract.number}"
}

view Term(contract: Contract) {
  <div class="lines term">
    <small>
      {wording.days(contract.scope)}
      if contract.ended is some(day) { ", ended from {wording.day(day)}" }
    </small>
    <Timeline contract={contract} marks={review.marks(review.problems_of(contract))}/>
    <Years/>
  </div>
}

fn row_of(contract: Contract) -> ContractRow {
  ContractRow {
    number: contract.number,
    parties: "{library.work.name_of(contract.seller)} → {library.work.name_of(contract.buyer)}",
    terms: wording.terms(contract.terms),
    elements: wording.elements(library.work.only_elements_of(contract) else []),
    territories: wording.name(:territory, contract.scope.territories),
    uses: wording.uses(contract.scope),
    start: Date.from_day_number(contract.scope.first),
  }
}
