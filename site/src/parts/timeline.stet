// A contract's term as a bar, with the days that are in trouble marked on it.
import ../rules/contract { Contract }
import ../rules/problems { Trouble }
import ../rules/rights { Rights }
import ../state/library
import ./calendar { Calendar, Stretch }

live shown = Calendar.around(library.work.contracts, library.today)

pub view Timeline(contract: Contract, marks: [(Trouble, Rights)]) {
  <div class="track" aria-hidden="true">
    for (year, left) in @shown.marks() key year { <i class="year-line" style.left="{left}%"></i> }
    <Bar class="written" stretch={@shown.stretch(contract.scope.first, contract.scope.last)}/>
    for i, stretch in @shown.stretches(contract.promised()) key i {
      <Bar class="term" class.exclusive={contract.terms.is_exclusive} stretch={stretch}/>
    }
    for i, (trouble, rights) in marks key i {
      for j, stretch in @shown.stretches(rights) key j {
        <Bar class="mark" data-trouble={trouble} stretch={stretch}/>
      }
    }
    <i class="today" style.left="{@shown.position(library.today.day_number())}%"></i>
  </div>
}

pub view Years() {
  <div class="years" aria-hidden="true">
    for (year, left) in @shown.marks() key year { <span style.left="{left}%">"{year}"</span> }
  </div>
}

view Bar(stretch: Stretch, ...i) {
  <i style.left="{stretch.left.round_to(2)}%" style.width="{stretch.width.round_to(2)}%" ...></i>
}
