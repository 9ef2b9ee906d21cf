// The diagram of the open work.
import ../state/library
import ./geometry
import ./pieces { Card, Label, Legend, Line }

pub view Diagram() {
  live wires = geometry.wires(library.work.parties, library.work.contracts)
  live bounds = geometry.bounds(library.work.parties, @wires)

  <div class="diagram">
    <div id="stage" class="stage" role="group" aria-label="Diagram">
      <div
        class="world"
        style.transform="translate({24.0 - @bounds.left}px, {24.0 - @bounds.top}px)"
      >
        <svg aria-hidden="true">
          for wire in @wires key wire.contract.number { <Line wire={wire}/> }
        </svg>
        for wire in @wires key wire.contract.number { <Label wire={wire}/> }
        for party in library.work.parties { <Card party={party}/> }
      </div>
    </div>
    <Legend/>
  </div>
}
