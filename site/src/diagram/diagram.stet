// The diagram of the open work.
import page
import extra/gestures
import extra/zoomable/buttons
import ../rules/contract { PartyId }
import ../rules/work { Party }
import ../state/dialogs
import ../state/focus
import ../state/library
import ../state/question
import ../state/spotlight
import ./camera
import ./pieces { Card, Label, Legend, Line, LooseWire, Port }
import ./stage
import ./wiring { Wire }

pub view Diagram() {
  task measure {
    await page.watch_rect("#stage", frame => {
      if frame is some(box) { stage.resize(box.width, box.height) }
    })
  }

  <div class="diagram">
    <div
      id="stage"
      role="group"
      aria-label="Diagram"
      tabindex="0"
      on.keydown={stage.steer(event)}
      on.pointerdown={stage.press(event)}
      on.pointermove={stage.move(event)}
      on.pointerup={stage.lift(event)}
      on.pointercancel={stage.cancel(event)}
      on.contextmenu={stage.let_go()}
      on.wheel.prevent={stage.follow(gestures.wheel(event))}
    >
      <World/>
    </div>
    <p class="hint wide-only">
      "Click a party or a contract to look into it. Drag from a + to wire a new contract."
    </p>
    if library.work.has_several_elements() { <Highlight/> }
    <Legend/>
    <buttons.Buttons
      can_zoom_in={stage.placement.scale < camera.most_scale}
      can_zoom_out={not stage.is_fitted}
      on.zoom={if value == 0.0 { stage.fit() } else { stage.zoom(value.sqrt()) }}
    />
  </div>
}

view Highlight() {
  <select
    class="highlight"
    aria-label="Highlight"
    value={spotlight.element}
    on.change={spotlight.highlight(value)}
  >
    <option value="">"No highlight"</option>
    for element in library.work.elements {
      <option value={element.id}>"Highlight {element.name}"</option>
    }
  </select>
}

view World() {
  place = stage.placement

  <div class="world" style.transform="translate({place.x}px, {place.y}px) scale({place.scale})">
    <svg aria-hidden="true">
      for wire in stage.wires key wire.contract.number {
        <Line wire={wire} is_dim={spotlight.is_dim(wire.contract)}/>
      }
    </svg>
    for wire in stage.wires key wire.contract.number { <WireLabel wire={wire}/> }
    for party in stage.parties { <PartyCard party={party}/> }
    if stage.loose_wire is some(curve) { <svg aria-hidden="true"><LooseWire curve={curve}/></svg> }
  </div>
}

// An empty `on.pointermove` keeps the pointer on a piece while it's pressed, and so keeps its
// click.
view PartyCard(party: Party) {
  <Card
    party={party}
    verdict={if focus.panel is :question { question.verdict_for(party.id) } else { none }}
    class.target={stage.target == party.id}
    aria-pressed={
      focus.contract is none and focus.panel is not :problems and focus.party.id == party.id
    }
    on.click={if not stage.has_dragged(event) { choose(party.id) }}
    on.pointerdown={stage.grab_card(party, event)}
    on.pointermove={}
    on.keydown={stage.nudge(party, event)}
  />
  <Port
    party={party}
    on.click={if not stage.has_dragged(event) { dialogs.write_contract(party.id, none) }}
    on.pointerdown={stage.grab_wire(party, event)}
    on.pointermove={}
  />
}

view WireLabel(wire: Wire) {
  <Label
    wire={wire}
    is_dim={spotlight.is_dim(wire.contract)}
    aria-pressed={focus.contract == wire.contract}
    on.click={if not stage.has_dragged(event) { focus.show_contract(wire.contract.number) }}
    on.pointerdown={}
    on.pointermove={}
  />
}

fn choose(party: PartyId) {
  if focus.panel is :question { question.turn_to(party) } else { focus.show_party(party) }
}
