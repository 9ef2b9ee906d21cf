// The things that the diagram is made of.
import icons { Icon }
import ../parts/badges { RoleIcon, TroubleIcon, VerdictIcon }
import ../rules/clearance { Verdict }
import ../rules/contract { Terms }
import ../rules/wording
import ../rules/work { Party }
import ../state/library
import ../state/review
import ./curve { Curve }
import ./geometry
import ./wiring { Wire }

// A card has a verdict while a question is being asked.
pub view Card(party: Party, verdict: Verdict?, ...button) {
  caption = caption_of(party)
  <div class="place" style.left="{party.x}px" style.top="{party.y}px">
    <button
      class="plain party role-{party.role.name}"
      aria-label={party.name}
      data-tip={
        if caption.size > 30 {
          "{party.name}: {caption}"
        } else if party.name.size > 16 {
          party.name
        } else {
          none
        }
      }
      ...
    >
      <span class="emblem"><RoleIcon role={party.role}/></span>
      <strong>{party.name}</strong>
      <small>{caption}</small>
    </button>
    if verdict is some(given) {
      <span class="flag" data-verdict={given}><VerdictIcon verdict={given}/></span>
    }
  </div>
}

fn caption_of(party: Party) -> Text {
  owned = library.work.elements.filter(element => element.owner == party.id)
  if owned.is_empty() { return party.role.label }
  if library.work.has_several_elements() {
    "Owns {wording.elements(owned)}"
  } else {
    "Owns the work"
  }
}

pub view Port(party: Party, ...button) {
  at = geometry.port(party)
  <div class="place" style.left="{at.x}px" style.top="{at.y}px">
    <button
      class="plain port"
      aria-label="New contract from {party.name}"
      data-tip="Drag to a buyer"
      ...
    >
      <Icon name={icons.plus}/>
    </button>
  </div>
}

pub view Line(wire: Wire, is_dim: Bool) {
  contract = wire.contract

  <g
    class="wire"
    class.exclusive={contract.terms.is_exclusive}
    class.ended={contract.ended is not none}
    class.dim={is_dim}
    data-number={contract.number}
    data-trouble={review.trouble_with(contract)}
  >
    <Arrow curve={wire.curve} terms={contract.terms}/>
    if wire.leader is some(start) {
      <line class="leader" x1={start.x} y1={start.y} x2={wire.label.x} y2={wire.label.y}/>
      <circle cx={start.x} cy={start.y} r="4" fill="currentColor"/>
    }
  </g>
}

pub view LooseWire(curve: Curve) {
  <g class="wire loose"><Arrow curve={curve} terms={Terms {}}/></g>
}

view Arrow(curve: Curve, terms: Terms) {
  <path class="line" d={curve.path()}/>
  <g transform="translate({curve.to.x} {curve.to.y}) rotate({curve.enters.degrees_inward})">
    <Arrowhead terms={terms}/>
  </g>
}

// A second head says that the right may travel further.
view Arrowhead(terms: Terms) {
  <path class="head" d="M 1 0 L -10 -6 L -10 6 Z"/>
  if terms.can_pass_on { <path class="head" d="M -8 0 L -19 -6 L -19 6 Z"/> }
}

pub view Label(wire: Wire, is_dim: Bool, ...button) {
  (contract, scope) = (wire.contract, wire.contract.scope)
  trouble = review.trouble_with(contract)
  elements = library.work.only_elements_of(contract).map(it => wording.elements(it))
  <div class="place" style.left="{wire.label.x}px" style.top="{wire.label.y}px">
    <button
      class="plain label"
      class.dim={is_dim}
      class.ended={contract.ended is not none}
      data-trouble={trouble}
      data-tip={if elements is some(names) and names.size > 24 { names } else { none }}
      aria-label="Contract {contract.number}"
      ...
    >
      <span class="tag">"#{contract.number}"</span>
      if elements is some(names) { <span class="covers">{names}</span> }
      <strong>{wording.brief(:territory, scope.territories)}</strong>
      <span>
        "{wording.brief(:language, scope.languages)} · {wording.brief(:format, scope.formats)}"
      </span>
      <span>{wording.brief_days(contract)}</span>
      if trouble is some(kind) { <span class="flag"><TroubleIcon trouble={kind}/></span> }
    </button>
  </div>
}

pub view Legend() {
  <ul class="legend" aria-label="Legend">
    <li><Sample terms={Terms { is_exclusive: true }}/>"Exclusive"</li>
    <li><Sample terms={Terms {}}/>"Non-exclusive"</li>
    <li><Sample terms={Terms { can_pass_on: true }}/>"May pass on"</li>
  </ul>
}

view Sample(terms: Terms) {
  <svg
    class="wire"
    class.exclusive={terms.is_exclusive}
    viewBox="-36 -8 38 16"
    width="32"
    aria-hidden="true"
  >
    <path class="line" d="M -35 0 L -6 0"/>
    <Arrowhead terms={terms}/>
  </svg>
}
