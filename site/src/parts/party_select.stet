// Selects of the open work's parties.
import ../rules/contract { PartyId }
import ../state/library

pub view PartySelect(chosen: PartyId, on.choose: PartyId, ...select) {
  <select value={chosen} on.change={on.choose(value)} ...><Options/></select>
}

pub view OptionalPartySelect(edit chosen: PartyId?) {
  <select value={edit @chosen}><option value="">"Choose…"</option><Options/></select>
}

view Options() {
  for party in library.work.parties { <option value={party.id}>{party.name}</option> }
}
