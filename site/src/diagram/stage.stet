// The diagram's state: where it's looked at from, and what the pointer is holding.
import extra/gestures { Motion, Placement }
import ../rules/contract { PartyId }
import ../rules/work { Party }
import ../state/dialogs
import ../state/library
import ./arrange
import ./camera
import ./curve { Curve }
import ./geometry { Point }
import ./wiring

// A dragged card is only saved when it's let go, so a drag is one step to undo.
type Grip = nothing | card(PartyId, Point) | wire(seller: PartyId, tip: Point)

var frame = (900.0, 700.0)
var pointers = gestures.Pointers.new()
var grip = Grip.nothing
var was_tap = true

// Until the person moves the picture, there's none, and the whole diagram is kept in view.
var chosen_placement: Placement? = none

pub live parties: List<Party> = library.work.parties.map(party => {
  if @grip is :card(id, at) and id == party.id { geometry.placed(party, at) } else { party }
})

pub live wires = wiring.wires(@parties, library.work.contracts)

pub live placement: Placement = @chosen_placement else camera.fitting(
  geometry.bounds(@parties, @wires.map(wire => wire.label)),
  @frame.0,
  @frame.1,
  library.work.has_several_elements(),
)

pub live is_fitted = @chosen_placement is none

// The wire that's being drawn, and the party that it would end at.
pub live loose_wire: Curve? = if @grip is :wire(id, tip)
    and library.work.party(id) is some(seller) {
  Curve.loose(geometry.port(seller), tip)
} else {
  none
}

pub live target: PartyId? = if @grip is :wire(seller, tip) {
  @parties.last_where(it => it.id != seller and geometry.card_area(it).has(tip))?.id
} else {
  none
}

task fit_each_work {
  restart on library.work.id

  fit()
}

pub fn fit() { @chosen_placement = none }

pub fn tidy() {
  _ = library.change_work(work => for party in arrange.tidied(work) { work.put_party(party) })
  fit()
}

pub fn resize(width: F64, height: F64) { @frame = (width, height) }

pub fn follow(motion: Motion) { @chosen_placement = camera.moved(@placement, motion) }

pub fn zoom(scale: F64) {
  follow(Motion { x: @frame.0 / 2.0, y: @frame.1 / 2.0, scale })
}

// The arrow keys pan, and + and - zoom, while the stage itself has the focus.
pub fn steer(event: KeyEvent) {
  motion = gestures.key(event, @frame.0, @frame.1) else return
  event.prevent_default()
  follow(motion)
}

// A card hears a press before the stage does.
pub fn grab_card(party: Party, event: PointerEvent) {
  if event.button == 0 and @pointers.count() == 0 {
    @grip = :card(party.id, geometry.middle(party))
  }
}

pub fn grab_wire(seller: Party, event: PointerEvent) {
  if event.button == 0 and @pointers.count() == 0 {
    @grip = :wire(seller.id, geometry.port(seller))
  }
}

pub fn press(event: PointerEvent) {
  if event.button != 0 { return }
  @pointers.press(event)

  // A second finger turns a drag into a pinch.
  if @pointers.count() > 1 { @grip = :nothing }
}

pub fn move(event: PointerEvent) {
  motion = @pointers.move(event) else return
  match copy @grip {
    :nothing => follow(motion)
    :wire(seller, _) => {
      (x, y) = @placement.point_under(event.x, event.y)
      @grip = :wire(seller, Point { x, y })
    }
    :card(id, at) => {
      hold_still()
      scale = @placement.scale
      @grip = :card(id, at.moved(motion.dx / scale, motion.dy / scale))
    }
  }
}

pub fn lift(event: PointerEvent) {
  @was_tap = @pointers.lift(event)
  buyer = copy @target
  match replace(edit @grip, :nothing) {
    :card(id, at) if not @was_tap => put_card(id, at)
    :wire(seller, _) if buyer is not none => dialogs.write_contract(seller, buyer)
    else => {}
  }
}

// The browser ends a drag with a click, which is to be ignored. A key's click has no count.
pub fn has_dragged(click: PointerEvent) -> Bool { click.click_count > 0 and not @was_tap }

pub fn cancel(event: PointerEvent) {
  @pointers.cancel(event)
  @grip = :nothing
}

// Puts back whatever is held. Returns false if nothing was.
pub fn let_go() -> ignorable Bool {
  @pointers = gestures.Pointers.new()
  replace(edit @grip, :nothing) is not :nothing
}

// The arrow keys move a card that has the focus.
pub fn nudge(party: Party, event: KeyEvent) {
  (dx, dy) = match event.key {
    "ArrowLeft" => (-20.0, 0.0)
    "ArrowRight" => (20.0, 0.0)
    "ArrowUp" => (0.0, -20.0)
    "ArrowDown" => (0.0, 20.0)
    else => return
  }

  event.prevent_default()
  hold_still()
  put_card(party.id, geometry.middle(party).moved(dx, dy))
}

fn put_card(id: PartyId, at: Point) {
  party = geometry.placed(library.work.party(id) else return, at)
  _ = library.change_work(work => work.put_party(party))
}

// Fitting the picture while a card moves would slide it out from under the pointer.
fn hold_still() { @chosen_placement = @placement }
