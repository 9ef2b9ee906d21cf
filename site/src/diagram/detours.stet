// Keeps wires apart where several come down to one card, and takes them round cards in their way.
import ./curve { Curve, arrow_length }
import ./geometry {
  Area, Point, card_height, card_width, column_width, label_height, label_pitch, most_in_a_row,
}

// The drop in which wires that have fanned out come together again.
const gathering_length = 44.0

// The lanes that a wire may take, in columns from its label toward its upper card, the best first.
const lane_columns: List<F64> = [0.5, -0.5, 1.5, -1.5]

// Wires that share a lane keep this far to one side of its middle, in turn.
const lane_shifts: List<F64> = [0.0, -7.0, 7.0]

// A wire as its lower card sees it. `rises` says how far each of the wires at that edge goes up,
// and `rank` is this one's place among them.
pub data Descent { curve: Curve, card: Point, rank: Int, rises: List<F64>, other_cards: List<Area> }

pub fn label_columns(count: Int) -> Int { count.clamp(1, most_in_a_row) }

fn label_rows(count: Int) -> Int { count.ceil_div(most_in_a_row) }

// How far a card has to be below the others, for this many labels to stand above it.
pub fn rise_to_fan_out(count: Int) -> F64 { 200.0 + F64(label_rows(count)) * label_pitch }

pub fn planned(descents: [Descent]) -> List<Curve> {
  var curves = descents.map(it => it.curve), labels = List<Area>(), lanes = List<F64>()
  for at, descent in descents {
    if descent.is_level() or not descent.can_fan_out() { continue }
    curves[at].shape = :through(descent.label(), none)

    // Few labels are wider than a card, and a lane has to fit between two of them.
    labels.push(Area.around(descent.label(), card_width, label_height))
  }

  for at, descent in descents {
    if descent.is_level() { continue }
    label = descent.label()
    in_the_way = descent.other_cards + labels.filter(it => not it.has(label))
    curves[at] = round(curves[at], label, in_the_way, edit lanes)
  }

  curves
}

fn Descent.is_level(self) -> Bool { @curve.leaves == @curve.enters }

// Its place among the labels that stand side by side above the card.
fn Descent.label(self) -> Point {
  rows = label_rows(@rises.size)
  column = F64(@rank / rows) - F64((@rises.size - 1) / rows) / 2.0
  gathering = if @rises.size > 1 { gathering_length } else { 0.0 }
  up = (card_height + label_height) / 2.0 + arrow_length + gathering
  @card.moved(column * column_width, -up - F64(@rank % rows) * label_pitch)
}

// Tidy leaves this room.
fn Descent.can_fan_out(self) -> Bool {
  rise = rise_to_fan_out(@rises.size)
  width = F64(label_columns(@rises.size)) * column_width
  room = Area.around(@card.moved(0.0, (card_height - rise) / 2.0), width, rise - card_height)
  @rises.size > 1
    and @rises.all(it => it >= rise)
    and @other_cards.all(it => it.overlap(room) == 0.0)
}

// A wire that passes under a card or a label seems to belong to it. So it comes down a lane to its
// own label instead, if one is clear. `lanes` has the one that each earlier wire took.
fn round(curve: Curve, label: Point, in_the_way: [Area], edit lanes: List<F64>) -> Curve {
  if not curve.can_take_a_lane_to(label) or not curve.passes_under(in_the_way) { return curve }
  upper = if curve.enters is :top { curve.from } else { curve.to }
  step = if upper.x < label.x { -column_width } else { column_width }
  for lane in lane_columns.map(columns => label.x + columns * step) {
    x = lane + lane_shifts[lanes.count(it => it == lane) % lane_shifts.size]
    detour = Curve { ..curve, shape: :through(label, x) }
    if not detour.passes_under(in_the_way) {
      lanes.push(lane)
      return detour
    }
  }

  curve
}
