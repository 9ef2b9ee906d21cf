// The shape of a wire.
import ./geometry { Area, Point, label_height, label_width }

pub const arrow_length = 26.0

// The drop in which a wire turns into a lane, or out of it.
const turn_length = 50.0

// A bend is tried against the cards at dots this far apart, or further if it's very long.
const dot_gap = 8.0
const most_dots = 200

// `outward` is the way out of the card, where down is positive.
pub table Edge | outward: F64 | degrees_inward: Int {
  top          | -1.0         | 90
  bottom       | 1.0          | 270
}

pub type Shape =
  | direct
  | with_run                   // It ends in a straight run, which carries its label.
  | bowed(labels_aside: F64)   // It makes room for others between the same two cards.
  | hanging(labels_down: F64)  // It hangs under two cards that are level.

  // It goes straight through a label above its lower card, and may come down a lane to get there.
  | through(label: Point, lane: F64?)

// A wire leaves one card and enters another at right angles.
pub data Curve { from: Point, leaves: Edge, to: Point, enters: Edge, shape: Shape }

// The two ends of a Bézier curve, and the two points that steer it between them.
type Bend = [Point; 4]

// A wire that's still being drawn.
pub fn Curve.loose(from: Point, tip: Point) -> Curve {
  enters = if tip.y > from.y { Edge.top } else { Edge.bottom }
  Curve { from, leaves: :bottom, to: tip, enters, shape: :direct }
}

pub fn Curve.path(self) -> Text {
  bends = @bends().map(bend => "C {bend[1..].map(spell).join(" ")}")
  "M {spell(@from)} {bends.join(" ")} L {spell(@to)}"
}

// A point on the curved part, from 0 at its start to 1 at its end.
pub fn Curve.at(self, share: F64) -> Point {
  bends = @bends()
  along = share * F64(bends.size)
  index = along.floor().to_int_clamped(0, bends.size - 1)
  point_on(bends[index], along - F64(index))
}

// This is for a wire that goes up or down, each of whose bends keeps between its own ends.
pub fn Curve.passes_under(self, areas: [Area]) -> Bool {
  @bends().any(bend => {
    (start, end) = (bend[0], bend[3])
    near = areas.filter(it => {
      it.top <= max(start.y, end.y)
        and min(start.y, end.y) <= it.bottom
        and it.left <= max(start.x, end.x)
        and min(start.x, end.x) <= it.right
    })

    if near.is_empty() { return false }
    count = (start.distance_to(end) / dot_gap).to_int_clamped(1, most_dots)
    for at in 0..=count {
      dot = point_on(bend, F64(at) / F64(count))
      if near.any(it => it.has(dot)) { return true }
    }

    false
  })
}

// There's room to turn into a lane and out of it again, above this label.
pub fn Curve.can_take_a_lane_to(self, label: Point) -> Bool {
  label.y - label_height / 2.0 - min(@from.y, @to.y) > 2.0 * turn_length
}

// Where a label sits if it's just behind the arrowhead.
pub fn Curve.behind_arrow(self) -> Point { @before_end(arrow_length + label_height / 2.0) }

fn Curve.before_end(self, distance: F64) -> Point { @to.moved(0.0, @enters.outward * distance) }

fn Curve.bends(self) -> List<Bend> {
  end = @before_end(arrow_length)
  match @shape {
    :direct => [swerve(@from, end)]
    :with_run => {
      run = ((end.y - @from.y).abs() - 40.0).clamp(0.0, label_height + 4.0)
      [swerve(@from, @before_end(arrow_length + run))]
    }
    :bowed(labels_aside) => {
      halfway = Point { x: (@from.x + end.x) / 2.0, y: (@from.y + end.y) / 2.0 }
      widest = halfway.moved(labels_aside * label_width * 0.8, 0.0)
      [swerve(@from, widest), swerve(widest, end)]
    }
    :hanging(labels_down) => {
      low = max(@from.y, end.y) + 50.0 + labels_down * label_height * 1.7
      [[@from, Point { ..@from, y: low }, Point { ..end, y: low }, end]]
    }
    :through(label, lane) => {
      (top, bottom) = (label.moved(0.0, -label_height / 2.0), label.moved(0.0, label_height / 2.0))
      var turns: List<Point> = [top, bottom]
      if lane is some(x) {
        turns = [
          Point { x, y: min(@from.y, @to.y) + turn_length },
          Point { x, y: top.y - turn_length },
        ] + turns
      }

      if @enters is :bottom { turns.reverse() }
      points = [@from] + turns + [end]
      List.filled_by(points.size - 1, at => swerve(points[at], points[at + 1]))
    }
  }
}

// An S that's upright at both ends.
fn swerve(from: Point, to: Point) -> Bend {
  pull = (to.y - from.y) * 0.7
  [from, from.moved(0.0, pull), to.moved(0.0, -pull), to]
}

fn point_on(bend: Bend, share: F64) -> Point {
  (t, u) = (share, 1.0 - share)
  var sum = Point { x: 0.0, y: 0.0 }
  for at, weight in [u * u * u, 3.0 * u * u * t, 3.0 * u * t * t, t * t * t] {
    sum = sum.moved(bend[at].x * weight, bend[at].y * weight)
  }

  sum
}

fn spell(point: Point) -> Text { "{point.x.to_fixed(1)} {point.y.to_fixed(1)}" }
