// The shape of a wire.
import ./geometry { Point, label_height, label_width }

const arrow_length = 26.0

// `outward` is the way out of the card, where down is positive.
pub table Edge | outward: F64 | degrees_inward: Int {
  top          | -1.0         | 90
  bottom       | 1.0          | 270
}

pub type Shape =
  | direct
  | with_run                   // It ends in a straight run, which carries its label.
  | bowed(labels_aside: F64)   // It makes room for others between the same two cards.
  | hanging(labels_down: F64)  // It hangs under two cards that are level.

// A wire leaves one card and enters another at right angles.
pub data Curve { from: Point, leaves: Edge, to: Point, enters: Edge, shape: Shape }

// The two ends of a Bézier curve, and the two points that steer it between them.
type Bend = [Point; 4]

// A wire that's still being drawn.
pub fn Curve.loose(from: Point, tip: Point) -> Curve {
  enters = if tip.y > from.y { Edge.top } else { Edge.bottom }
  Curve { from, leaves: :bottom, to: tip, enters, shape: :direct }
}

pub fn Curve.path(self) -> Text {
  bends = @bends().map(bend => "C {bend[1..].map(spell).join(" ")}")
  "M {spell(@from)} {bends.join(" ")} L {spell(@to)}"
}

// A point on the curved part, from 0 at its start to 1 at its end.
pub fn Curve.at(self, share: F64) -> Point {
  bends = @bends()
  along = share * F64(bends.size)
  index = along.floor().to_int_clamped(0, bends.size - 1)
  point_on(bends[index], along - F64(index))
}

// Where a label sits if it's just behind the arrowhead.
pub fn Curve.behind_arrow(self) -> Point { @before_end(arrow_length + label_height / 2.0) }

fn Curve.before_end(self, distance: F64) -> Point { @to.moved(0.0, @enters.outward * distance) }

fn Curve.bends(self) -> List<Bend> {
  end = @before_end(arrow_length)
  match @shape {
    :direct => [swerve(@from, end)]
    :with_run => {
      run = ((end.y - @from.y).abs() - 40.0).clamp(0.0, label_height + 4.0)
      [swerve(@from, @before_end(arrow_length + run))]
    }
    :bowed(labels_aside) => {
      halfway = Point { x: (@from.x + end.x) / 2.0, y: (@from.y + end.y) / 2.0 }
      widest = halfway.moved(labels_aside * label_width * 0.8, 0.0)
      [swerve(@from, widest), swerve(widest, end)]
    }
    :hanging(labels_down) => {
      low = max(@from.y, end.y) + 50.0 + labels_down * label_height * 1.7
      [[@from, Point { ..@from, y: low }, Point { ..end, y: low }, end]]
    }
  }
}

// An S that's upright at both ends.
fn swerve(from: Point, to: Point) -> Bend {
  pull = (to.y - from.y) * 0.7
  [from, from.moved(0.0, pull), to.moved(0.0, -pull), to]
}

fn point_on(bend: Bend, share: F64) -> Point {
  (t, u) = (share, 1.0 - share)
  var sum = Point { x: 0.0, y: 0.0 }
  for at, weight in [u * u * u, 3.0 * u * u * t, 3.0 * u * t * t, t * t * t] {
    sum = sum.moved(bend[at].x * weight, bend[at].y * weight)
  }

  sum
}

fn spell(point: Point) -> Text { "{point.x.to_fixed(1)} {point.y.to_fixed(1)}" }
