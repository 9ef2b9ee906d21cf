// Where the cards, the wires and their labels go.
import ../rules/contract { Contract, PartyId }
import ../rules/work { Coordinate, Party, farthest }

pub const card_width = 168.0
pub const card_height = 56.0
pub const label_width = 180.0
pub const label_height = 56.0
const arrow_length = 26.0

// How far along its wire's bend a label may sit, from the best place to the worst.
const label_stops: List<F64> = [0.5, 0.6, 0.4, 0.7, 0.3, 0.8, 0.2, 0.9, 0.1]

// Hiding a bit of another wire is as bad as hiding this many square pixels of a card or a label.
const cost_of_a_dot = 60.0

pub data Point { x: F64, y: F64 }

pub data Area { left: F64, top: F64, right: F64, bottom: F64 }

// Each edge of a card has the direction that points out of it.
pub table Edge | dx: F64 | dy: F64 | degrees_inward: Int {
  top          | 0.0     | -1.0    | 90
  bottom       | 0.0     | 1.0     | 270
  left         | -1.0    | 0.0     | 0
  right        | 1.0     | 0.0     | 180
}

// A curve that leaves one card and enters another at right angles. One that has the edge that it
// enters to itself ends in a straight run, which carries its label.
pub data Curve { from: Point, leaves: Edge, to: Point, enters: Edge, has_run: Bool = false }

pub data Wire { contract: Contract, curve: Curve, label: Point }

// One end of a contract's wire. `toward` orders the ends that share an edge, so that they don't
// cross.
data End { number: Int, party: PartyId, edge: Edge, toward: F64 }

pub fn middle(party: Party) -> Point { Point { x: F64(party.x), y: F64(party.y) } }

// Cards snap to a fine grid, so that they're easy to line up.
pub fn placed(party: Party, at: Point) -> Party {
  Party { ..party, x: snapped(at.x), y: snapped(at.y) }
}

fn snapped(position: F64) -> Coordinate {
  ((position / 5.0).round() * 5.0).to_int_clamped(-farthest, farthest)
}

pub fn card_area(party: Party) -> Area { around(middle(party), card_width, card_height) }

pub fn label_area(at: Point) -> Area { around(at, label_width, label_height) }

pub fn Area.has(self, point: Point) -> Bool {
  @left <= point.x <= @right and @top <= point.y <= @bottom
}

pub fn Area.overlap(self, other: Area) -> F64 {
  across = min(@right, other.right) - max(@left, other.left)
  down = min(@bottom, other.bottom) - max(@top, other.top)
  max(across, 0.0) * max(down, 0.0)
}

// The least area that has every card in it. A work always has at least its owner.
pub fn bounds(parties: [Party], wires: [Wire]) -> Area {
  var all = card_area(parties[0])
  for area in parties.map(card_area) + wires.map(wire => label_area(wire.label)) {
    all = Area {
      left: min(all.left, area.left),
      top: min(all.top, area.top),
      right: max(all.right, area.right),
      bottom: max(all.bottom, area.bottom),
    }
  }

  all
}

pub fn wires(parties: [Party], contracts: [Contract]) -> List<Wire> {
  drawn = curves(parties, contracts)
  dots = drawn.map(curve => curve.dots())
  var taken = parties.map(card_area), found = List<Wire>()
  for at, contract in contracts {
    label = place_label(drawn[at], taken, (dots[..at] + dots[at + 1..]).flat_map(it => it))
    taken.push(around(label, label_width + 4.0, label_height + 12.0))
    found.push(Wire { contract, curve: drawn[at], label })
  }

  found
}

fn curves(parties: [Party], contracts: [Contract]) -> List<Curve> {
  places = Map.of(parties, party => (party.id, middle(party)))
  pairs = contracts.map(it => {
    (seller, buyer) = (places[it.seller], places[it.buyer])
    (end_of(it.number, it.seller, seller, buyer), end_of(it.number, it.buyer, buyer, seller))
  })

  ends = pairs.flat_map(it => [it.0, it.1]).sorted_by(end => end.toward)
  pairs.map(((start, finish)) => Curve {
    from: anchor(start, places[start.party], ends),
    leaves: start.edge,
    to: anchor(finish, places[finish.party], ends),
    enters: finish.edge,
    has_run: ends.count(end => end.shares_edge_with(finish)) == 1,
  })
}

// The + that a new wire is drawn from.
pub fn port(party: Party) -> Point {
  Point { x: F64(party.x) + card_width / 2.0 - 14.0, y: F64(party.y) + card_height / 2.0 }
}

pub fn loose_wire(seller: Party, tip: Point) -> Curve {
  from = port(seller)
  Curve { from, leaves: :bottom, to: tip, enters: if tip.y > from.y { :top } else { :bottom } }
}

pub fn Curve.path(self) -> Text {
  points = @bend().map(spell)
  "M {points[0]} C {points[1..].join(" ")} L {spell(@to)}"
}

fn spell(point: Point) -> Text { "{point.x.to_fixed(1)} {point.y.to_fixed(1)}" }

// The four points that shape the bend. The wire is straight from there on.
fn Curve.bend(self) -> [Point; 4] {
  gap = (@to.x - @from.x) * @leaves.dx + (@to.y - @from.y) * @leaves.dy
  run = if @has_run { (gap - 66.0).clamp(0.0, label_height + 4.0) } else { 0.0 }
  straight = arrow_length + run
  pull = max(gap - straight, 30.0) * 0.7
  [
    @from,
    @from.out_of(@leaves, pull),
    @to.out_of(@enters, straight + pull),
    @to.out_of(@enters, straight),
  ]
}

// Some points along the wire, for other labels to keep off.
fn Curve.dots(self) -> List<Point> {
  label_stops.map(share => @at(share)) + [@to.out_of(@enters, arrow_length + label_height / 2.0)]
}

fn Point.out_of(self, edge: Edge, distance: F64) -> Point {
  Point { x: @x + edge.dx * distance, y: @y + edge.dy * distance }
}

fn Curve.at(self, share: F64) -> Point {
  rest = 1.0 - share
  weights = [
    rest * rest * rest,
    3.0 * rest * rest * share,
    3.0 * rest * share * share,
    share * share * share,
  ]
  var sum = Point { x: 0.0, y: 0.0 }
  for at, point in @bend() {
    sum = Point { x: sum.x + point.x * weights[at], y: sum.y + point.y * weights[at] }
  }

  sum
}

fn around(point: Point, width: F64, height: F64) -> Area {
  Area {
    left: point.x - width / 2.0,
    top: point.y - height / 2.0,
    right: point.x + width / 2.0,
    bottom: point.y + height / 2.0,
  }
}

// Wires run up and down, unless the two cards are nearly level.
fn end_of(number: Int, party: PartyId, here: Point, there: Point) -> End {
  (across, down) = (there.x - here.x, there.y - here.y)
  if down.abs() > card_height * 1.5 {
    End {
      number,
      party,
      edge: if down > 0.0 { :bottom } else { :top },
      toward: across / down.abs(),
    }
  } else {
    End { number, party, edge: if across > 0.0 { :right } else { :left }, toward: down }
  }
}

fn End.shares_edge_with(self, other: End) -> Bool { @party == other.party and @edge == other.edge }

// Spreads the ends that share an edge evenly along it.
fn anchor(end: End, card: Point, ends: [End]) -> Point {
  sharing = ends.filter(other => other.shares_edge_with(end))
  rank = sharing.find(end) else panic("an end shares its own edge")
  along = F64(rank + 1) / F64(sharing.size + 1) - 0.5
  Point {
    x: card.x + card_width * (end.edge.dx / 2.0 + end.edge.dy.abs() * along),
    y: card.y + card_height * (end.edge.dy / 2.0 + end.edge.dx.abs() * along),
  }
}

// A label goes on its wire's run or along its bend, wherever it hides the least.
fn place_label(curve: Curve, taken: [Area], other_wires: [Point]) -> Point {
  length = if curve.enters is :top | :bottom { label_height } else { label_width }
  on_run = curve.to.out_of(curve.enters, arrow_length + length / 2.0)
  on_bend = label_stops.map(share => curve.at(share))
  places = if curve.has_run { [on_run] + on_bend } else { on_bend }
  best = places.min_by(place => {
    area = label_area(place)
    taken.sum(other => area.overlap(other))
      + F64(other_wires.count(dot => area.has(dot))) * cost_of_a_dot
  })

  best else on_run
}
