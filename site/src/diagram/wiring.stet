// Runs a wire for each contract, and finds a place for its label.
import ../rules/contract { Contract, PartyId }
import ../rules/work { Party }
import ./curve { Curve, Edge, Shape }
import ./detours { Descent }
import ./geometry { Area, Point, card_height, card_width, label_height, label_width }

// How far along its wire a label may sit, and how far to one side, from the best place to the
// worst.
const label_stops: List<F64> = [0.5, 0.6, 0.4, 0.7, 0.3, 0.8, 0.2, 0.9, 0.1]
const label_shifts: List<F64> = [0.0, 45.0, -45.0]

// Hiding a bit of another wire is as bad as hiding this many square pixels of a card or a label.
const cost_of_a_dot = 60.0

// Cards that are less than this far above one another have no room for a label between them.
const least_drop = card_height + label_height + 20.0

// A label's number stands this far out from its top.
const tag_height = 9.0

// A label that has no room on its wire is tied to it by a line from `leader`.
pub data Wire { contract: Contract, curve: Curve, label: Point, leader: Point? }

// One end of a contract's wire. `toward` orders the ends on an edge, so that they don't cross.
// `rise` is how far the other end's card is above this one's.
data End { number: Int, party: PartyId, edge: Edge, toward: F64, rise: F64 }

pub fn wires(parties: [Party], contracts: [Contract]) -> List<Wire> {
  drawn = curves(parties, contracts)
  dots = drawn.map(curve => label_stops.map(share => curve.at(share)) + [curve.behind_arrow()])
  var taken = parties.map(it => Area.around(geometry.middle(it), card_width, card_height + 30.0))
  var covered = parties.map(geometry.card_area), found = List<(Int, Wire)>()

  // A label that has a place of its own takes that before any other can.
  for at in List
      .filled_by(drawn.size, at => at)
      .sorted_by(at => drawn[at].shape is not :through(_, _)) {
    (contract, curve) = (contracts[at], drawn[at])
    on_wire = place_label(curve, covered, taken, (dots[..at] + dots[at + 1..]).flat_map(it => it))
    label = on_wire else nearest_free(curve.at(0.5), covered)
    leader = if on_wire is none { dots[at].min_by(dot => dot.distance_to(label)) } else { none }
    covered.push(geometry.label_area(label))
    taken.push(Area.around(label, label_width + 4.0, label_height + 12.0))
    found.push((at, Wire { contract, curve, label, leader }))
  }

  found.sorted_by(it => it.0).map(it => it.1)
}

fn curves(parties: [Party], contracts: [Contract]) -> List<Curve> {
  places = Map.of(parties, party => (party.id, geometry.middle(party)))
  pairs = contracts.map(it => {
    (seller, buyer) = (places[it.seller], places[it.buyer])
    (end_of(it.number, it.seller, seller, buyer), end_of(it.number, it.buyer, buyer, seller))
  })

  ends = pairs.flat_map(it => [it.0, it.1]).sorted_by(end => end.toward)
  detours.planned(pairs.map(((start, finish)) => {
    curve = Curve {
      from: anchor(start, places[start.party], ends),
      leaves: start.edge,
      to: anchor(finish, places[finish.party], ends),
      enters: finish.edge,
      shape: shape_of(start, finish, contracts, ends),
    }

    lower = if start.edge is :top { start } else { finish }
    beside = sharing(lower, ends)
    Descent {
      curve,
      card: places[lower.party],
      rank: rank_of(lower, beside),
      rises: beside.map(it => it.rise),
      other_cards: parties
        .filter(it => it.id != start.party and it.id != finish.party)
        .map(geometry.card_area),
    }
  }))
}

fn end_of(number: Int, party: PartyId, here: Point, there: Point) -> End {
  (across, down) = (there.x - here.x, there.y - here.y)
  edge = if down < -least_drop { Edge.top } else { Edge.bottom }
  End { number, party, edge, toward: across / max(down.abs(), 1.0), rise: -down }
}

fn shape_of(start: End, finish: End, contracts: [Contract], ends: [End]) -> Shape {
  twins = contracts.filter(it => it.is_between(start.party, finish.party))
  rank = F64(twins.count(it => it.number < start.number))
  if start.edge == finish.edge { return :hanging(rank) }
  if twins.size > 1 { return :bowed(rank - F64(twins.size - 1) / 2.0) }

  // A label on the run would hide any other wire that enters beside it.
  if sharing(finish, ends).size == 1 { :with_run } else { :direct }
}

fn sharing(end: End, ends: [End]) -> List<End> {
  ends.filter(other => other.party == end.party and other.edge == end.edge)
}

fn rank_of(end: End, neighbors: [End]) -> Int {
  neighbors.find(end) else panic("an end is on its own edge")
}

// Spreads the ends that share an edge evenly along it.
fn anchor(end: End, card: Point, ends: [End]) -> Point {
  neighbors = sharing(end, ends)
  along = F64(rank_of(end, neighbors) + 1) / F64(neighbors.size + 1) - 0.5
  card.moved(along * card_width, end.edge.outward * card_height / 2.0)
}

// A label goes on its wire's run or along its bend, wherever it crowds the least. It never goes
// over the cards and labels that are `covered`.
fn place_label(curve: Curve, covered: [Area], taken: [Area], other_wires: [Point]) -> Point? {
  if curve.shape is :through(own, _) and is_free(own, covered) { return own }
  best = if curve.shape is :with_run { curve.behind_arrow() } else { curve.at(0.5) }
  if is_free(best, covered) and crowding(best, taken, other_wires) == 0.0 { return best }
  stops = label_stops.map(share => curve.at(share))
  places = [best] + label_shifts.flat_map(shift => stops.map(stop => stop.moved(shift, 0.0)))
  places
    .filter(place => is_free(place, covered))
    .min_by(place => crowding(place, taken, other_wires))
}

// Tries wider and wider rings, so it ends at the latest when one is outside the diagram.
fn nearest_free(start: Point, covered: [Area]) -> Point {
  var ring = 1
  loop {
    var places = List<Point>()
    for along in -ring..ring {
      for (across, down) in [(along, -ring), (ring, along), (-along, ring), (-ring, -along)] {
        places.push(start.moved(F64(across) * label_width / 2.0, F64(down) * label_height * 0.6))
      }
    }

    free = places.filter(place => is_free(place, covered))
    if free.min_by(place => place.distance_to(start)) is some(place) { return place }
    ring += 1
  }
}

fn is_free(label: Point, covered: [Area]) -> Bool {
  area = Area.around(label, label_width + 4.0, label_height + 2.0 * tag_height)
  covered.all(other => area.overlap(other) == 0.0)
}

fn crowding(label: Point, taken: [Area], other_wires: [Point]) -> F64 {
  area = geometry.label_area(label)
  hidden_dots = other_wires.count(dot => area.has(dot))
  taken.sum(other => area.overlap(other)) + F64(hidden_dots) * cost_of_a_dot
}
