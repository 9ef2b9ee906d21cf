// Points and areas in the diagram, and the room that a card or a label takes.
import ../rules/work { Coordinate, Party, farthest }

pub const card_width = 168.0
pub const card_height = 56.0
pub const label_width = 180.0
pub const label_height = 56.0

// Tidy gives each card or label a column. More than seven of those can't be read in one look.
pub const column_width = 195.0
pub const most_in_a_row = 7

// How far one row of labels is above another.
pub const label_pitch = 70.0

pub data Point { x: F64, y: F64 }

pub data Area { left: F64, top: F64, right: F64, bottom: F64 }

pub fn Point.moved(self, across: F64, down: F64) -> Point { Point { x: @x + across, y: @y + down } }

pub fn Point.distance_to(self, other: Point) -> F64 { (@x - other.x).hypot(@y - other.y) }

pub fn Area.around(point: Point, width: F64, height: F64) -> Area {
  Area {
    left: point.x - width / 2.0,
    top: point.y - height / 2.0,
    right: point.x + width / 2.0,
    bottom: point.y + height / 2.0,
  }
}

pub fn Area.has(self, point: Point) -> Bool {
  @left <= point.x <= @right and @top <= point.y <= @bottom
}

pub fn Area.overlap(self, other: Area) -> F64 {
  across = min(@right, other.right) - max(@left, other.left)
  down = min(@bottom, other.bottom) - max(@top, other.top)
  max(across, 0.0) * max(down, 0.0)
}

pub fn middle(party: Party) -> Point { Point { x: F64(party.x), y: F64(party.y) } }

pub fn card_area(party: Party) -> Area { Area.around(middle(party), card_width, card_height) }

pub fn label_area(at: Point) -> Area { Area.around(at, label_width, label_height) }

// The + that a new wire is drawn from.
pub fn port(party: Party) -> Point {
  middle(party).moved(card_width / 2.0 - 14.0, card_height / 2.0)
}

// Cards snap to a fine grid, so that they're easy to line up.
pub fn placed(party: Party, at: Point) -> Party {
  Party { ..party, x: snapped(at.x), y: snapped(at.y) }
}

// The least area that has every card and label in it. A work always has at least its owner.
pub fn bounds(parties: [Party], labels: [Point]) -> Area {
  var all = card_area(parties[0])
  for area in parties.map(card_area) + labels.map(label_area) {
    all = Area {
      left: min(all.left, area.left),
      top: min(all.top, area.top),
      right: max(all.right, area.right),
      bottom: max(all.bottom, area.bottom),
    }
  }

  all
}

fn snapped(position: F64) -> Coordinate {
  ((position / 5.0).round() * 5.0).to_int_clamped(-farthest, farthest)
}
