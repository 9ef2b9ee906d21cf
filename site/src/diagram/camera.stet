// Which part of the diagram is on the screen.
import extra/gestures { Motion, Placement }
import ./geometry { Area }

pub const least_scale = 0.15
pub const most_scale = 2.0

// The room that's left round a diagram that's shown whole, for the buttons and the legend.
const side_margin = 20.0
const top_margin = 36.0
const bottom_margin = 52.0

// The highlight list ends 34px down, and a mark stands up to 12px above its card.
const top_margin_with_list = 50.0

// Shows all of the area in the middle of a frame, and doesn't blow a small one up.
pub fn fitting(area: Area, frame_width: F64, frame_height: F64, has_list: Bool) -> Placement {
  top = if has_list { top_margin_with_list } else { top_margin }
  (width, height) = (frame_width - 2.0 * side_margin, frame_height - top - bottom_margin)
  snug = min(width / (area.right - area.left), height / (area.bottom - area.top))
  scale = snug.clamp(least_scale, 1.15)
  Placement {
    x: side_margin + (width - (area.left + area.right) * scale) / 2.0,
    y: top + (height - (area.top + area.bottom) * scale) / 2.0,
    scale,
  }
}

pub fn moved(take placement: Placement, motion: Motion) -> Placement {
  placement.follow(motion, min_scale: least_scale, max_scale: most_scale)
  placement
}
