// A rectangle of the wall, for keeping one figure clear of another.
import shading { Vec2, vec2 }

pub data Patch { top_left: Vec2, bottom_right: Vec2 }

// The room that a figure takes, if it stands at `foot` and reaches this far to each side and up.
pub fn Patch.above(foot: Vec2, reach: F32, height: F32) -> Patch {
  Patch { top_left: foot - vec2(reach, height), bottom_right: foot + vec2(reach, 0) }
}

// The least patch that holds these points.
pub fn Patch.around(points: [Vec2]) -> Patch {
  var top_left = points[0], bottom_right = points[0]
  for at in points {
    (top_left, bottom_right) = (top_left.min(at), bottom_right.max(at))
  }

  Patch { top_left, bottom_right }
}

pub fn Patch.grown_by(self, margin: Vec2) -> Patch {
  Patch { top_left: @top_left - margin, bottom_right: @bottom_right + margin }
}

pub fn Patch.overlaps(self, other: Patch) -> Bool {
  @top_left.x < other.bottom_right.x
    and other.top_left.x < @bottom_right.x
    and @top_left.y < other.bottom_right.y
    and other.top_left.y < @bottom_right.y
}

// Whether all of it is this near the middle of the opening.
pub fn Patch.is_within(self, radius: F32) -> Bool {
  @top_left.abs().max(@bottom_right.abs()).length() < radius
}
