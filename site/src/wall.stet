// Every mark that was ever made on the wall. A mark can be added, but nothing can move or remove
// one.
import shading { Rgb, Vec2, rgb, vec2 }
import ./curves
import ./spans { Date, Span }

pub table Pigment | color: Rgb {
  charcoal        | rgb(0.014, 0.011, 0.011)
  umber           | rgb(0.11, 0.04, 0.018)
  red_ochre       | rgb(0.46, 0.06, 0.022)
  yellow_ochre    | rgb(0.62, 0.23, 0.022)
  green_earth     | rgb(0.12, 0.21, 0.055)
  malachite       | rgb(0.018, 0.11, 0.065)
  chrysocolla     | rgb(0.1, 0.9, 0.5)
  azurite         | rgb(0.025, 0.13, 0.27)
  kaolin          | rgb(1.4, 1.42, 1.4)
}

// `softness` is the share of a mark's width over which its edge fades, as blown pigment does, and
// `thinning` is how much of its opacity it loses from one side to the other. An opacity above 1.0
// is a thick coat, which covers the rock's worn places too.
pub data Brush { pigment: Pigment, span: Span, opacity: F32, softness: F32, thinning: F32 }

pub fn Brush.new(
  pigment: Pigment,
  span: Span,
  opacity: F32 = 0.95,
  softness: F32 = 0.45,
  thinning: F32 = 0,
) -> Brush {
  Brush { pigment, span, opacity, softness, thinning }
}

// A mark is a ribbon: a strip of triangles through the corners from `first` up to `end`.
pub data Mark { brush: Brush, first: u32, end: u32 }

// `offset` is the corner's place in its ribbon, where any point that's 1.0 from zero is on the
// edge.
pub data Corner { at: Vec2, offset: Vec2, mark: u32 }

pub type Wall { pub readonly marks: List<Mark> = [], pub readonly corners: List<Corner> = [] }

pub fn Wall.new() -> Wall { Wall {} }

// The marks that show at a date, in the order that they're drawn.
pub fn Wall.showing(self, date: Date) -> List<Mark> {
  @marks.filter(mark => mark.brush.span.strength(date) > 0)
}

// The print of a fingertip, or a puff of pigment.
pub fn Wall.dot(edit self, brush: Brush, at: Vec2, radius: F32) {
  @dab(brush, at - vec2(radius, 0), at + vec2(radius, 0), radius)
}

// An oval, which is what one short touch of a brush leaves.
pub fn Wall.dab(edit self, brush: Brush, from: Vec2, to: Vec2, radius: F32) {
  side = (to - from).normalize_or_zero().perpendicular() * radius
  @add_rung(from - side, from + side, -1)
  @add_rung(to - side, to + side, 1)
  @finish(brush)
}

// A stroke that swells as the brush is pressed down, and tapers as it's lifted.
pub fn Wall.line(edit self, brush: Brush, points: [Vec2], radius: F32) {
  @stroke(brush, points, [radius * 0.55, radius * 1.1, radius * 0.8, radius, radius * 0.35])
}

// A stroke with round ends, whose radius passes evenly through `radii`.
pub fn Wall.stroke(edit self, brush: Brush, points: [Vec2], radii: [F32]) {
  pieces = curves.pieces_for(points)
  path = List.filled_by(pieces + 1, k => curves.point_on(points, F32(k) / F32(pieces)))
  for k, at in path {
    radius = curves.value_on(radii, F32(k) / F32(pieces))
    ahead = (path[min(k + 1, pieces)] - path[max(k - 1, 0)]).normalize_or_zero() * radius
    side = ahead.perpendicular()
    if k == 0 { @add_rung(at - ahead - side, at - ahead + side, -1) }
    @add_rung(at - side, at + side, 0)
    if k == pieces { @add_rung(at + ahead - side, at + ahead + side, 1) }
  }

  @finish(brush)
}

// Fills the space between two curves. A brush that thins is faintest along the second.
pub fn Wall.wash(edit self, brush: Brush, one_side: [Vec2], other_side: [Vec2]) {
  pieces = curves.pieces_for(one_side)
  for k in 0..=pieces {
    along = F32(k) / F32(pieces)
    @add_rung(curves.point_on(one_side, along), curves.point_on(other_side, along), 0)
  }

  @finish(brush)
}

fn Wall.add_rung(edit self, left: Vec2, right: Vec2, past_end: F32) {
  mark = u32(@marks.size)
  @corners.push(Corner { at: left, offset: vec2(past_end, -1), mark })
  @corners.push(Corner { at: right, offset: vec2(past_end, 1), mark })
}

fn Wall.finish(edit self, brush: Brush) {
  @marks.push(Mark { brush, first: @marks.last()?.end else 0, end: u32(@corners.size) })
}
