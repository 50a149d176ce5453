// Smooth curves through a few points.
import shading { Vec2, mix }

// The point that's `along` of the way through the points, from 0.0 to 1.0, on a Catmull-Rom spline.
pub fn point_on(points: [Vec2], along: F32) -> Vec2 {
  (k, t) = locate(points.size, along)
  (b, c) = (points[k], points[k + 1])
  a = if k > 0 { points[k - 1] } else { b * 2 - c }
  d = if k + 2 < points.size { points[k + 2] } else { c * 2 - b }
  Vec2 { x: spline(a.x, b.x, c.x, d.x, t), y: spline(a.y, b.y, c.y, d.y, t) }
}

// The same for numbers, in straight lines.
pub fn value_on(values: [F32], along: F32) -> F32 {
  (k, t) = locate(values.size, along)
  mix(values[k], values[k + 1], t)
}

// How many straight pieces make the curve look smooth.
pub fn pieces_for(points: [Vec2]) -> Int {
  var length: F32 = 0
  for k in 1..points.size { length += (points[k] - points[k - 1]).length() }
  max((length / 0.016).to_int_clamped(2, points.size * 4), points.size)
}

fn locate(count: Int, along: F32) -> (Int, F32) {
  require count >= 2

  place = along * F32(count - 1)
  k = place.to_int_clamped(0, count - 2)
  (k, place - F32(k))
}

fn spline(a: F32, b: F32, c: F32, d: F32, t: F32) -> F32 {
  b + t / 2 * (c - a + t * (2 * a - 5 * b + 4 * c - d + t * (3 * (b - c) + d - a)))
}
