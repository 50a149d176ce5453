// The iris around the opening: thousands of fibers, whose inner ends make a fringe.
// opening.stet allows for how far that reaches.
import gpu
import graphics { RenderPass }
import math { tau }
import shading {
  Rgb, Rgba, Vec2, abs, direction, exp, floor, mix, noise, random, rgb, saturate, sin, smoothstep,
  vec2,
}
import ./sight { Sight }

const fiber_count = 3600
const fibers_per_bundle = 40
const joints = 16
const stride = joints * 2 + 1
const outer_radius: F32 = 2.05

// A fiber runs from `start` to `end`, where 0.0 is the pupil's edge and 1.0 is the iris's outer
// edge. It strays from the middle of its bundle by `stray`.
pub data Fiber { bundle: F32, stray: F32, start: F32, end: F32, thickness: F32, luck: F32 }

pub fn grow() -> gpu.Buffer<Fiber> {
  gpu.Buffer.of(List.filled_by(fiber_count, k => {
    start = if k % 3 == 0 {
      random(k * 5).powi(3) * -0.05 - 0.004
    } else {
      random(k * 5).powi(2) * 0.5
    }

    Fiber {
      bundle: F32(k % (fiber_count / fibers_per_bundle)),
      stray: random(k * 5 + 1) * 2 - 1,
      start,
      end: start + 0.2 + random(k * 5 + 2) * 0.45,
      thickness: 0.0016 + random(k * 5 + 3).powi(3) * 0.005,
      luck: random(k * 5 + 4),
    }
  }))
}

// A bundle gathers and spreads along its length, which opens dark crypts between it and the next.
fn Fiber.point(self, along: F32, sight: Sight) -> Vec2 {
  out = mix(@start, @end, along)
  spread = mix(0.8, 0.16 + noise(vec2(out * 6, @bundle * 3.1)) * 0.85, smoothstep(0, 0.1, out))
  drift = (noise(vec2(out * 5 + 30, @bundle * 1.7)) - 0.5) * 0.9
  curl = sin(out * (25 + @luck * 30) + @luck * 90) * 0.08
  sway = sin(sight.time * 0.6 + @bundle * 0.5 + @luck * 3) * smoothstep(0.06, -0.05, out) * 0.22
  turns =
    (@bundle + @stray * spread + drift + curl + sway) * F32(fibers_per_bundle) / F32(fiber_count)
  direction(turns * tau) * mix(sight.radius, outer_radius, out)
}

fn outwardness(at: Vec2, sight: Sight) -> F32 {
  (at.length() - sight.radius) / (outer_radius - sight.radius)
}

// The iris is hazel: amber around the pupil, and sea green beyond a ragged collar.
fn color_at(at: Vec2, sight: Sight) -> Rgb {
  (out, around) = (outwardness(at, sight), at.normalize_or_zero())
  collar = 0.13 + noise(around * 5 + 20) * 0.15
  amber = rgb(0.4, 0.1, 0.015).mix(rgb(0.95, 0.5, 0.1), smoothstep(0, 0.11, out))
  green =
    rgb(0.16, 0.4, 0.27).mix(rgb(0.05, 0.26, 0.42), saturate(noise(around * 3 + 4) + out - 0.3))
  light = (sight.gloom * 0.07 + rgb(0.13, 0.11, 0.3)).mix(rgb(1, 0.85, 0.7), sight.flame)
  furrows = 0.85 + sin(out * 42 + noise(around * 4) * 5) * 0.15
  amber.mix(green, smoothstep(-0.07, 0.09, out - collar)) * light
    * (furrows * smoothstep(0.95, 0.05, out).powi(2))
}

// The dark tissue behind the fibers, which hides the wall outside the opening.
pub fn backing(at: Vec2, sight: Sight) -> Rgba {
  ruff = noise(at.normalize_or_zero() * 26) * 0.012
  (color_at(at, sight) * 0.05).with_alpha(
    smoothstep(-0.03, 0.004, at.length() - sight.radius + ruff)
  )
}

// `across` runs from -1.0 to 1.0 over a fiber's width, and `along` from 0.0 to 1.0 over its length.
data Spot { at: Vec2, along: F32, across: F32, color: Rgb }

fn Fiber.corner(self, number: F32, sight: Sight) -> Spot {
  joint = floor(number / 2)
  (along, across) = (joint / F32(joints - 1), (number - joint * 2) * 2 - 1)
  middle = @point(along, sight)
  thickness = max(@thickness * smoothstep(-0.05, 0.2, along), sight.pixel)
  Spot {
    at: middle + middle.normalize_or_zero().perpendicular() * (across * thickness),
    along,
    across,
    color: color_at(middle, sight) * (
      (0.2 + @luck.powi(3) * 1.3)
        * mix(0.25, 1, smoothstep(-0.01, 0.04, outwardness(middle, sight)))
    ),
  }
}

// All of the fibers make one strip, with a missing corner to part each from the next. A GPU that's
// drawn in software is far quicker at that than at thousands of instances.
pub fn draw(edit pass: RenderPass, fibers: gpu.Buffer<Fiber>, sight: Sight) {
  camera = pass.camera
  pass.draw(
    :triangle_strip,
    fiber_count * stride,
    1,
    :alpha,
    (number, _) => {
      (k, corner) = (u32.wrap(number) / stride, u32.wrap(number) % stride)
      if corner == stride - 1 { return none }
      spot = fibers.items()[k].corner(F32(corner), sight)
      (camera.project(spot.at), spot)
    },
    (_, spot, _) => {
      ends = smoothstep(0, 0.05, spot.along) * smoothstep(1, 0.7, spot.along)
      spot.color.with_alpha(smoothstep(1, 0, abs(spot.across)) * ends * 0.9)
    },
  )
}
