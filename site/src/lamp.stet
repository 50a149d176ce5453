// The stone lamp, its flame, and the dust that drifts through its light.
// opening.stet allows for how much of the wall the bowl and the flame hide.
import gpu
import graphics { RenderPass }
import shading {
  Quad, Rgba, Vec2, abs, exp, fract, noise, random, rgb, saturate, sin, smoothstep, sqrt, vec2,
}
import ./sight { Sight, lamplight }

pub fn draw(edit pass: RenderPass, sight: Sight) {
  if sight.flame < 0.00001 { return }
  pass.draw_quads(
    gpu.Buffer.of(motes(sight)),
    :add,
    mote => Quad.square(mote.at, mote.radius),
    (pixel, mote) => {
      (lamplight + 0.3).with_alpha(smoothstep(0.5, 0, (pixel.uv - 0.5).length()) * mote.light)
    },
  )

  pass.draw_quads(
    gpu.Buffer.of([sight.lamp_at]),
    :premultiplied,
    wick => Quad.square(wick, 0.5),
    (pixel, wick) => {
      at = pixel.position_2d() - wick
      over(flame(at, sight), over(smoke(at, sight), bowl(at, sight)))
    },
  )
}

fn over(front: Rgba, back: Rgba) -> Rgba { front + back * (1 - front.a) }

// Here and below, `at` is measured from the wick.
fn bowl(at: Vec2, sight: Sight) -> Rgba {
  from_rim = at - vec2(0.012, 0.014)
  pits = noise(at * 90) * 0.6 + noise(at * 30) * 0.4
  outside =
    vec2(from_rim.x / 0.115, from_rim.y / (if from_rim.y > 0 { 0.075 } else { 0.028 })).length()
  hollow = (from_rim / vec2(0.115, 0.028)).length()
  stone =
    rgb(0.018, 0.008, 0.005).mix(rgb(0.3, 0.1, 0.03), smoothstep(1.5, 0.85, hollow)) * (0.5 + pits)
  fat = rgb(1, 0.5, 0.1) * (0.15 + exp(at.length() * -22))
  color = stone.mix(fat, smoothstep(0.78, 0.7, hollow)) * sight.flame
  color.opaque()
    * (smoothstep(1.03, 0.99, outside + pits * 0.06) * smoothstep(0, 0.02, sight.flame))
}

fn flame(at: Vec2, sight: Sight) -> Rgba {
  up = -at.y / (0.01 + sight.flame * 0.17) + 0.05
  lean = (noise(vec2(sight.time * 1.7 - up * 0.7, 3)) - 0.5) * up * up * 0.06
  radius = sqrt(saturate(up)) * saturate(1 - up) * 0.075
  inside = smoothstep(0, 0.007, radius - abs(at.x - lean))
  core = smoothstep(0.004, 0.02, radius - abs(at.x - lean))
  color = rgb(1, 0.25, 0.02)
    .mix(rgb(1.2, 1.05, 0.7), core)
    .mix(rgb(0.1, 0.12, 0.5), smoothstep(0.16, 0, up))
  distance = (at + vec2(0, 0.06)).length()
  halo = lamplight * (exp(distance * -13) * smoothstep(0.4, 0.2, distance) * 0.5)
  (color * inside + halo * smoothstep(0.06, -0.02, at.y)).with_alpha(inside)
    * saturate(sight.flame * 2)
}

// A thread of smoke rises for a few seconds after the flame has died.
fn smoke(at: Vec2, sight: Sight) -> Rgba {
  up = max(-at.y, 0)
  curl = sin(up * 28 - sight.time * 4) * up * 0.13
  thread = smoothstep(0.004 + up * 0.06, 0, abs(at.x - curl)) * smoothstep(0, 0.02, up)
    * smoothstep(0.5, 0.1, up)
  warmth = sight.flame.pow(0.25)
  rgb(0.5, 0.55, 0.65).opaque()
    * (thread * smoothstep(0.9, 0.6, warmth) * smoothstep(0.06, 0.5, warmth) * 0.7)
}

data Mote { at: Vec2, radius: F32, light: F32 }

fn motes(sight: Sight) -> List<Mote> {
  List.filled_by(140, k => {
    (across, pace) = (random(k * 3), random(k * 3 + 1))
    rise = fract(random(k * 3 + 2) + sight.time * (0.006 + pace * 0.02))
    at = vec2(across * 1.5 - 0.75 + sin(sight.time * 0.4 + pace * 40) * 0.04, 0.75 - rise * 1.5)
    glint = 0.55 + sin(sight.time * (1 + pace * 2) + across * 90) * 0.45
    nearness =
      smoothstep(1, 0.1, (at - sight.lamp_at).length()) * smoothstep(0.74, 0.6, at.length())
    Mote { at, radius: 0.003 + pace.powi(4) * 0.006, light: sight.flame * glint * nearness }
  })
}
