// What the painters put above the hills: the sun, clouds, birds and the northern lights.
import math { tau }
import shading { Vec2, direction, mix, noise, sin, vec2 }
import ./ages
import ./luck { Luck }
import ./spans { Span }
import ./wall { Brush, Wall }

const sunset = 25_500

pub fn paint(edit wall: Wall, seed: u32) {
  var luck = Luck(seed)
  for span in spans.succession(ages.newest, sunset, 900, 250) { paint_sun(edit wall, span) }
  for newest in 2900..23_000 by 450 {
    at = vec2(luck.between(-0.55, 0.55), luck.between(-0.78, -0.56))
    if (at - sun_at(F32(newest + 700))).length() > 0.27 {
      paint_cloud(edit wall, at, Span(newest, newest + 1400, 300))
    }
  }

  for newest in ages.newest..21_000 by 1500 { paint_flock(edit wall, newest, edit luck) }
  for span in spans.succession(24_500, 31_800, 300, 280) { paint_aurora(edit wall, span) }
}

// The sun takes all of the warm ages to cross the sky once, and sets as the ice comes.
pub fn sun_at(years: F32) -> Vec2 {
  day = (years - F32(ages.newest)) / F32(sunset - ages.newest)
  direction(mix(-0.95, -2.5, day)) * mix(0.54, 0.82, max(day, 0).sqrt())
}

fn paint_sun(edit wall: Wall, span: Span) {
  center = sun_at(span.middle())
  wall.dot(Brush(:yellow_ochre, span, opacity: 0.6, softness: 1), center, 0.18)
  wall.dot(Brush(:red_ochre, span, opacity: 1.4, softness: 0.15), center, 0.058)
  for k in 0..16 {
    turns = F32(k) / 16
    wall.dot(Brush(:kaolin, span), center + direction(turns * tau) * 0.073, 0.0085)
    ray = direction(turns * tau + 0.2)
    wall.dab(Brush(:red_ochre, span), center + ray * 0.08, center + ray * 0.122, 0.0065)
  }
}

fn cloud_brush(span: Span) -> Brush { Brush(:kaolin, span, opacity: 0.75) }

// A cloud is a low heap of white fingerprints.
fn paint_cloud(edit wall: Wall, at: Vec2, span: Span) {
  for row in 0..4 {
    count = 11 - row * 2 - row / 2
    for k in 0..count {
      across = F32(k) - F32(count) / 2
      print = at + vec2(across * 0.021, sin(across * 0.6 + at.x * 9) * 0.005 - F32(row) * 0.018)
      wall.dot(cloud_brush(span), print, 0.011)
    }
  }
}

// The same flock is painted over and over across the sky, with its wings up and then down.
fn paint_flock(edit wall: Wall, newest: Int, edit luck: Luck) {
  (height, count) = (luck.between(-0.72, -0.62), luck.whole(3, 7))
  for step in 0..44 {
    span = Span(newest + step * 32, newest + step * 32 + 18, 14)
    leader = vec2(mix(-0.8, 0.7, F32(step) / 43), height + sin(F32(step) * 0.2) * 0.025)
    for k in 0..count {
      rank = F32((k + 1) / 2)
      at = leader + vec2(0.06, F32(k % 2) * 0.05 - 0.027) * rank
      paint_bird(edit wall, at, sin(F32(step) * 1.3 + rank), span)
    }
  }
}

fn paint_bird(edit wall: Wall, at: Vec2, flap: F32, span: Span) {
  for side in [vec2(-1, 1), vec2(1, 1)] {
    (wrist, tip) = (vec2(0.012, -0.01 - flap * 0.004), vec2(0.028, -0.008 - flap * 0.014))
    wall.stroke(Brush(:charcoal, span), [at, at + wrist * side, at + tip * side], [0.006, 0.0025])
  }
}

fn paint_aurora(edit wall: Wall, span: Span) {
  drift = span.middle() / 900
  for k in 0..120 {
    x = mix(-0.9, 0.9, F32(k) / 119)
    hem = vec2(x, -0.66 + x * x * 0.3 + sin(x * 8 + drift) * 0.055)
    top = hem + vec2(x * 0.25, -1) * (0.08 + noise(vec2(x * 14, drift)) * 0.24)
    wall.stroke(Brush(:chrysocolla, span, opacity: 0.7, softness: 0.9), [hem, top], [0.016, 0.004])
    wall.dab(Brush(:kaolin, span, opacity: 0.5), hem, hem.mix(top, 0.25), 0.005)
  }
}
