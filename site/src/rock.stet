// The limestone wall. Its relief is worked out once, and lit afresh in each frame.
import graphics { Extent, Sampler, Texture }
import shading {
  Camera2d, Rgb, Rgba, Vec2, Vec3, abs, floor, sin, noise, rgb, rgba, saturate, smoothstep,
  transparent, vec2,
}
import ./sight { Sight, lamplight }

// The part of the wall that the widest pupil can take in.
pub const wall = Camera2d { top_left: vec2(-1.15, -1.15), size: vec2(2.3, 2.3) }

// `tone` runs from stained to clean, and `grain` from the pits to the tips of the rock's fine
// tooth.
pub data Stone { slope: Vec2, tone: F32, grain: F32 }

pub fn uv_of(at: Vec2) -> Vec2 { (at - wall.top_left) / wall.size }

pub fn stone_at(relief: Texture, at: Vec2) -> Stone {
  texel = relief.sample(uv_of(at))
  Stone { slope: texel.rg(), tone: texel.b, grain: texel.a }
}

pub fn carve(size: Extent) -> Texture {
  graphics.create_texture_by_drawing(
    size,
    size,
    transparent,
    (edit pass) => {
      pass.camera = wall
      pass.fill_with_alpha(:replace, pixel => relief_at(pixel.position_2d()))
    },
    sampler: Sampler { repeats: false, mipmaps: false },
  )
}

fn relief_at(at: Vec2) -> Rgba {
  step: F32 = 0.002
  here = height_at(at)
  slope = vec2(height_at(at + vec2(step, 0)) - here, height_at(at + vec2(0, step)) - here) / step
  grain = noise(at.rotate(vec2(190, 110))) * 0.5
    + noise(at.rotate(vec2(-40, 75))) * 0.3
    + noise(at * 23) * 0.2

  // Water has run down the wall, and left streaks.
  streaks = noise(vec2(at.x * 17 + noise(at * 5) * 1.5, at.y * 1.6))
  tone = lumps(at * 2.2 + 9) * 0.95 + streaks * 0.16 + grain * 0.2 - crack_at(at) * 0.4
  rgba(slope.x, slope.y, tone, grain)
}

fn height_at(at: Vec2) -> F32 {
  swell = lumps(at * 1.7 + 3)
  ledges = smoothstep(0.5, 0.54, lumps(vec2(at.x * 1.1 + at.y * 0.5, at.y * 2.4) + 17))
  swell * 0.15 + ledges * 0.004 + noise(at.rotate(vec2(60, 90))) * 0.0007
}

fn crack_at(at: Vec2) -> F32 {
  smoothstep(0.005, 0, abs(lumps(at * 1.3 + 40) - 0.5)) * smoothstep(0.45, 0.7, noise(at * 2.5 + 7))
}

// Noise at six scales. Each is turned from the last, which hides the noise's grid.
fn lumps(at: Vec2) -> F32 {
  var sum: F32 = 0, weight: F32 = 0.51, place = at
  for _ in 0..6 {
    sum += noise(place) * weight
    place = place.rotate(vec2(1.7, 1.2))
    weight *= 0.5
  }

  sum
}

pub fn Stone.color(self) -> Rgb {
  rgb(0.42, 0.27, 0.16).mix(rgb(0.78, 0.68, 0.52), smoothstep(0.25, 0.85, @tone))
}

// The lamp is held close to the wall, so its light rakes across the relief.
pub fn Stone.lamplight(self, at: Vec2, sight: Sight) -> Rgb {
  to_lamp = Vec3.of(sight.lamp_at - at, 0.55)
  facing = saturate(Vec3.of(@slope * -1.3, 1).normalize_or_zero().dot(to_lamp.normalize_or_zero()))
  lamplight * (sight.flame * facing * 1.5 / (0.45 + to_lamp.length_squared()))
}

// How much of the gloom this part of the wall catches.
pub fn Stone.exposure(self) -> F32 { saturate(0.82 + @slope.dot(vec2(0.35, 0.6))) }

// Crystals of calcite, which twinkle in the lamplight, and wherever the viewer points.
pub fn glitter(at: Vec2, sight: Sight) -> Rgb {
  spacing: F32 = 0.03
  cell = (at / spacing).map(floor)
  (luck, shift) = (noise(cell), vec2(noise(cell + 71), noise(cell - 53)))
  offset = (at / spacing - cell - 0.3 - shift * 0.4).abs()
  star = smoothstep(0.3, 0, offset.length() + min(offset.x, offset.y) * 2)
  twinkle =
    saturate(sin(sight.time * (0.6 + luck) + luck * 200 + sight.lamp_at.dot(shift) * 20)).powi(6)
  by_lamp = lamplight * (sight.flame * smoothstep(0.85, 1, luck))
  by_pointer = rgb(0.7, 0.9, 1.2) * smoothstep(0.26, 0.03, (at - sight.pointer).length())
  (by_lamp + by_pointer) * (star * twinkle * 6)
}
