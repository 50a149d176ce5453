// The lie of the land, which a seed fixes and every age shares.
import shading { Vec2, abs, mix, noise, sin, smoothstep, sqrt, vec2 }
import ./curves
import ./luck { Luck }
import ./outline

// Where the valley's floor meets the hills.
pub const horizon: F32 = -0.1

const source_y = horizon - 0.05
const mouth_y: F32 = 1.15

const peak_reach: F32 = 0.48

// `profile` is the peak's outline. It runs from left to right if `facing` is 1.0, and the other way
// if that's -1.0.
pub data Valley { summit: Vec2, facing: F32, terrain: F32, profile: List<F32> }

pub fn Valley.new(seed: u32) -> Valley {
  var luck = Luck(seed)
  summit = vec2(0, -0.54) + luck.within(1) * vec2(0.12, 0.02)
  facing: F32 = if luck.chance(0.5) { 1 } else { -1 }
  terrain = luck.between(0, 200)
  Valley { summit, facing, terrain, profile: outline.heights(seed, edit luck) }
}

pub fn Valley.skyline(self, x: F32) -> F32 {
  across = ((x - @summit.x) * @facing / peak_reach).clamp(-1, 1)
  hills = horizon
    - 0.04
    - abs(sin(x * 7 + noise(vec2(x * 3, @terrain)) * 4)) * 0.09
    - smoothstep(0.5, 1.1, abs(x)) * 0.1
  foot = mix(horizon - 0.07, hills, smoothstep(0.6, 1, abs(across)))
  mix(foot, @summit.y, curves.value_on(@profile, across / 2 + 0.5))
}

// Points along the skyline from one side of the wall to the other. The middle one is the summit.
pub fn Valley.ridge(self) -> List<Vec2> {
  List.filled_by(87, k => {
    x = @summit.x + F32(k - 43) * peak_reach / 16
    vec2(x, @skyline(x))
  })
}

// The middle of the river's bed, from under the peak, where `along` is 0.0, to the bottom of the
// wall. Its bends creep downstream over the centuries, as real ones do.
pub fn Valley.river(self, along: F32, years: F32) -> Vec2 {
  bend = sin(sqrt(along + 0.03) * 15 + years / 1500 + @terrain)
  swing =
    (0.05 + noise(vec2(along * 3 + @terrain, years / 5000)) * 0.13) * smoothstep(-0.12, 0.35, along)
  vec2(@summit.x * (1 - along) + bend * swing, mix(source_y, mouth_y, along))
}

// How far a point is from the nearer bank, measured across the wall. It's negative in the water.
pub fn Valley.distance_to_river(self, at: Vec2, years: F32) -> F32 {
  along = ((at.y - source_y) / (mouth_y - source_y)).clamp(0, 1)
  abs(at.x - @river(along, years).x) - river_radius(along)
}

pub fn river_radius(along: F32) -> F32 { 0.005 + along * 0.085 }

// How far along the river's bed the glacier reaches.
pub fn ice_reach(years: F32) -> F32 { 0.02 + smoothstep(16_000, 28_000, years) * 0.56 }

// How far along its bed the river starts. Once there's a glacier, that's just inside its snout.
pub fn river_source(years: F32) -> F32 {
  ice_reach(years) * smoothstep(16_000, 17_500, years) * 0.91
}
