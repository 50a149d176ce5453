// What lies under everything else. The first painter dotted in the stars as they wheel around the
// peak, and then blew ochre around their own hand, and around a child's.
import math { tau }
import shading { Vec2, direction, exp, mix, saturate, vec2 }
import ./ages
import ./luck { Luck }
import ./spans { Span }
import ./valley { Valley }
import ./wall { Brush, Pigment, Wall }

// How many years it takes for all of a hand's spray to surface.
const spraying = 1500

// `thumb` is 1.0 if the thumb is on the right, and -1.0 if it's on the left. The hand begins to
// show at the date `newest`.
pub data Hand { palm: Vec2, size: F32, tilt: F32, thumb: F32, newest: Int }
  where newest + spraying <= ages.oldest

pub const parent = Hand {
  palm: vec2(-0.27, 0.43),
  size: 0.3,
  tilt: -0.16,
  thumb: 1,
  newest: 32_600,
}

pub const child = Hand { palm: vec2(0.33, 0.5), size: 0.18, tilt: 0.24, thumb: -1, newest: 34_500 }

pub fn paint(edit wall: Wall, valley: Valley, seed: u32) {
  var luck = Luck(seed)
  paint_stars(edit wall, valley, edit luck)
  parent.stencil(edit wall, edit luck)
  child.stencil(edit wall, edit luck)
}

fn lasting(newest: Int) -> Span {
  proved require newest <= ages.oldest

  Span(newest, ages.oldest, 300)
}

// The rings surface one after another, outward from the pole star.
fn paint_stars(edit wall: Wall, valley: Valley, edit luck: Luck) {
  pole = valley.summit - vec2(0, 0.15)
  wall.dot(Brush(:kaolin, lasting(31_000), opacity: 0.3, softness: 1), pole, 0.07)
  wall.dot(Brush(:kaolin, lasting(31_000), opacity: 2), pole, 0.022)
  for ring in 1..=22 {
    (count, start) = (ring * 11, luck.between(0, tau))
    var trail: F32 = 0
    for k in 0..count {
      // Each star leaves a trail of smaller and smaller prints, as the finger runs out of clay.
      trail = if trail < 0.25 and luck.chance(0.35) { luck.between(0.7, 1.1) } else { trail * 0.84 }
      at = pole
        + direction(start + F32(k) / F32(count) * tau) * (F32(ring) * 0.05)
        + luck.within(0.003)
      if trail < 0.2 or at.y > valley.skyline(at.x) - 0.05 { continue }
      span = lasting(31_300 + ring * 150 + luck.whole(0, 500))
      wall.dot(
        Brush(if ring % 4 == 0 { :yellow_ochre } else { :kaolin }, span, opacity: 1.4),
        at,
        0.003 + trail * 0.011,
      )
    }
  }
}

// The hand itself is never painted. It's the bare stone that the spray didn't reach.
fn Hand.stencil(self, edit wall: Wall, edit luck: Luck) {
  for k in 0..9000 {
    spot = luck.within(1.75) - vec2(0, 0.25)
    gap = distance_to_hand(spot)
    density = exp(gap * -4.5) * saturate(2.4 - spot.y * 2.2)
    if gap < 0.008 or not luck.chance(density) { continue }

    at = @palm + (spot * vec2(@thumb, 1)).rotate(direction(@tilt)) * @size
    span = lasting(@newest + luck.whole(0, spraying))
    pigment: Pigment = if luck.chance(exp(gap * -9) * 0.7) { :yellow_ochre } else { :red_ochre }
    if k % 3 == 0 {
      wall.dot(Brush(pigment, span), at, luck.between(0.002, 0.005))
    } else {
      wall.dot(
        Brush(pigment, span, opacity: density * 0.75, softness: 0.7),
        at,
        min(gap * 1.3 + 0.012, 0.25) * @size,
      )
    }
  }
}

data Bone { from: Vec2, to: Vec2, radius: F32 }

// The wrist, the two sides of the palm, the thumb, and the fingers from the first to the little
// one.
const bones: List<Bone> = [
  Bone { from: vec2(0, 1.4), to: vec2(0, 0.3), radius: 0.27 },
  Bone { from: vec2(-0.1, 0.14), to: vec2(-0.17, -0.16), radius: 0.25 },
  Bone { from: vec2(0.1, 0.16), to: vec2(0.13, -0.22), radius: 0.26 },
  Bone { from: vec2(0.2, 0.22), to: vec2(0.5, 0), radius: 0.14 },
  Bone { from: vec2(0.5, 0), to: vec2(0.76, -0.2), radius: 0.105 },
  Bone { from: vec2(0.23, -0.28), to: vec2(0.43, -0.98), radius: 0.095 },
  Bone { from: vec2(0.04, -0.3), to: vec2(0.06, -1.12), radius: 0.097 },
  Bone { from: vec2(-0.14, -0.28), to: vec2(-0.29, -1.02), radius: 0.092 },
  Bone { from: vec2(-0.28, -0.16), to: vec2(-0.6, -0.7), radius: 0.082 },
]

// It's negative under the hand.
fn distance_to_hand(spot: Vec2) -> F32 {
  var nearest: F32 = 9
  for bone in bones {
    reach = bone.to - bone.from
    along = saturate((spot - bone.from).dot(reach) / reach.length_squared())
    nearest =
      min(nearest, (spot - bone.from - reach * along).length() - bone.radius * mix(1, 0.78, along))
  }

  nearest
}
