// Seeded chance, in the forms that the painters need.
import math { tau }
import random { Rng }
import shading { Vec2, direction, mix, sqrt }

pub type Luck { rng: Rng }

pub fn Luck.new(seed: u32) -> Luck { Luck { rng: random.new(seed) } }

pub fn Luck.between(edit self, low: F32, high: F32) -> F32 { mix(low, high, F32(@rng.float())) }

pub fn Luck.whole(edit self, low: Int, high: Int) -> Int { @rng.between(low, high) }

pub fn Luck.chance(edit self, probability: F32) -> Bool { @between(0, 1) < probability }

// A point anywhere in a disc around the origin.
pub fn Luck.within(edit self, radius: F32) -> Vec2 {
  angle = @between(0, tau)
  direction(angle) * (sqrt(@between(0, 1)) * radius)
}
