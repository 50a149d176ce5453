// How much of the wall can be seen, past the iris and the lamp. Places are measured from the middle
// of the opening, with y running down, and the window's shorter side is 2.0 long.
//
// The villages and herds are placed by the limits here. So moving the ledge or changing the
// opening's size moves them too, and changes the picture that a kept link leads to.
import shading { Vec2, exp, vec2 }
import ./ages { Age }
import ./patch { Patch }
import ./pupil { Width }

// Like a real pupil, the opening grows quickly at first, and then very slowly.
pub fn radius_at(width: Width) -> F32 {
  early = 1 - exp(F32(width) / -7000)
  late = (F32(width) / F32(pupil.widest)).pow(0.7)
  0.68 + early * 0.17 + late * 0.23
}

// How far the fringe that iris.stet draws reaches into the opening.
const fringe = 0.04

// Nothing this near the middle is behind the iris.
pub fn clear_radius_at(width: Width) -> F32 { radius_at(width) - fringe }

// Where the lamp's wick is when nobody is carrying it.
pub const ledge = vec2(0.2, 0.5)

// What the bowl and flame that lamp.stet draws hide from there.
const behind_the_lamp = Patch {
  top_left: (ledge - vec2(0.12, 0.19)).map(in_hundredths),
  bottom_right: (ledge + vec2(0.14, 0.1)).map(in_hundredths),
}

const lamplit_radius = in_hundredths(clear_radius_at(pupil.narrowest))

// Whether all of a patch shows as a visit begins.
pub fn shows_by_lamplight(patch: Patch) -> Bool {
  patch.is_within(lamplit_radius) and not patch.overlaps(behind_the_lamp)
}

// All of a village shows at the goats' height, with a little to spare.
pub const village_radius = in_hundredths(clear_radius_at(Age.goats.width()) - 0.01)

// A herd spreads over the opening of the deer's height, where a rump may be just behind the iris.
pub const herd_radius = in_hundredths(radius_at(Age.deer.width()) + 0.02)

// The limits are rounded, so that no valley depends on the last digit of the sums above.
fn in_hundredths(length: F32) -> F32 { (length * 100).round() / 100 }
