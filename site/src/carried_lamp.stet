// The lamp as it's seen: its flame, which fades in and out, and the fingers that carry it over the
// rock. It follows a visit, and has no say in the light or the wait.
import shading { Vec2, exp, mix }
import ./opening { ledge, radius_at }
import ./visit { Time, Visit }

// How far from the middle it can be carried.
const reach: F32 = 0.56

// The lamp as it stood at `time`. `flame` runs from 0.0 when it's out to 1.0 when it's lit.
// `pointers` has the place of each finger or mouse that's on the rock, by its id.
pub type CarriedLamp {
  time: Time,
  pub readonly flame: F32 = 1,
  pub readonly at: Vec2 = ledge,
  pointers: Map<Int, Vec2> = Map(),
}

// A visit begins with the lamp alight on its ledge.
pub fn CarriedLamp.new(now: Time) -> CarriedLamp { CarriedLamp { time: now } }

// Fades and glides up to the visit's time. All of that counts as spent in the visit's present
// light, so call this before a press changes it.
pub fn CarriedLamp.follow(edit self, visit: Visit) {
  require visit.time >= @time

  seconds = F32(visit.time - @time) / 1000
  @time = visit.time
  @flame = mix(if visit.light == :lit { 1 } else { 0 }, @flame, exp(seconds * -3))
  hand = @pointer() else ledge
  @at = (hand * (reach / max(hand.length(), reach))).mix(@at, exp(seconds * -5))
}

// `at` is a place on the wall. A pointer that's outside the opening touches nothing.
pub fn CarriedLamp.point(edit self, edit visit: Visit, id: Int, at: Vec2?) {
  spec earlier = old visit
  claim visit.time == earlier.time and visit.pupil == earlier.pupil and visit.light == earlier.light
  claim visit.stirred_at == visit.time
    and visit.valley == earlier.valley
    and visit.shared == earlier.shared

  // A finger lets go when it's lifted, and nothing that it does moves or lifts another.
  claim if at is none { not @pointers.has(id) }
  claim every other: Int {
    if other != id { identical(@pointers.get(other), (old @pointers).get(other)) }
  }

  visit.stir()
  if at is some(place) and place.length() < radius_at(visit.pupil.width) {
    @pointers[id] = place
  } else {
    _ = @pointers.swap_remove(id)
  }
}

// Of two pointers on the rock, the later to come carries the lamp.
pub fn CarriedLamp.pointer(self) -> Vec2? { @pointers.values().last() }
