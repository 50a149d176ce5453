import ./wall { Wall }

pub fn herd_of(seed: u32) -> List<Haunt> { find(Valley(seed), Village(Valley(seed), seed), seed) }

// How far an animal is, on average, from the nearest one of the other herd.
fn mean_gap(places: [Vec2], others: [Vec2]) -> F32 {
  places.sum(at => others.map(other => (at - other).length()).min() else 9) / F32(places.size)
}

// How far apart two herds are, however one is mirrored, or shifted to put an animal on another.
fn herd_gap(one: [Haunt], other: [Haunt]) -> F32 {
  places = one.map(haunt => haunt.feet)
  var least: F32 = 9
  for mirror in [vec2(1, 1), vec2(-1, 1)] {
    for shift in places.flat_map(at => other.map(haunt => at - haunt.feet * mirror)) {
      moved = other.map(haunt => haunt.feet * mirror + shift)
      least = min(least, max(mean_gap(places, moved), mean_gap(moved, places)))
    }
  }

  least
}

fn least_herd_gap(count: Int) -> F32 {
  herds = List.filled_by(count, k => herd_of(u32(k + 1)))
  var least: F32 = 9
  for k, herd in herds {
    for other in herds[..k] { least = min(least, herd_gap(herd, other)) }
  }

  least
}

// An animal wanders by 0.045, so a smaller gap could be the same herd at another date.
test "no two valleys have one arrangement of the herd, even if it's shifted or mirrored" {
  expect least_herd_gap(8) > 0.09 and least_herd_gap(36) > 0.045
  mirrored = first_herd.map(haunt => Haunt { ..haunt, feet: haunt.feet * vec2(-1, 1) + 0.1 })
  expect herd_gap(first_herd, mirrored) < 0.001
}

// Whether every corner of this wall is in the room that a haunt is given, by lamplight or later.
pub fn has_kept_to(wall: Wall, haunt: Haunt, is_lamplit: Bool) -> Bool {
  room = if is_lamplit { haunt.goats_room() } else { haunt.room() }
  wall.corners.all(corner => Patch.above(corner.at, 0, 0).overlaps(room))
}
