// What every valley shows by lamplight, and that no animal stands on a hut.
import shading { Vec2 }
import ./carried_lamp { CarriedLamp }
import ./herds { animals_at }
import ./opening
import ./valley { Valley }
import ./village
import ./wall { Wall, corners_of, extent_of, find_all, lies_on }

// Whether the iris's fringe or the lamp leaves this place in view as a visit begins.
fn is_in_view(at: Vec2) -> Bool {
  from_wick = at - CarriedLamp(0).at
  is_behind_bowl = (from_wick.x - 0.012).abs() < 0.12 and from_wick.y > -0.02
  is_behind_flame = from_wick.x.abs() < 0.05 and from_wick.y > -0.19
  at.length() < opening.radius_at(0) - 0.03 and not is_behind_bowl and not is_behind_flame
}

fn count_whole_goats(herd: Wall) -> Int {
  goats = animals_at(herd, 2400)
  extents = goats.map(goat => extent_of(herd, goat))
  goats.count(goat => {
    extents.count(other => other.overlaps(extent_of(herd, goat))) == 1
      and goat.all(mark => mark.brush.span.strength(2400) == 1000)
      and goat.all(mark => herd.corners[mark.first..mark.end].all(corner => is_in_view(corner.at)))
  })
}

// The dates at which some part of an animal lies on a hut.
fn dates_on_huts(herd: Wall, homes: Wall) -> List<Int> {
  huts = village.huts_in(homes)
  List.filled_by(300, k => 2400 + k * 10).filter(date => {
    marks = herd.showing(i32(date))
    huts.filter(hut => hut[0].brush.span.strength(i32(date)) > 0).any(hut => {
      extent = extent_of(homes, hut)
      corners_of(herd, marks.filter(mark => extent_of(herd, [mark]).overlaps(extent)))
        .any(at => hut.any(part => lies_on(homes, part, at)))
    })
  })
}

// How many tenths of these places are in view, and behind no goat.
fn tenths_in_view(places: [Vec2], herd: Wall) -> Int {
  goats = herd.showing(2400)
  places.count(at => is_in_view(at) and not goats.any(mark => lies_on(herd, mark, at))) * 10
    / places.size
}

fn check_first_sight(seed: u32) {
  // Nothing that's painted later shows with the herd and the village.
  (valley, herd, homes) = (Valley(seed), herds.painted_alone(seed), village.painted_alone(seed))
  smoke = corners_of(homes, find_all(homes.showing(2400), village.is_smoke))
  expect tenths_in_view([valley.summit], herd) == 10
  expect tenths_in_view(smoke, herd) >= 7
  expect tenths_in_view(List.filled_by(20, k => valley.river(F32(k) * 0.02, 2480)), herd) >= 7
  expect count_whole_goats(herd) >= 2
  expect dates_on_huts(herd, homes) == []
}

test "the first valleys show a summit, river, smoke and two whole goats, and no animal on a hut" {
  check_first_sight(u32(each(0, 1, 2, 3, 4, 5, 6, 7, 8, 10, 744, 4055, 4_294_967_295)))
}

test "any valley shows a summit, river, smoke and two whole goats, and no animal on a hut" (
  seed: u32,
) {
  check_first_sight(seed)
}
