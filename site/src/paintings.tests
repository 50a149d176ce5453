import shading { Vec2, vec2 }
import ./ages { Age }
import ./patch { Patch }
import ./animal { is_coat }
import ./carried_lamp { CarriedLamp }
import ./opening
import ./spans
import ./wall { Mark, corners_of, find_all, lies_on }

fn passes_near(wall: Wall, mark: Mark, at: Vec2, reach: F32) -> Bool {
  wall.corners[mark.first..mark.end].any(corner => (corner.at - at).length() < reach)
}

test "the summit is the highest point, and is inside the narrowest opening" (seed: u32) {
  valley = Valley(seed)
  expect valley.skyline(valley.summit.x).is_near(valley.summit.y, 0.0001)
  expect valley.ridge().all(at => at.y >= valley.summit.y - 0.0001)
  expect valley.summit.length() < 0.6
}

test "a seed always gives the same wall, and another seed gives another" {
  expect paint(1) == paint(1) and paint(1) != paint(2)
}

test "one line over the summit is at full strength in every age" {
  seed = u32(each(1..4))
  (wall, summit) = (paint(seed), Valley(seed).summit)
  lasting =
    wall.marks.filter(mark => Age.all.all(age => mark.brush.span.strength(i32(age.years)) == 1000))
  expect lasting.size == 1 and passes_near(wall, lasting[0], summit, 0.03)
}

// On a cliff, a line's corners are up to 0.07 apart.
test "the first painter's line follows the outline that the horses' painters traced" {
  seed = u32(each(1..=8))
  (wall, ridge) = (paint(seed), Valley(seed).ridge())
  first_line = wall.marks.filter(mark => mark.brush.span == spans.always)
  expect ridge.all(at => passes_near(wall, first_line[0], at - vec2(0, 0.018), 0.035))
  expect not Valley(seed + 1).ridge().all(at => passes_near(wall, first_line[0], at, 0.06))
  expect wall.showing(15_000).any(mark => {
    mark.brush.pigment == :charcoal and ridge.all(at => passes_near(wall, mark, at, 0.035))
  })
}

test "the river wanders, but never far between one painting and the next" (seed: u32, place: u8) {
  (valley, along) = (Valley(seed), 0.3 + F32(place) / 255 * 0.7)
  courses = List.filled_by(83, k => valley.river(along, 2400 + F32(k) * 360).x)
  for k in 1..courses.size { expect courses[k].is_near(courses[k - 1], 0.05) }
  expect courses.sorted()[82] - courses.sorted()[0] > 0.1
}

test "every mark surfaces before it dissolves, and lies at a real place" {
  wall = paint(u32(each(1, 2, 4_000_000_000)))
  expect wall.marks.all(mark => mark.brush.span.surfaces.to <= mark.brush.span.dissolves.from)
  expect wall.corners.all(corner => corner.at.length() < 2)
}

test "the wall is never bare, and something changes in every two centuries" {
  wall = paint(1)
  for years in 2400..35_800 by 200 {
    showing = wall.showing(i32(years))
    expect showing.size > 200 and showing != wall.showing(i32(years + 200))
  }
}

// It changes with any bit of any corner, and with any mark's brush.
fn fingerprint(wall: Wall) -> u32 {
  var words = wall.corners.flat_map(corner => [corner.at.x.bits(), corner.at.y.bits()])
  for mark in wall.marks {
    (brush, surfaces, dissolves) = (mark.brush, mark.brush.span.surfaces, mark.brush.span.dissolves)
    words += [mark.end, u32(Int(brush.pigment))]
    words += [brush.opacity, brush.softness, brush.thinning].map(number => number.bits())
    words += [surfaces.from, surfaces.to, dissolves.from, dissolves.to].map(date => u32.wrap(date))
  }

  var sum: u32 = 0
  for word in words { sum = (sum ^ word) *% 16_777_619 +% (sum >> 15) }
  sum
}

test "valley 1 has the very marks that it had before the valleys differed" {
  expect fingerprint(paint(1)) == 3_528_927_047
}

// A link that someone has kept only shows the same picture while its valley has the same marks.
test "other valleys keep their marks too" {
  (seed, print) = each(
    (0, 4_111_625_902),
    (2, 1_153_655_729),
    (31, 4_100_925_823),
    (108, 2_765_636_324),
    (4055, 201_948_996),
    (4_294_967_295, 3_384_246_632),
  )
  expect fingerprint(paint(u32(seed))) == print
}

// The marks of each of a valley's animals that's painted at a date. A painting of one is a run of
// marks that have the same span.
fn animals_at(herd: Wall, date: Int) -> List<List<Mark>> {
  var animals = List<List<Mark>>(), last: Mark? = none
  for mark in herd.showing(i32(date)) {
    if last?.end != mark.first { animals.push([]) }
    animals[animals.size - 1].push(mark)
    last = mark
  }

  expect animals.size == find_all(herd.showing(i32(date)), is_coat).size
  animals
}

// The least patch that holds these marks.
fn extent_of(wall: Wall, marks: [Mark]) -> Patch {
  var top_left = vec2(9, 9), bottom_right = vec2(-9, -9)
  for mark in marks {
    for corner in wall.corners[mark.first..mark.end] {
      (top_left, bottom_right) = (top_left.min(corner.at), bottom_right.max(corner.at))
    }
  }

  Patch { top_left, bottom_right }
}

// The herd and the village, each on a wall of its own. Nothing that's painted later shows with
// them.
fn herd_and_village(seed: u32) -> (Wall, Wall) {
  var homes = Wall()
  Village(Valley(seed), seed).paint(edit homes, seed)
  (herds.painted_alone(seed), homes)
}

// Whether the iris's fringe or the lamp leaves this place in view as a visit begins.
fn is_in_view(at: Vec2) -> Bool {
  from_wick = at - CarriedLamp(0).at
  is_behind_bowl = (from_wick.x - 0.012).abs() < 0.12 and from_wick.y > -0.02
  is_behind_flame = from_wick.x.abs() < 0.05 and from_wick.y > -0.19
  at.length() < opening.radius_at(0) - 0.03 and not is_behind_bowl and not is_behind_flame
}

fn count_whole_goats(herd: Wall) -> Int {
  goats = animals_at(herd, 2400)
  extents = goats.map(goat => extent_of(herd, goat))
  goats.count(goat => {
    extents.count(other => other.overlaps(extent_of(herd, goat))) == 1
      and goat.all(mark => mark.brush.span.strength(2400) == 1000)
      and goat.all(mark => herd.corners[mark.first..mark.end].all(corner => is_in_view(corner.at)))
  })
}

// The dates at which some part of an animal lies on a hut.
fn dates_on_huts(herd: Wall, homes: Wall) -> List<Int> {
  huts = village.huts_in(homes)
  List.filled_by(300, k => 2400 + k * 10).filter(date => {
    marks = herd.showing(i32(date))
    huts.filter(hut => hut[0].brush.span.strength(i32(date)) > 0).any(hut => {
      extent = extent_of(homes, hut)
      corners_of(herd, marks.filter(mark => extent_of(herd, [mark]).overlaps(extent)))
        .any(at => hut.any(part => lies_on(homes, part, at)))
    })
  })
}

// How many tenths of these places are in view, and behind no goat.
fn tenths_in_view(places: [Vec2], herd: Wall) -> Int {
  goats = herd.showing(2400)
  places.count(at => is_in_view(at) and not goats.any(mark => lies_on(herd, mark, at))) * 10
    / places.size
}

fn check_first_sight(seed: u32) {
  (valley, (herd, homes)) = (Valley(seed), herd_and_village(seed))
  smoke = corners_of(homes, find_all(homes.showing(2400), village.is_smoke))
  expect tenths_in_view([valley.summit], herd) == 10
  expect tenths_in_view(smoke, herd) >= 7
  expect tenths_in_view(List.filled_by(20, k => valley.river(F32(k) * 0.02, 2480)), herd) >= 7
  expect count_whole_goats(herd) >= 2
  expect dates_on_huts(herd, homes) == []
}

test "the first valleys show a summit, river, smoke and two whole goats, and no animal on a hut" {
  check_first_sight(u32(each(0, 1, 2, 3, 4, 5, 6, 7, 8, 10, 744, 4055, 4_294_967_295)))
}

test "any valley shows a summit, river, smoke and two whole goats, and no animal on a hut" (
  seed: u32,
) {
  check_first_sight(seed)
}

// An animal's head and body, with their outline, hair, ear and beard. It's painted as its legs, a
// pale wash, its coat and outline, its tail, dabs for its hair and face, and then any horns, trunk
// and tusks.
pub fn head_and_body(animal: [Mark]) -> List<Mark> {
  coat = animal.find_where(is_coat) else panic("the animal has no coat")
  hair = animal.find_where(is_dab) else panic("the animal has no face")
  count = animal[hair..].find_where(mark => not is_dab(mark)) else animal[hair..].size
  animal[coat - 1..hair - 1] + animal[hair..hair + count]
}

fn is_dab(mark: Mark) -> Bool { mark.end - mark.first == 4 }

// Whether a corner of any of these marks lies on one of the others.
fn reaches_into(herd: Wall, marks: [Mark], others: [Mark]) -> Bool {
  extent = extent_of(herd, marks)
  others.filter(other => extent_of(herd, [other]).overlaps(extent)).any(other => {
    marks.filter(mark => extent_of(herd, [mark]).overlaps(extent_of(herd, [other]))).any(mark => {
      herd.corners[mark.first..mark.end].any(corner => lies_on(herd, other, corner.at))
    })
  })
}

// The ages at whose heights one animal's head or body lies on another's.
fn ages_with_fused_animals(herd: Wall, has_hair: Bool = true) -> List<Age> {
  Age.all[..5].filter(age => {
    bodies = animals_at(herd, age.years)
      .map(animal => head_and_body(animal).filter(mark => has_hair or not is_dab(mark)))
    bodies.any(body => bodies.any(other => other != body and reaches_into(herd, body, other)))
  })
}

test "no two horses share a head, and no two mammoths make a lump" {
  (herd, _) = herd_and_village(u32(each(31, 37, 199, 363, 749, 799)))
  expect ages_with_fused_animals(herd) == []
}

// The ages from the deer's on at whose heights the iris's fringe reaches a head, which is the front
// third of a coat.
fn ages_with_hidden_heads(herd: Wall) -> List<Age> {
  Age.all[1..5].filter(age => {
    find_all(herd.showing(i32(age.years)), is_coat).any(coat => {
      head = herd.corners[coat.end - (coat.end - coat.first) / 3..coat.end]
      head.any(corner => corner.at.length() > opening.radius_at(age.width()) - 0.03)
    })
  })
}

test "the iris beheads no deer" {
  (herd, _) = herd_and_village(u32(each(115, 137, 363)))
  expect ages_with_hidden_heads(herd) == []
}

fn check_each_animal_shows(seed: u32) {
  (herd, _) = herd_and_village(seed)
  expect (seed, ages_with_fused_animals(herd), ages_with_hidden_heads(herd)) == (seed, [], [])
}

test "in valleys 2 to 999, each animal can be made out by itself at every height" {
  set_time_limit(5m)
  for seed in 2..=999 { check_each_animal_shows(u32(seed)) }
}

test "in any valley but the first, each animal can be made out by itself at every height" (
  seed: u32,
) {
  if seed != 1 { check_each_animal_shows(seed) }
}

// Its marks can't change, and one mammoth's long hair touches another.
test "in valley 1, no two coats or outlines meet at any height, and every head shows" {
  (herd, _) = herd_and_village(1)
  expect ages_with_fused_animals(herd, has_hair: false) == []
  expect ages_with_fused_animals(herd) == [:mammoths] and ages_with_hidden_heads(herd) == []
}
