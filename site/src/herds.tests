import shading { Vec2 }
import ./animal { is_coat }
import ./wall { Mark, find_all }

fn herd_of(seed: u32) -> Herd { Herd(Valley(seed), Village(Valley(seed), seed), seed) }

pub fn haunts_in(seed: u32) -> List<Haunt> { herd_of(seed).haunts() }

// A valley's herd, on a wall of its own.
pub fn painted_alone(seed: u32) -> Wall {
  var wall = Wall()
  herd_of(seed).paint(edit wall, seed)
  wall
}

// The marks of each of a valley's animals that's painted at a date. A painting of one is a run of
// marks that have the same span.
pub fn animals_at(herd: Wall, date: Int) -> List<List<Mark>> {
  var animals = List<List<Mark>>(), last: Mark? = none
  for mark in herd.showing(i32(date)) {
    if last?.end != mark.first { animals.push([]) }
    animals[animals.size - 1].push(mark)
    last = mark
  }

  expect animals.size == find_all(herd.showing(i32(date)), is_coat).size
  animals
}

// How far an animal is, on average, from the nearest one of the other herd.
fn mean_gap(places: [Vec2], others: [Vec2]) -> F32 {
  places.sum(at => others.map(other => (at - other).length()).min() else 9) / F32(places.size)
}

// How far apart two herds are, however one is mirrored, or shifted to put an animal on another.
fn herd_gap(one: [Haunt], other: [Haunt]) -> F32 {
  places = one.map(haunt => haunt.feet)
  var least: F32 = 9
  for mirror in [vec2(1, 1), vec2(-1, 1)] {
    for shift in places.flat_map(at => other.map(haunt => at - haunt.feet * mirror)) {
      moved = other.map(haunt => haunt.feet * mirror + shift)
      least = min(least, max(mean_gap(places, moved), mean_gap(moved, places)))
    }
  }

  least
}

fn least_herd_gap(count: Int) -> F32 {
  herds = List.filled_by(count, k => haunts_in(u32(k + 1)))
  var least: F32 = 9
  for k, herd in herds {
    for other in herds[..k] { least = min(least, herd_gap(herd, other)) }
  }

  least
}

// An animal wanders by 0.045, so a smaller gap could be the same herd at another date.
//
// The first limit has little slack: valleys 1 to 8 pass by only 0.0913 to 0.09. So almost any
// change to how herds are gathered or posed may trip it.
test "no two valleys have one arrangement of the herd, even if it's shifted or mirrored" {
  expect least_herd_gap(8) > 0.09 and least_herd_gap(36) > 0.045
  mirrored = first_herd.map(haunt => Haunt { ..haunt, feet: haunt.feet * vec2(-1, 1) + 0.1 })
  expect herd_gap(first_herd, mirrored) < 0.001
}

// A valley's herd before it's posed.
fn gathered_in(seed: u32) -> List<Haunt> {
  valley = Valley(seed)
  (land, count) = (Pasture(valley, Village(valley, seed)), 6 + Int(seed) * 3 % 5)
  var luck = Luck(seed), growth: F32 = 1
  loop {
    if gathering.along_a_trail(land, count, growth, edit luck) is some(herd) { return herd }
    growth *= 0.997
  }
}

fn size_of(herd: [Haunt]) -> F32 { herd.sum(haunt => haunt.scale) }

test "posing leaves a herd as many at every date, and within a twentieth of its size" {
  set_time_limit(5m)
  for seed in 2..=999 {
    (gathered, herd) = (gathered_in(u32(seed)), haunts_in(u32(seed)))
    expect herd.map(haunt => haunt.newest).sorted() == gathered.map(haunt => haunt.newest).sorted()
    expect 0.95 <= size_of(herd) / size_of(gathered) <= 1.001
  }
}

test "herds that once had fused or headless animals are as many as then, and about as large" {
  (seed, count, goats, size) = each(
    (31, 9, 6, 0.0206),
    (37, 7, 2, 0.0134),
    (115, 6, 2, 0.0131),
    (137, 7, 6, 0.0144),
    (199, 8, 4, 0.018),
    (363, 10, 5, 0.0218),
    (749, 8, 3, 0.0154),
    (799, 8, 3, 0.0163),
  )
  herd = haunts_in(u32(seed))
  expect herd.size == count and herd.count(haunt => haunt.newest <= 3000) == goats
  expect F64(size_of(herd)).is_near(size, size * 0.05)
}
