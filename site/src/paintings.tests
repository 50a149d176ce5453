import shading { Vec2 }
import ./ages { Age }
import ./wall { Mark }

fn passes_near(wall: Wall, mark: Mark, at: Vec2, reach: F32) -> Bool {
  wall.corners[mark.first..mark.end].any(corner => (corner.at - at).length() < reach)
}

test "the summit is the highest point, and is inside the narrowest opening" (seed: u32) {
  valley = Valley(seed)
  expect valley.skyline(valley.summit.x).is_near(valley.summit.y, 0.0001)
  expect valley.ridge().all(at => at.y >= valley.summit.y - 0.0001)
  expect valley.summit.length() < 0.6
}

test "a seed always gives the same wall, and another seed gives another" {
  expect paint(1) == paint(1) and paint(1) != paint(2)
}

test "one line over the summit is at full strength in every age" {
  seed = u32(each(1..4))
  (wall, summit) = (paint(seed), Valley(seed).summit)
  lasting =
    wall.marks.filter(mark => Age.all.all(age => mark.brush.span.strength(i32(age.years)) == 1000))
  expect lasting.size == 1 and passes_near(wall, lasting[0], summit, 0.03)
}

test "the river wanders, but never far between one painting and the next" (seed: u32, place: u8) {
  (valley, along) = (Valley(seed), 0.3 + F32(place) / 255 * 0.7)
  courses = List.filled_by(83, k => valley.river(along, 2400 + F32(k) * 360).x)
  for k in 1..courses.size { expect courses[k].is_near(courses[k - 1], 0.05) }
  expect courses.sorted()[82] - courses.sorted()[0] > 0.1
}

test "every mark surfaces before it dissolves, and lies at a real place" {
  wall = paint(u32(each(1, 2, 4_000_000_000)))
  expect wall.marks.all(mark => mark.brush.span.surfaces.to <= mark.brush.span.dissolves.from)
  expect wall.corners.all(corner => corner.at.length() < 2)
}

test "the wall is never bare, and something changes in every two centuries" {
  wall = paint(1)
  for years in 2400..35_800 by 200 {
    showing = wall.showing(i32(years))
    expect showing.size > 200 and showing != wall.showing(i32(years + 200))
  }
}

// It changes with any bit of any corner, and with any mark's brush.
fn fingerprint(wall: Wall) -> u32 {
  var words = wall.corners.flat_map(corner => [corner.at.x.bits(), corner.at.y.bits()])
  for mark in wall.marks {
    (brush, surfaces, dissolves) = (mark.brush, mark.brush.span.surfaces, mark.brush.span.dissolves)
    words += [mark.end, u32(Int(brush.pigment))]
    words += [brush.opacity, brush.softness, brush.thinning].map(number => number.bits())
    words += [surfaces.from, surfaces.to, dissolves.from, dissolves.to].map(date => u32.wrap(date))
  }

  var sum: u32 = 0
  for word in words { sum = (sum ^ word) *% 16_777_619 +% (sum >> 15) }
  sum
}

test "valley 1 has the very marks that it had before the valleys differed" {
  expect fingerprint(paint(1)) == 3_528_927_047
}
