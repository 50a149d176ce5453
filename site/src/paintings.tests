test "a seed always gives the same wall, and another seed gives another" {
  expect paint(1) == paint(1) and paint(1) != paint(2)
}

test "every mark surfaces before it dissolves, and lies at a real place" {
  wall = paint(u32(each(1, 2, 4_000_000_000)))
  expect wall.marks.all(mark => mark.brush.span.surfaces.to <= mark.brush.span.dissolves.from)
  expect wall.corners.all(corner => corner.at.length() < 2)
}

test "the wall is never bare, and something changes in every two centuries" {
  wall = paint(1)
  for years in 2400..35_800 by 200 {
    showing = wall.showing(i32(years))
    expect showing.size > 200 and showing != wall.showing(i32(years + 200))
  }
}

// It changes with any bit of any corner, and with any mark's brush.
fn fingerprint(wall: Wall) -> u32 {
  var words = wall.corners.flat_map(corner => [corner.at.x.bits(), corner.at.y.bits()])
  for mark in wall.marks {
    (brush, surfaces, dissolves) = (mark.brush, mark.brush.span.surfaces, mark.brush.span.dissolves)
    words += [mark.end, u32(Int(brush.pigment))]
    words += [brush.opacity, brush.softness, brush.thinning].map(number => number.bits())
    words += [surfaces.from, surfaces.to, dissolves.from, dissolves.to].map(date => u32.wrap(date))
  }

  var sum: u32 = 0
  for word in words { sum = (sum ^ word) *% 16_777_619 +% (sum >> 15) }
  sum
}

// A link that someone has kept only shows the same picture while its valley has the same marks.
test "a valley keeps the very marks that it has always had" {
  (seed, print) = each(
    (0, 4_111_625_902),
    (1, 3_528_927_047),
    (2, 1_153_655_729),
    (31, 4_100_925_823),
    (108, 2_765_636_324),
    (4055, 201_948_996),
    (4_294_967_295, 3_384_246_632),
  )
  expect fingerprint(paint(u32(seed))) == print
}
