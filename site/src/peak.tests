import ./ages { Age }
import ./paintings
import ./wall { Mark }

fn passes_near(wall: Wall, mark: Mark, at: Vec2, reach: F32) -> Bool {
  wall.corners[mark.first..mark.end].any(corner => (corner.at - at).length() < reach)
}

test "one line over the summit is at full strength in every age" {
  seed = u32(each(1..4))
  (wall, summit) = (paintings.paint(seed), Valley(seed).summit)
  lasting =
    wall.marks.filter(mark => Age.all.all(age => mark.brush.span.strength(i32(age.years)) == 1000))
  expect lasting.size == 1 and passes_near(wall, lasting[0], summit, 0.03)
}

// On a cliff, a line's corners are up to 0.07 apart.
test "the first painter's line follows the outline that the horses' painters traced" {
  seed = u32(each(1..=8))
  (wall, ridge) = (paintings.paint(seed), Valley(seed).ridge())
  first_line = wall.marks.filter(mark => mark.brush.span == spans.always)
  expect ridge.all(at => passes_near(wall, first_line[0], at - vec2(0, 0.018), 0.035))
  expect not Valley(seed + 1).ridge().all(at => passes_near(wall, first_line[0], at, 0.06))
  expect wall.showing(15_000).any(mark => {
    mark.brush.pigment == :charcoal and ridge.all(at => passes_near(wall, mark, at, 0.035))
  })
}
