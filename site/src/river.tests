import ./ice
import ./paintings
import ./wall { Mark, broken_dates, corners_of, find_all, lies_on }

// Nothing else on the wall is painted with this brush.
pub fn is_water(mark: Mark) -> Bool { mark.brush == water_brush(mark.brush.span) }

test "on the real wall, the river is unbroken from the newest date to 32,000 years ago" {
  waters = find_all(paintings.paint(u32(each(1, 2))).marks, is_water)
  expect broken_dates(waters, 2400, 32_000) == []
}

// The river and the glacier, each on a wall of its own.
fn water_and_ice(seed: u32) -> (Wall, Wall) {
  var water = Wall(), glacier = Wall(), luck = Luck(seed)
  paint(edit water, Valley(seed), edit luck)
  ice.paint_glacier(edit glacier, Valley(seed), edit luck)
  (water, glacier)
}

test "at the edge of the ice, no scrap of the river lies beside the glacier" {
  (water, glacier) = water_and_ice(u32(each(1, 2, 7, 10)))
  (water_marks, ice_marks) = (water.showing(21_000), glacier.showing(21_000))
  expect water_marks.any(is_water)
  beside = corners_of(water, water_marks)
    .filter(at => at.y < 0.1 and not ice_marks.any(mark => lies_on(glacier, mark, at)))
  expect beside == []
}

test "in any valley, the river and its ripples start in the glacier's cliff" (seed: u32) {
  (water, glacier) = water_and_ice(seed)
  for age in [ages.Age.bison, ages.Age.mammoths] {
    (water_marks, ice_marks) = (water.showing(i32(age.years)), glacier.showing(i32(age.years)))
    course = find_all(water_marks, is_water)[0]
    source = water.corners[course.first].at.mix(water.corners[course.first + 1].at, 0.5)
    expect ice_marks.any(mark => lies_on(glacier, mark, source))

    // Some of the cliff is at least as high as any water, and is to each side of what's level with
    // it.
    cliff = corners_of(glacier, ice.cliff_of(ice_marks))
    for at in corners_of(water, water_marks) {
      expect cliff.any(edge => edge.y <= at.y)
      if cliff.any(edge => edge.y >= at.y) {
        expect cliff.any(edge => edge.x < at.x - 0.02) and cliff.any(edge => edge.x > at.x + 0.02)
      }
    }
  }
}
