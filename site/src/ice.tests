import ./wall { Mark, count_showing, middle_of, presence_of }

// A flake shows for 100 years, less any part of a 45-year ramp that's cut off at an age's height.
pub fn is_snowflake(mark: Mark) -> Bool {
  span = mark.brush.span
  mark.brush.pigment == :kaolin and 78 <= span.dissolves.to - span.surfaces.from <= 100
}

// One painting of the glacier begins with the cliff at its snout.
pub fn cliff_of(glacier: [Mark]) -> List<Mark> { glacier[..strokes_in_cliff] }

fn snowfall(seed: u32) -> Wall {
  var wall = Wall(), luck = Luck(seed)
  paint_snowfall(edit wall, edit luck)
  wall
}

test "snow falls all through the long winter, and never in a warm age or the first painter's time" {
  wall = snowfall(u32(each(1, 2)))
  for years in 24_000..32_000 by 100 { expect count_showing(wall.marks, years) >= 30 }
  expect wall.marks.all(
    mark => mark.brush.span.surfaces.from > 21_000 and mark.brush.span.dissolves.to < 32_200
  )
}

test "a flake falls a little way at a time as the years come forward, and doesn't blink" {
  wall = snowfall(1)
  expect wall.marks.all(is_snowflake)
  for flake in wall.marks.chunks(dots_in_flake) {
    for k in 1..flake.size {
      (newer, older) = (flake[k - 1], flake[k])
      fall = middle_of(wall, newer) - middle_of(wall, older)
      expect newer.brush.span.middle() < older.brush.span.middle()
      expect fall.y > fall.x.abs() and fall.length() < 0.04
    }
  }

  flake = wall.marks[..dots_in_flake]
  for date in flake[0].brush.span.surfaces.to..=flake[flake.size - 1].brush.span.dissolves.from {
    expect presence_of(flake, date, 1000) >= 1000
  }
}
