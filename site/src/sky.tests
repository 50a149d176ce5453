import ./ages { Age }
import ./valley { horizon }
import ./wall { Mark, middle_of }

pub fn is_cloud(mark: Mark) -> Bool { mark.brush == cloud_brush(mark.brush.span) }

test "every age before the long winter has clouds, high in the sky and clear of the sun" {
  var wall = Wall()
  paint(edit wall, u32(each(1..=20)))
  var cloudy = List<Age>()
  for years in ages.newest..=ages.oldest by 200 {
    prints = wall.showing(i32(years)).filter(is_cloud).map(mark => middle_of(wall, mark))
    expect prints.all(at => at.y < horizon - 0.4 and at.length() < 1.1)
    expect prints.all(at => (at - sun_at(F32(years))).length() > 0.08)
    if years >= 24_400 { expect prints.is_empty() }
    if prints.size >= 30 { cloudy.push(ages.age_at(years)) }
  }

  expect Age.all[..4].all(age => cloudy.has(age))
}
