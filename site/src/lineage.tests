import ./herds
import ./paintings
import ./patch { Patch }
import ./wall { Mark, broken_dates, corners_of, count_showing, find_all }

test "at the height of an age, every animal is of that age's kind" (temper: u8) {
  kinds = [anatomy.goat, anatomy.deer, anatomy.horse, anatomy.bison, anatomy.mammoth]
  line = Lineage { haunt: herds.first_herd[0], temper: F32(temper) }
  for k, kind in kinds {
    years = ages.Age.all[k].years
    expect line.animal_at(Span(years, years, 0)).body == kind
  }
}

test "no outline leaps between one generation and the next" {
  for years in 2400..32_000 by 80 {
    (newer, older) = (body_at(F32(years)), body_at(F32(years + 560)))
    for k, point in newer.back { expect (point - older.back[k]).length() < 15 }
    for k, point in newer.belly { expect (point - older.belly[k]).length() < 15 }
  }
}

// The coats of each haunt's animals. A new haunt begins wherever the dates start over.
pub fn coats_by_haunt(wall: Wall) -> List<List<Mark>> {
  var lines = List<List<Mark>>(), last_date: i32 = 100_000
  for coat in find_all(wall.marks, animal.is_coat) {
    if coat.brush.span.surfaces.to < last_date { lines.push([]) }
    lines[lines.size - 1].push(coat)
    last_date = coat.brush.span.surfaces.to
  }

  lines
}

test "on the real wall, no animal blinks out, and each is alone for three quarters of the time" {
  seed = u32(each(1, 2))
  (lines, herd) = (coats_by_haunt(paintings.paint(seed)), herds.haunts_in(seed))
  expect lines.size == herd.size
  for k, coats in lines {
    expect broken_dates(coats, herd[k].newest, 29_800) == []
    dates = List.filled_by(2240, step => 7000 + step * 10)
    expect dates.count(date => count_showing(coats, date) == 1) * 4 >= dates.size * 3
  }
}

test "at an age's height, each of its animals is one whole painting" {
  seed = u32(each(1, 2, 7, 10))
  (lines, herd) = (coats_by_haunt(paintings.paint(seed)), herds.haunts_in(seed))
  for age in ages.Age.all[..5] {
    for k, coats in lines {
      strengths =
        coats.map(coat => Int(coat.brush.span.strength(i32(age.years)))).filter(part => part > 0)
      expect strengths == if herd[k].newest <= age.years { [1000] } else { [] }
    }
  }
}

// The huts have gone by 5,250 years ago, so the last painting that can meet one begins at 5,380.
test "in any pose, an animal keeps to the room that it's given while the village stands" {
  set_time_limit(2m)
  (scale, horns) = (F32(each(0.0013, 0.004)), F32(each(0.0, 1.15)))
  haunt = Haunt { feet: vec2(0.3, 0.2), scale, horns, newest: 2100 }
  for step in 0..400 {
    line = Lineage { haunt, temper: F32(step) / 4 }
    for newest in [2100, 2250, 2400, 3500, 4500, 5380] {
      var wall = Wall(), luck = Luck(1)
      line.animal_at(Span(newest, newest + 430, 130)).paint(edit wall, edit luck)
      room = if newest <= ages.newest { haunt.goats_room() } else { haunt.room() }
      expect wall.corners.all(corner => Patch.above(corner.at, 0, 0).overlaps(room))
    }
  }
}

// The tips of a dab's oval, or any other mark's corners.
fn edge_of(wall: Wall, mark: Mark) -> List<shading.Vec2> {
  corners = corners_of(wall, [mark])
  [a, b, c, d] = corners else return corners
  [a.mix(b, 0.5), b.mix(d, 0.5), d.mix(c, 0.5), c.mix(a, 0.5)]
}

test "in any pose, an animal's figure covers all the paint of its head and body" {
  (scale, age) = (F32(each(0.001, 0.004)), ages.Age.all[each(0..5)])
  haunt = Haunt { feet: vec2(0.1, 0.2), scale, horns: 1, newest: 2100 }
  var luck = Luck(1)
  for step in 0..400 {
    var wall = Wall()
    posed = Lineage { haunt, temper: F32(step) / 4 }.animal_at(Span(age.years, age.years, 0))
    posed.paint(edit wall, edit luck)
    figure = posed.figure()
    edge = animal.head_and_body(wall.marks).flat_map(mark => edge_of(wall, mark))
    expect edge.filter(at => not figure.covers(at)) == []
  }
}
