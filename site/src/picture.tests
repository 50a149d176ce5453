import shading { Rgba, vec2 }
import ./ages { Age }
import ./first_painter
import ./herds
import ./luck { Luck }
import ./paintings
import ./river
import ./scene
import ./sight
import ./spans { Span }
import ./wall { Brush, find_all, offset_in }

// What the two shaders draw in the middle of a mark.
fn drawn(brush: Brush, date: Date, at: Vec2, grain: F32) -> Output {
  Smear(Corner { at, offset: vec2(0, 0), mark: 0 }, Mark { brush, first: 0, end: 4 }, date)
    .on_stone(grain)
}

// A coat this thick covers the stone wherever it's present.
fn thick_coat(span: Span, date: Int, grain: F32) -> Output {
  drawn(Brush(:charcoal, span, opacity: 3), i32(date), vec2(0, 0), grain)
}

test "the shaders draw just as much of a mark as is proved to be present" {
  (span, grain) = (Span(5000, 5500, 1000), i32(125 * each(0..=8)))
  for date in 3900..=6600 {
    present = fading.presence(span.strength(i32(date)), grain)
    expect (thick_coat(span, date, F32(grain) / 1000).color.a * 1000).is_near(F32(present), 0.01)
  }
}

test "a mark rises early in its ramp and fades late, and turns to glare only as it goes" {
  (span, grain) = (Span(5000, 5500, 1000), F32(each(0..=10)) / 10)
  for date in 3900..=6600 {
    risen = smoothstep(4000, 4500, F32(date) - grain * 250)
    faded = smoothstep(6000, 6500, F32(date) + grain * 250)
    (output, alpha) = (thick_coat(span, date, grain), risen * (1 - faded))
    expect output.color.a.is_near(alpha, 0.003)
    expect output.second.r.is_near(alpha * smoothstep(0.1, 0.8, faded), 0.005)
  }
}

// How much of a patch of the real rock this brush covers, at a date.
fn cover_of(brush: Brush, date: Int) -> F32 {
  var sum: F32 = 0
  for k in 0..2500 {
    at = vec2(F32(k % 50), F32(k / 50)) * 0.02 - 0.5
    sum += drawn(brush, i32(date), at, rock.grain_at(at)).color.a
  }

  sum / 2500
}

// The brief gives no figure. Wear now takes 1 to 2% of the paint in each age, and 9 to 12% in all.
test "the same brush is fainter in each age than in the one before, but never lost" {
  opacity = F32(each(0.4, 0.95, 1.2))
  covers = Age.all.map(
    age => cover_of(Brush(:umber, Span(age.years, age.years, 1), opacity: opacity), age.years)
  )
  for k in 1..covers.size { expect covers[k] < covers[k - 1] * 0.99 }
  expect covers[0] * 0.5 < covers[5] < covers[0] * 0.92
}

test "no speck of an older mark is bolder than a newer one's" (
  one: ages.Years,
  other: ages.Years,
  x: i8,
  y: i8,
  grain: u8,
  opacity: u8,
) {
  alphas = [min(one, other), max(one, other)].map(years => {
    brush = Brush(:umber, Span(years, years, 1), opacity: F32(opacity) / 100)
    drawn(brush, i32(years), vec2(F32(x), F32(y)) / 128, F32(grain) / 255).color.a
  })

  expect alphas[1] <= alphas[0] + 0.000001
}

test "the river, which every age painted with one brush, is ever fainter on the real wall" {
  wall = paintings.paint(1)
  covers = Age.all[..5].map(age => {
    brush = find_all(wall.showing(i32(age.years)), river.is_water)[0].brush
    cover_of(brush, Int(brush.span.surfaces.to))
  })

  for k in 1..covers.size { expect covers[k] < covers[k - 1] * 0.99 }
}

// What the shaders leave at one place, once they've drawn all of these marks.
pub fn paint_at(wall: Wall, marks: [Mark], date: Date, at: Vec2) -> Rgba {
  var paint = transparent
  for mark in marks {
    offset = offset_in(wall, mark, at) else continue
    smear = Smear(Corner { at, offset, mark: 0 }, mark, date)
    color = smear.on_stone(rock.grain_at(at)).color
    paint = color + paint * (1 - color.a)
  }

  paint
}

// Places all over an age's animals, down to their legs and horns, or around the hands.
fn figure_places(herd: Wall, age: Age) -> List<Vec2> {
  if age == :hands { return first_painter.places_around_hands() }
  (date, marks) = (i32(age.years), herd.showing(i32(age.years)))
  var luck = Luck(1)
  List
    .filled_by(3000, _ => vec2(luck.between(-0.9, 0.9), luck.between(-0.2, 0.8)))
    .filter(at => paint_at(herd, marks, date, at).a > 0.3)
}

// The mean share of the rock that an age's finished painting hides at these places.
fn mean_hidden(wall: Wall, age: Age, places: [Vec2]) -> F32 {
  (date, marks) = (i32(age.years), wall.showing(i32(age.years)))
  older_date = i32(age_under(age.years).years)
  older_marks = wall.showing(older_date)
  light = sight.sight_after(age.width())
  var sum: F32 = 0
  for at in places {
    underpaint = paint_at(wall, older_marks, older_date, at)
    sum += scene.pigment_of(paint_at(wall, marks, date, at), underpaint, light).a
  }

  sum / F32(places.size)
}

test "in valley after valley, each finished painting hides a tenth less under its figures" {
  set_time_limit(5m)
  seed = u32(each(1..=12))
  (herd, wall) = (herds.painted_alone(seed), paintings.paint(seed))
  shares = Age.all.map(age => mean_hidden(wall, age, figure_places(herd, age)))
  for k in 1..shares.size { expect shares[k] <= shares[k - 1] * 0.9 }
}

test "a mark's triangles join each of its corners to the next two, and to no other mark's" {
  brush = Brush(:umber, spans.always)
  marks = [Mark { brush, first: 0, end: 4 }, Mark { brush, first: 10, end: 16 }]
  expect triangles_of(marks) == [0, 1, 2, 1, 2, 3, 10, 11, 12, 11, 12, 13, 12, 13, 14, 13, 14, 15]
}
