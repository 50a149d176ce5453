// An older painting is fainter, and the next older one shows faintly before its time.
import shading { Vec2, ln, vec2 }
import test_tabs { BrowserTab, TestColor }
import ./ages { Age, Years }
import ./animal { on_coat }
import ./boldness { age_under }
import ./descent { Descent, Hue, pass_time, places_near }
import ./first_painter
import ./helpers { color_at, enter_cave, linger }
import ./herds
import ./lineage
import ./luck { Luck }
import ./paintings
import ./picture { drawn, paint_at }
import ./pupil { Width }
import ./river
import ./rock
import ./scene
import ./sight
import ./sky
import ./spans { Span }
import ./wall { Brush, Wall, find_all }

// How much of a patch of the real rock this brush covers, at a date.
fn cover_of(brush: Brush, date: Int) -> F32 {
  var sum: F32 = 0
  for k in 0..2500 {
    at = vec2(F32(k % 50), F32(k / 50)) * 0.02 - 0.5
    sum += drawn(brush, i32(date), at, rock.grain_at(at)).color.a
  }

  sum / 2500
}

// The brief gives no figure. Wear now takes 1 to 2% of the paint in each age, and 9 to 12% in all.
test "the same brush is fainter in each age than in the one before, but never lost" {
  opacity = F32(each(0.4, 0.95, 1.2))
  covers = Age.all.map(
    age => cover_of(Brush(:umber, Span(age.years, age.years, 1), opacity: opacity), age.years)
  )
  for k in 1..covers.size { expect covers[k] < covers[k - 1] * 0.99 }
  expect covers[0] * 0.5 < covers[5] < covers[0] * 0.92
}

test "no speck of an older mark is bolder than a newer one's" (
  one: Years,
  other: Years,
  x: i8,
  y: i8,
  grain: u8,
  opacity: u8,
) {
  alphas = [min(one, other), max(one, other)].map(years => {
    brush = Brush(:umber, Span(years, years, 1), opacity: F32(opacity) / 100)
    drawn(brush, i32(years), vec2(F32(x), F32(y)) / 128, F32(grain) / 255).color.a
  })

  expect alphas[1] <= alphas[0] + 0.000001
}

test "the river, which every age painted with one brush, is ever fainter on the real wall" {
  wall = paintings.paint(1)
  covers = Age.all[..5].map(age => {
    brush = find_all(wall.showing(i32(age.years)), river.is_water)[0].brush
    cover_of(brush, Int(brush.span.surfaces.to))
  })

  for k in 1..covers.size { expect covers[k] < covers[k - 1] * 0.99 }
}

// Places all over an age's animals, down to their legs and horns, or around the hands.
fn figure_places(herd: Wall, age: Age) -> List<Vec2> {
  if age == :hands { return first_painter.places_around_hands() }
  (date, marks) = (i32(age.years), herd.showing(i32(age.years)))
  var luck = Luck(1)
  List
    .filled_by(3000, _ => vec2(luck.between(-0.9, 0.9), luck.between(-0.2, 0.8)))
    .filter(at => paint_at(herd, marks, date, at).a > 0.3)
}

// The mean share of the rock that an age's finished painting hides at these places.
fn mean_hidden(wall: Wall, age: Age, places: [Vec2]) -> F32 {
  (date, marks) = (i32(age.years), wall.showing(i32(age.years)))
  older_date = i32(age_under(age.years).years)
  older_marks = wall.showing(older_date)
  light = sight.sight_after(age.width())
  var sum: F32 = 0
  for at in places {
    underpaint = paint_at(wall, older_marks, older_date, at)
    sum += scene.pigment_of(paint_at(wall, marks, date, at), underpaint, light).a
  }

  sum / F32(places.size)
}

// The measure is sparse. In some valleys beyond these twelve it finds that the deer hide just over
// nine tenths of what the goats do, where a fine grid finds 87 to 89%. So sample more places before
// you try more valleys.
test "in valley after valley, each finished painting hides a tenth less under its figures" {
  set_time_limit(5m)
  seed = u32(each(1..=12))
  (herd, wall) = (herds.painted_alone(seed), paintings.paint(seed))
  shares = Age.all.map(age => mean_hidden(wall, age, figure_places(herd, age)))
  for k in 1..shares.size { expect shares[k] <= shares[k - 1] * 0.9 }
}

// How much of a hue there would be around a place with no paint at all.
fn bare_hue_near(hue: Hue, at: Vec2, width: Width) -> Int {
  light = sight.sight_after(width)
  places_near(at).sum(place => hue.amount_in(scene.bare_color(place, light))) / 9
}

// Something that an age painted, in a place that the age after it left bare.
data Relic { age: Age, hue: Hue, at: Vec2 }

test "the next age's painting reaches the screen faintly, before the eye has come to it"
    with test_tabs {
  set_time_limit(40m)
  var descent = Descent { tab: enter_cave() }
  for relic in [
    Relic { age: :deer, hue: :red, at: sky.sun_at(9000) },
    Relic { age: :horses, hue: :red, at: sky.sun_at(15_000) },
    Relic { age: :bison, hue: :pale, at: vec2(-0.13, -0.03) },    // The glacier.
    Relic { age: :mammoths, hue: :green, at: vec2(0.05, -0.7) },  // The northern lights.
  ] {
    descent.go_to(relic.age.years - 6000)
    bare = bare_hue_near(relic.hue, relic.at, descent.width)
    expect 8 <= descent.hue_near(relic.hue, relic.at) - bare <= 30
  }

  // The child's hand has no paint of its own until 34,200 years ago.
  hand = first_painter.child
  spray = hand.palm - vec2(hand.thumb * hand.size * 0.62, 0)
  descent.go_to(32_500)
  faint = descent.hue_near(:red, spray) - descent.hue_near(:red, hand.palm)
  descent.go_to(36_000)
  bold = descent.hue_near(:red, spray) - descent.hue_near(:red, hand.palm)
  expect 20 <= faint < bold * 2 / 3
}

// Places along the middle of each of an age's animals, or around the hands.
fn places_on_figures(wall: Wall, age: Age) -> List<Vec2> {
  if age == :hands { return first_painter.places_around_hands() }
  lineage.coats_by_haunt(wall)
    .flat_map(coats => coats.filter(coat => coat.brush.span.strength(i32(age.years)) > 0))
    .flat_map(coat => [20, 35, 46, 52, 58].map(percent => on_coat(wall, coat, percent)))
}

// The share of the rock's light that's missing from the screen. It goes by the blue light, of which
// the figures' pigments give back almost none, and by the median, since a deer has white spots.
fn share_hidden(tab: BrowserTab, age: Age, places: [Vec2]) -> F32 {
  light = sight.sight_after(age.width())
  var shares = List<F32>()
  for at in places.filter(at => at.length() < light.radius - 0.15) {
    blue = shading.srgb(u32(color_at(tab, at).b)).b
    seen = ln(1 - blue.pow(1 / 1.3)) / -1.9  // This undoes the film's curve.
    shares.push(1 - seen / scene.bare_light(at, light).b)
  }

  shares.sorted()[shares.size / 2]
}

test "on the screen, each age's figures hide at most nine tenths as much rock as the last one's"
    with test_tabs {
  set_time_limit(20m)
  seed = u32(each(1, 7))
  (wall, tab) = (paintings.paint(seed), enter_cave("/?valley={seed}"))
  tab.click("Put out the lamp")
  var shares = List<F32>(), width = 0
  for age in Age.all {
    pass_time(tab, age.width() - width)
    width = age.width()
    shares.push(share_hidden(tab, age, places_on_figures(wall, age)))
  }

  for k in 1..shares.size { expect shares[k] <= shares[k - 1] * 0.9 }
  expect shares[0] * 0.35 < shares[5] < shares[0] * 0.6
}

// Places that an age leaves bare, where the next older one has thick paint with little blue in it.
// Under the goats, they're all on the forest's leaves.
fn places_of_older_paint(wall: Wall, age: Age) -> List<Vec2> {
  (date, older_date) = (i32(age.years), i32(Age.all[Int(age) + 1].years))
  (marks, older_marks) = (wall.showing(date), wall.showing(older_date))
  List.filled_by(40 * 40, k => vec2(F32(k % 40) - 19.5, F32(k / 40) - 19.5) / 28).filter(at => {
    older = paint_at(wall, older_marks, older_date, at)
    older.a > 0.9
      and older.b < 0.07
      and (age != :goats or older.g > older.r)
      and paint_at(wall, marks, date, at).a < 0.02
  })
}

test "at the first four heights the next older painting lies faintly on bare rock, and on a return"
    with test_tabs {
  set_time_limit(40m)
  wall = paintings.paint(1)
  places = Age.all[..4].map(age => places_of_older_paint(wall, age))
  var descent = Descent { tab: enter_cave() }, first_looks = List<List<TestColor>>()
  for k, age in Age.all[..4] {
    descent.go_to(age.years)
    under = share_hidden(descent.tab, age, places[k])
    top = share_hidden(descent.tab, age, places_on_figures(wall, age))
    expect places[k].size >= 10 and 0.2 <= under <= top * 0.55
    first_looks.push(descent.colors(places[k][..10]))
  }

  for k, age in Age.all[..4] {
    descent.tab.click("Return to {age.title}")
    linger(descent.tab, 1m)
    expect descent.colors(places[k][..10]) == first_looks[k]
  }
}
