// Each thing that was painted reaches the screen, where and when it should.
import shading { Vec2, vec2 }
import test_tabs { BrowserTab, TestColor, css, wait }
import ./animal { on_coat }
import ./descent { Descent, Hue }
import ./first_painter
import ./haunts { Haunt }
import ./helpers {
  brightness, color_at, colors_along, enter_cave, is_dark, linger, wait_in_the_dark,
}
import ./herds { first_herd }
import ./ice
import ./lineage
import ./paintings
import ./sky
import ./spans
import ./valley { Valley }
import ./wall { Mark, Wall, find_all, middle_of }

with test_tabs

test "the iris is amber and green, has fibers, and draws back in the dark" {
  set_time_limit(5m)
  tab = enter_cave()
  inner = colors_along(tab, vec2(0.8, -0.3), vec2(0.8, -0.1))
  expect inner.all(color => color.r > color.b + 20)
  outer = colors_along(tab, vec2(1.25, -0.2), vec2(1.25, 0.2))
  expect outer.all(color => color.g > color.r)
  levels = outer.map(brightness).sorted()
  expect levels[11] > levels[0] + 20

  wait_in_the_dark(tab, 22m)
  expect colors_along(tab, vec2(0.8, -0.3), vec2(0.8, -0.1)).count(color => color.b > 110) >= 9
}

test "the peak stands in the same place in the first picture and the last" {
  set_time_limit(5m)
  (tab, summit) = (enter_cave(), Valley(1).summit)
  slope = colors_along(tab, summit + vec2(-0.06, 0.2), summit + vec2(0.06, 0.2))
  expect slope.count(color => color.r > color.g * 3 / 2) >= 9

  wait_in_the_dark(tab, 30m)
  expect colors_along(tab, summit - vec2(0, 0.04), summit).any(color => brightness(color) > 135)
  expect brightness(color_at(tab, summit + vec2(0, 0.08))) < 100
}

fn is_blue(color: TestColor) -> Bool { color.b > color.r + 20 }

// A white ripple may lie on the point itself, so this looks just to each side too.
fn is_water(tab: BrowserTab, at: Vec2) -> Bool {
  [0, -1, 1].any(side => is_blue(color_at(tab, at + vec2(F32(side) * 0.012, 0))))
}

test "the river moves, and its bed fills with ice" {
  set_time_limit(5m)
  (tab, valley) = (enter_cave(), Valley(1))
  newer = List.filled_by(12, k => valley.river(0.2 + F32(k) * 0.03, 3000))
  older = List.filled_by(12, k => valley.river(0.2 + F32(k) * 0.03, 9000))
  wait_in_the_dark(tab, 20s)
  expect newer.count(at => is_water(tab, at)) >= 10
  expect older.count(at => is_water(tab, at)) <= 6

  linger(tab, 190s)
  expect newer.count(at => is_water(tab, at)) <= 6
  expect older.count(at => is_water(tab, at)) >= 10
  expect older.count(at => brightness(color_at(tab, at)) > 135) <= 3

  linger(tab, 1110s)
  expect older.count(at => brightness(color_at(tab, at)) > 135) >= 8
}

// How many animals have this color on their flank. It's tried at three heights, since one point may
// fall on a white spot or the pale belly.
fn count_coats(tab: BrowserTab, haunts: [Haunt], has_color: fn(TestColor) -> Bool) -> Int {
  haunts.count(
    haunt => [48, 52, 56].any(
      height => has_color(color_at(tab, haunt.feet - vec2(0, haunt.scale * F32(height))))
    )
  )
}

fn is_red(color: TestColor) -> Bool { color.r > 120 and color.r > color.g * 17 / 10 }
fn is_yellow(color: TestColor) -> Bool { color.g > 90 and color.g > color.b * 17 / 10 }
fn is_brown(color: TestColor) -> Bool { color.b < color.r <= 120 }

// The rock shows through the older paintings. It's gray under the bison, and blue after that.
fn is_faded_red(color: TestColor) -> Bool { color.r > 80 and color.r > max(color.g + 35, color.b) }
fn is_faded_brown(color: TestColor) -> Bool { color.g <= color.r + 10 and color.b <= 120 }
fn is_faded_green(color: TestColor) -> Bool { color.g > color.r + 45 and color.g > color.b - 15 }
fn is_faded_white(color: TestColor) -> Bool { min(color.r, color.b) > 150 }

test "goats turn into deer, horses, bison and mammoths" {
  set_time_limit(5m)
  tab = enter_cave()
  wait_in_the_dark(tab, 20s)
  goats = first_herd.filter(haunt => haunt.newest < 3000)
  expect count_coats(tab, goats, is_brown) == 6
  linger(tab, 190s)
  expect count_coats(tab, first_herd, is_red) >= 7
  linger(tab, 330s)
  expect count_coats(tab, first_herd, is_yellow) >= 7
  linger(tab, 390s)
  expect count_coats(tab, first_herd, is_faded_red) >= 7
  linger(tab, 390s)
  expect count_coats(tab, first_herd, is_faded_brown) >= 7
}

// How many of 48 points, spread over a rectangle, have a kind of color.
fn count_in(tab: BrowserTab, from: Vec2, to: Vec2, is_wanted: fn(TestColor) -> Bool) -> Int {
  points = List.filled_by(48, k => from + (to - from) * vec2(F32(k) / 47, F32(k * 11 % 48) / 47))
  points.count(at => is_wanted(color_at(tab, at)))
}

fn is_leafy(color: TestColor) -> Bool { color.g > max(color.r + 15, color.b) }

test "a forest grows over the pasture, and gives way to grass" {
  set_time_limit(5m)
  (tab, from, to) = (enter_cave(), vec2(0.1, -0.05), vec2(0.65, 0.5))
  wait_in_the_dark(tab, 20s)
  expect count_in(tab, from, to, is_leafy) <= 1
  linger(tab, 190s)
  expect count_in(tab, from, to, is_leafy) >= 5
  linger(tab, 330s)
  expect count_in(tab, from, to, is_leafy) <= 1
  expect count_in(tab, vec2(-0.2, -0.09), vec2(-0.1, 0.1), is_dark) >= 3
}

fn is_white(color: TestColor) -> Bool { min(color.r, color.b) > 185 }

test "huts, smoke, birds and the sun give way to snow and the northern lights" {
  set_time_limit(5m)
  tab = enter_cave()
  (hut, smoke_from, smoke_to) = (vec2(-0.575, -0.025), vec2(-0.5, -0.45), vec2(-0.38, -0.32))
  (sky_from, sky_to) = (vec2(-0.3, -0.8), vec2(0.3, -0.65))
  wait_in_the_dark(tab, 20s)
  expect is_yellow(color_at(tab, hut))
  expect count_in(tab, smoke_from, smoke_to, is_dark) >= 4
  expect count_in(tab, vec2(-0.13, -0.77), vec2(0, -0.65), is_dark) >= 4  // The birds.
  expect is_red(color_at(tab, sky.sun_at(2800)))
  expect count_in(tab, sky_from, sky_to, is_leafy) == 0

  linger(tab, 1300s)
  expect not is_yellow(color_at(tab, hut)) and not is_red(color_at(tab, sky.sun_at(2800)))
  expect count_in(tab, sky_from, sky_to, is_faded_green) >= 10
  expect count_in(tab, vec2(-0.8, -0.24), vec2(-0.6, -0.2), is_faded_white) >= 10
}

test "after half an hour, only the first painter's stars and hands are left" {
  set_time_limit(5m)
  tab = enter_cave()
  wait_in_the_dark(tab, 30m)
  expect is_faded_white(color_at(tab, Valley(1).summit - vec2(0, 0.15)))
  expect count_in(tab, vec2(-0.5, -0.8), vec2(0.5, -0.6), color => brightness(color) > 100) >= 2
  for hand in [first_painter.parent, first_painter.child] {
    expect is_blue(color_at(tab, hand.palm))
    expect is_faded_red(color_at(tab, hand.palm - vec2(hand.thumb * hand.size * 0.62, 0)))
  }
}

test "the address chooses the valley" {
  set_time_limit(5m)
  tab = enter_cave("/?valley=2")
  wait_in_the_dark(tab, 30m)
  expect Valley(2).ridge()[33..53].count(at => not is_dark(color_at(tab, at - vec2(0, 0.018))))
    >= 16
  expect Valley(1).ridge()[33..53].count(at => not is_dark(color_at(tab, at - vec2(0, 0.018)))) <= 8
}

test "the peak's last coat dissolves into glare, and the picture follows the window's size" {
  set_time_limit(5m)
  (tab, from, to) = (enter_cave(), vec2(0.03, -0.36), vec2(0.08, -0.3))
  wait_in_the_dark(tab, 24m)
  expect count_in(tab, from, to, is_blue) >= 24

  // The coat is now half gone, so the rock shows between its grains.
  linger(tab, 150s)
  expect count_in(tab, from, to, is_white) >= 20 and count_in(tab, from, to, is_dark) == 0
  linger(tab, 210s)
  expect count_in(tab, from, to, is_dark) == 48

  tab.resize(400, 500)
  wait(500ms)
  pole_star = (Valley(1).summit - vec2(0, 0.15)) * 200 + vec2(200, 250)
  expect is_faded_white(tab.color_at(css("canvas"), F64(pole_star.x), F64(pole_star.y)))
}

test "on the screen, a deer stays solid as it's handed over, and only one is left" {
  set_time_limit(40m)
  wall = paintings.paint(1)
  var pairs = List<(Mark, Mark)>()
  for k in [4, 5, 8] {
    coats = lineage.coats_by_haunt(wall)[k].filter(coat => 7500 < coat.brush.span.middle() < 10_500)
    for j in 1..coats.size { pairs.push((coats[j - 1], coats[j])) }
  }

  // This is the deer that moves its neck the most.
  (newer, older) = pairs.max_by(((a, b)) => (on_coat(wall, a, 72) - on_coat(wall, b, 72)).length())
    else panic("there are no deer")
  flank = on_coat(wall, newer, 30).mix(on_coat(wall, older, 30), 0.5)
  var descent = Descent { tab: enter_cave() }, necks = List<List<Bool>>()
  for step in 0..=5 {
    descent.go_to(older.brush.span.surfaces.from + step * 26)
    expect descent.hue_near(:red, flank) > 50
    colors = descent.colors([on_coat(wall, newer, 72), on_coat(wall, older, 72)])
    necks.push(colors.map(color => Hue.red.amount_in(color) > 50))
  }

  expect necks[..2].all(reds => reds == [true, false])
  expect necks[2..4].all(reds => reds.has(true))
  expect necks[4..].all(reds => reds == [false, true])
}

// Where the marks of one kind lie in the sky, if they're at full strength at this date.
fn places_in_sky(wall: Wall, date: Int, is_of_kind: fn(Mark) -> Bool) -> List<Vec2> {
  find_all(wall.marks, is_of_kind)
    .filter(mark => mark.brush.span.strength(i32(date)) == spans.full)
    .map(mark => middle_of(wall, mark))
    .filter(at => at.y < -0.3 and at.length() < 0.9)
}

// The share of these places that's far paler at one date than it is at an older one.
fn percent_passing(edit descent: Descent, places: [Vec2], newer: Int, older: Int) -> Int {
  descent.go_to(newer)
  shown = descent.colors(places)
  descent.go_to(older)
  gone = descent.colors(places)
  List
      .filled_by(places.size, k => brightness(shown[k]) - brightness(gone[k]))
      .count(gap => gap > 25)
    * 100 / places.size
}

test "clouds and snowflakes reach the screen, and pass" {
  set_time_limit(40m)
  wall = paintings.paint(1)
  var descent = Descent { tab: enter_cave() }
  clouds = places_in_sky(wall, 16_600, sky.is_cloud)

  // A print can be worn or painted over, or lie where an older cloud will be.
  expect clouds.size >= 30 and percent_passing(edit descent, clouds, 16_600, 19_000) >= 70
  for date in [26_000, 28_000] {
    flakes = places_in_sky(wall, date, ice.is_snowflake)
    expect flakes.size >= 3 and percent_passing(edit descent, flakes, date, date + 60) == 100
  }
}
