// What reaches the screen, at dates that are exact to the millisecond.
import shading { Vec2, ln, vec2 }
import test_tabs { BrowserTab, TestColor, css, wait }
import ./ages { Age, Years }
import ./first_painter
import ./helpers {
  brightness, color_at, controls, enter_cave, linger, relight, wait_in_the_dark, wait_is_kept,
  waiting,
}
import ./ice
import ./lineage
import ./pupil { Pupil, Width }
import ./opening
import ./sight
import ./sky
import ./spans
import ./wall { Mark, Wall, find_all, middle_of }

with test_tabs

// One frame comes just before the end, so a picture that lagged behind the date would be noticed.
fn pass_time(tab: BrowserTab, milliseconds: Int) {
  tab.hide()
  wait(Duration.from_ms(milliseconds - 3))
  tab.show()
  _ = color_at(tab, vec2(0, 0))
  wait(3ms)
}

// Holds the pupil where it is, until the lamp's last glow has gone.
fn stay(tab: BrowserTab) {
  tab.click("Stay here")
  linger(tab, 10s)
}

// Points all over the opening, but clear of the iris's fringe, which sways.
fn survey(tab: BrowserTab, width: Width) -> List<TestColor> {
  grid = List.filled_by(24 * 24, k => vec2(F32(k % 24) - 11.5, F32(k / 24) - 11.5) / 12)
  grid.filter(at => at.length() < 1).map(at => color_at(tab, at * (opening.radius_at(width) - 0.1)))
}

// Places that are scattered over a square in the middle of the wall.
fn places_in_square(side: F32) -> List<Vec2> {
  List.filled_by(60, k => vec2(F32(k) / 59 - 0.5, F32(k * 11 % 60) / 59 - 0.5) * side)
}

// A width that the lamp takes the pupil through, and how long it takes from the stop before.
data Stop { width: Width, milliseconds: Int }

fn stops_by_lamplight(dates: [Years]) -> List<Stop> {
  var eye = Pupil(), stops = List<Stop>()
  eye.adjust(pupil.widest, pupil.half_hour)
  for date in dates {
    var milliseconds = 0
    while ages.years_at(eye.width) > date {
      eye.adjust(pupil.narrowest, 1)
      milliseconds += 1
    }

    stops.push(Stop { width: eye.width, milliseconds })
  }

  stops
}

test "the same width shows the same picture whether it's reached by tightening or by widening" {
  set_time_limit(40m)

  // Five of these are halfway through a change of age, and the others are near the two ends.
  stops = stops_by_lamplight([35_000, 31_700, 24_000, 18_000, 12_000, 5500, 2600])
  tightening = enter_cave()
  wait_in_the_dark(tightening, 30m)
  var pictures = List<List<TestColor>>()
  for stop in stops {
    tightening.click("Light the lamp")
    pass_time(tightening, stop.milliseconds)
    tightening.click("Put out the lamp")
    stay(tightening)
    pictures.push(survey(tightening, stop.width))
  }

  tightening.close()
  expect Set.of(pictures).size == stops.size

  widening = enter_cave(browser: "fresh")
  var width = 0
  for k, stop in reverse stops {
    widening.click(if width == 0 { "Put out the lamp" } else { "Go deeper" })
    pass_time(widening, stop.width - width)
    stay(widening)
    width = stop.width
    picture = survey(widening, width)
    expect (width, differing_points(picture, pictures[k])) == (width, [])
  }
}

test "a link ends at a first visit's picture, whether or not its date has been waited for" {
  set_time_limit(20m)
  first_visit = enter_cave("/?valley=7")
  first_visit.click("Put out the lamp")
  pass_time(first_visit, 397_000)
  stay(first_visit)
  picture = survey(first_visit, 397_000)
  first_visit.click("Copy link")
  linger(first_visit, 3s)
  expect survey(first_visit, 397_000) == picture
  first_visit.click("Go deeper")
  linger(first_visit, 3s)
  expect survey(first_visit, 397_000) != picture
  first_visit.close()

  for (browser, time) in [("tab", 1m), ("a friend's", 397s)] {
    tab = enter_cave("/?valley=7&years=12400", browser: browser)
    linger(tab, time)
    expect differing_points(survey(tab, 397_000), picture) == []
    tab.close()
  }
}

fn differing_points(one: [TestColor], other: [TestColor]) -> List<Int> {
  List.filled_by(one.size, k => k).filter(k => one[k] != other[k])
}

// The narrowest width at which the eye sees this date.
fn width_for(date: Int) -> Width {
  var width = 0
  while ages.years_at(width) < date { width += 1 }
  width
}

// A tab that goes from one date to an older one, with its pupil held at `width` in between.
type Descent { tab: BrowserTab, width: Width = 0 }

fn Descent.go_to(edit self, date: Int) {
  @tab.click(if @width == 0 { "Put out the lamp" } else { "Go deeper" })
  pass_time(@tab, width_for(date) - @width)
  stay(@tab)
  @width = width_for(date)
}

fn Descent.colors(self, places: [Vec2]) -> List<TestColor> { places.map(at => color_at(@tab, at)) }

type Hue = red | green | pale

fn Hue.amount_in(self, color: TestColor) -> Int {
  match self {
    :red => color.r - color.g
    :green => color.g - color.r
    :pale => color.b
  }
}

fn places_near(at: Vec2) -> List<Vec2> {
  List.filled_by(9, k => at + vec2(F32(k % 3 - 1), F32(k / 3 - 1)) * 0.015)
}

// How much of a hue there is around a place.
fn Descent.hue_near(self, hue: Hue, at: Vec2) -> Int {
  @colors(places_near(at)).sum(color => hue.amount_in(color)) / 9
}

// How much there would be with no paint at all.
fn Descent.bare_hue_near(self, hue: Hue, at: Vec2) -> Int {
  light = sight.sight_after(@width)
  colors = places_near(at).map(place => {
    shown = bare_light(place, light).map(film_curve).to_srgb() * 255
    TestColor {
      r: shown.r.to_int_clamped(),
      g: shown.g.to_int_clamped(),
      b: shown.b.to_int_clamped(),
    }
  })

  colors.sum(color => hue.amount_in(color)) / 9
}

// The light of bare rock in the dark, in the iris's shadow.
fn bare_light(at: Vec2, light: Sight) -> Rgb {
  shadow = smoothstep(-0.32, 0.04, at.length() - light.radius).powi(2) * 0.85
  rock.bare_at(at, light.gloom) * (1 - shadow)
}

// Something that an age painted, in a place that the age after it left bare.
data Relic { age: Age, hue: Hue, at: Vec2 }

test "the next age's painting reaches the screen faintly, before the eye has come to it" {
  set_time_limit(40m)
  var descent = Descent { tab: enter_cave() }
  for relic in [
    Relic { age: :deer, hue: :red, at: sky.sun_at(9000) },
    Relic { age: :horses, hue: :red, at: sky.sun_at(15_000) },
    Relic { age: :bison, hue: :pale, at: vec2(-0.13, -0.03) },    // The glacier.
    Relic { age: :mammoths, hue: :green, at: vec2(0.05, -0.7) },  // The northern lights.
  ] {
    descent.go_to(relic.age.years - 6000)
    bare = descent.bare_hue_near(relic.hue, relic.at)
    expect 8 <= descent.hue_near(relic.hue, relic.at) - bare <= 30
  }

  // The child's hand has no paint of its own until 34,200 years ago.
  hand = first_painter.child
  spray = hand.palm - vec2(hand.thumb * hand.size * 0.62, 0)
  descent.go_to(32_500)
  faint = descent.hue_near(:red, spray) - descent.hue_near(:red, hand.palm)
  descent.go_to(36_000)
  bold = descent.hue_near(:red, spray) - descent.hue_near(:red, hand.palm)
  expect 20 <= faint < bold * 2 / 3
}

// A place on an animal's coat. `percent` runs from its rump to its muzzle.
fn on_coat(wall: Wall, coat: Mark, percent: Int) -> Vec2 {
  rung = Int(coat.first) + Int(coat.end - coat.first) * percent / 200 * 2
  wall.corners[rung].at.mix(wall.corners[rung + 1].at, 0.5)
}

test "on the screen, a deer stays solid as it's handed over, and only one is left" {
  set_time_limit(40m)
  wall = paintings.paint(1)
  var pairs = List<(Mark, Mark)>()
  for k in [4, 5, 8] {
    coats = lineage.coats_by_haunt(wall)[k].filter(coat => 7500 < coat.brush.span.middle() < 10_500)
    for j in 1..coats.size { pairs.push((coats[j - 1], coats[j])) }
  }

  // This is the deer that moves its neck the most.
  (newer, older) = pairs.max_by(((a, b)) => (on_coat(wall, a, 72) - on_coat(wall, b, 72)).length())
    else panic("there are no deer")
  flank = on_coat(wall, newer, 30).mix(on_coat(wall, older, 30), 0.5)
  var descent = Descent { tab: enter_cave() }, necks = List<List<Bool>>()
  for step in 0..=5 {
    descent.go_to(older.brush.span.surfaces.from + step * 26)
    expect descent.hue_near(:red, flank) > 50
    colors = descent.colors([on_coat(wall, newer, 72), on_coat(wall, older, 72)])
    necks.push(colors.map(color => Hue.red.amount_in(color) > 50))
  }

  expect necks[..2].all(reds => reds == [true, false])
  expect necks[2..4].all(reds => reds.has(true))
  expect necks[4..].all(reds => reds == [false, true])
}

// Where the marks of one kind lie in the sky, if they're at full strength at this date.
fn places_in_sky(wall: Wall, date: Int, is_of_kind: fn(Mark) -> Bool) -> List<Vec2> {
  find_all(wall.marks, is_of_kind)
    .filter(mark => mark.brush.span.strength(i32(date)) == spans.full)
    .map(mark => middle_of(wall, mark))
    .filter(at => at.y < -0.3 and at.length() < 0.9)
}

// The share of these places that's far paler at one date than it is at an older one.
fn Descent.percent_passing(edit self, places: [Vec2], newer: Int, older: Int) -> Int {
  @go_to(newer)
  shown = @colors(places)
  @go_to(older)
  gone = @colors(places)
  List
      .filled_by(places.size, k => brightness(shown[k]) - brightness(gone[k]))
      .count(gap => gap > 25)
    * 100 / places.size
}

test "clouds and snowflakes reach the screen, and pass" {
  set_time_limit(40m)
  wall = paintings.paint(1)
  var descent = Descent { tab: enter_cave() }
  clouds = places_in_sky(wall, 16_600, sky.is_cloud)

  // A print can be worn or painted over, or lie where an older cloud will be.
  expect clouds.size >= 30 and descent.percent_passing(clouds, 16_600, 19_000) >= 70
  for date in [26_000, 28_000] {
    flakes = places_in_sky(wall, date, ice.is_snowflake)
    expect flakes.size >= 3 and descent.percent_passing(flakes, date, date + 60) == 100
  }
}

// Places along the middle of each of an age's animals, or around the hands.
fn places_on_figures(wall: Wall, age: Age) -> List<Vec2> {
  if age == :hands { return first_painter.places_around_hands() }
  lineage.coats_by_haunt(wall)
    .flat_map(coats => coats.filter(coat => coat.brush.span.strength(i32(age.years)) > 0))
    .flat_map(coat => [20, 35, 46, 52, 58].map(percent => on_coat(wall, coat, percent)))
}

// The share of the rock's light that's missing from the screen. It goes by the blue light, of which
// the figures' pigments give back almost none, and by the median, since a deer has white spots.
fn share_hidden(tab: BrowserTab, age: Age, places: [Vec2]) -> F32 {
  light = sight.sight_after(age.width())
  var shares = List<F32>()
  for at in places.filter(at => at.length() < light.radius - 0.15) {
    blue = shading.srgb(u32(color_at(tab, at).b)).b
    seen = ln(1 - blue.pow(1 / 1.3)) / -1.9  // This undoes the film's curve.
    shares.push(1 - seen / bare_light(at, light).b)
  }

  shares.sorted()[shares.size / 2]
}

test "on the screen, each age's figures hide at most nine tenths as much rock as the last one's" {
  set_time_limit(20m)
  seed = u32(each(1, 7))
  (wall, tab) = (paintings.paint(seed), enter_cave("/?valley={seed}"))
  tab.click("Put out the lamp")
  var shares = List<F32>(), width = 0
  for age in Age.all {
    pass_time(tab, age.width() - width)
    width = age.width()
    shares.push(share_hidden(tab, age, places_on_figures(wall, age)))
  }

  for k in 1..shares.size { expect shares[k] <= shares[k - 1] * 0.9 }
  expect shares[0] * 0.35 < shares[5] < shares[0] * 0.6
}

// Places that an age leaves bare, where the next older one has thick paint with little blue in it.
// Under the goats, they're all on the forest's leaves.
fn places_of_older_paint(wall: Wall, age: Age) -> List<Vec2> {
  (date, older_date) = (i32(age.years), i32(Age.all[Int(age) + 1].years))
  (marks, older_marks) = (wall.showing(date), wall.showing(older_date))
  List.filled_by(40 * 40, k => vec2(F32(k % 40) - 19.5, F32(k / 40) - 19.5) / 28).filter(at => {
    older = picture.paint_at(wall, older_marks, older_date, at)
    older.a > 0.9
      and older.b < 0.07
      and (age != :goats or older.g > older.r)
      and picture.paint_at(wall, marks, date, at).a < 0.02
  })
}

test "at the first four heights the next older painting lies faintly on bare rock, and on a return" {
  set_time_limit(40m)
  wall = paintings.paint(1)
  places = Age.all[..4].map(age => places_of_older_paint(wall, age))
  var descent = Descent { tab: enter_cave() }, first_looks = List<List<TestColor>>()
  for k, age in Age.all[..4] {
    descent.go_to(age.years)
    under = share_hidden(descent.tab, age, places[k])
    top = share_hidden(descent.tab, age, places_on_figures(wall, age))
    expect places[k].size >= 10 and 0.2 <= under <= top * 0.55
    first_looks.push(descent.colors(places[k][..10]))
  }

  for k, age in Age.all[..4] {
    descent.tab.click("Return to {age.title}")
    linger(descent.tab, 1m)
    expect descent.colors(places[k][..10]) == first_looks[k]
  }
}

test "while the GPU is away the page says that the wait is kept, and so it is" {
  set_time_limit(20m)
  tab = enter_cave()
  tab.click("Put out the lamp")
  pass_time(tab, 540_000)
  expect not tab.is_visible(wait_is_kept)
  tab.lose_gpu(missing_for: 10s)
  wait(3s)
  expect tab.is_visible(wait_is_kept) and tab.texts(css("h1")) == ["The sea of grass"]
  expect controls(tab) == waiting

  pass_time(tab, 17_000)
  expect not tab.is_visible(wait_is_kept)
  stay(tab)
  places = places_in_square(1.1)
  after_loss = places.map(at => color_at(tab, at))
  tab.close()

  undisturbed = enter_cave(browser: "fresh")
  undisturbed.click("Put out the lamp")
  pass_time(undisturbed, 560_000)
  stay(undisturbed)
  expect places.map(at => color_at(undisturbed, at)) == after_loss
}

// A small window, since every frame is drawn.
fn enter_calm_cave() -> BrowserTab {
  tab = enter_cave()
  tab.set_reduced_motion(true)
  tab.resize(192, 192)
  wait(500ms)
  tab
}

// The brightness at each place, in a window that `enter_calm_cave` opened.
fn levels_at(tab: BrowserTab, places: [Vec2]) -> List<Int> {
  places.map(at => brightness(tab.color_at(css("canvas"), F64(at.x + 1) * 96, F64(at.y + 1) * 96)))
}

// A flash is a rise and a fall, in either order, each of over a tenth of full brightness.
fn count_flashes(levels: [Int]) -> Int {
  var swings = 0, is_rising: Bool? = none, low = levels[0], high = levels[0]
  for level in levels {
    (low, high) = (min(low, level), max(high, level))
    if (is_rising != true and level - low > 25) or (is_rising != false and high - level > 25) {
      is_rising = level == high
      (swings, low, high) = (swings + 1, level, level)
    }
  }

  swings / 2
}

expect count_flashes([118, 247, 110, 120, 100, 130, 140, 100, 200]) == 2

// The most flashes that any of these places has in a second, watched at 20 frames a second.
fn most_flashes(tab: BrowserTab, places: [Vec2], seconds: Int) -> Int {
  tab.set_frame_rate(20)
  var frames = List<List<Int>>(), most = 0
  for _ in 0..=seconds * 20 {
    frames.push(levels_at(tab, places))
    wait(50ms)
  }

  for end in 21..=frames.size {
    for k, _ in places {
      most = max(most, count_flashes(frames[end - 21..end].map(frame => frame[k])))
    }
  }

  tab.set_frame_rate(4)
  most
}

// The village's smoke is repainted more often than anything else that stays in one place.
fn places_in_smoke() -> List<Vec2> { List.filled_by(6, k => vec2(-0.425, -0.45 + F32(k) * 0.047)) }

// slow/flashes.py watches every spot, all the way.
test "with reduced motion, no spot flashes over three times a second as the years rush either way" {
  set_time_limit(30m)
  tab = enter_calm_cave()
  wait_in_the_dark(tab, 30m)
  tab.click("Light the lamp")
  linger(tab, 3s)
  expect tab.texts(css(".date")) == ["25,100 years ago"]
  linger(tab, 5500ms)
  expect most_flashes(tab, places_in_smoke(), 2) <= 3
  linger(tab, 4s)
  expect tab.texts(css(".date")) == ["By lamplight"]

  wait_in_the_dark(tab, 5s)
  expect most_flashes(tab, places_in_smoke(), 2) <= 3
  linger(tab, 52s)
  expect tab.texts(css(".date")) == ["36,000 years ago"]
}

test "the flame, dust and fibers keep still just while reduced motion is asked for" {
  set_time_limit(20m)
  tab = enter_calm_cave()

  // These go across the flame's tip, the lit rock, and the fringe.
  places = List.filled_by(16, k => vec2(0.12 + F32(k) * 0.01, 0.39))
    + List.filled_by(16, k => shading.direction(F32(k)) * 0.3)
    + List.filled_by(32, k => shading.direction(F32(k)) * 0.7)
  for is_reduced in [true, false, true] {
    tab.set_reduced_motion(is_reduced)
    wait(500ms)
    earlier = levels_at(tab, places)
    wait(1s)
    expect (levels_at(tab, places) == earlier) == is_reduced
  }
}

test "with reduced motion, nothing flashes at the eye's own pace, or as the lamp is waved about" {
  set_time_limit(30m)
  tab = enter_calm_cave()
  tab.point_at(css("canvas"), 96.0, 110.0)
  linger(tab, 2s)
  tab.set_frame_rate(20)
  var levels = List<Int>()
  for frame in 0..=20 {
    tab.point_at(css("canvas"), if frame / 2 % 2 == 0 { 70.0 } else { 122.0 }, 110.0)
    wait(50ms)
    levels += levels_at(tab, [vec2(0.11, 0.185)])  // The edge of the lamp's bowl.
  }

  expect count_flashes(levels) <= 3
  wait_in_the_dark(tab, 20s)

  // The last is a bird's.
  expect most_flashes(tab, places_in_smoke() + [vec2(-0.06, -0.7)], 2) <= 3
}

test "with reduced motion, the same width shows the same picture as without it" {
  set_time_limit(20m)
  var descent = Descent { tab: enter_cave() }
  places = places_in_square(1)
  descent.go_to(3000)
  usual = descent.colors(places)
  descent.go_to(3400)
  descent.tab.set_reduced_motion(true)
  descent.tab.click("Return to Goats and smoke")
  wait(3s)

  // It passes through two more textures, and each may round it.
  for k, color in descent.colors(places) {
    gaps = [color.r - usual[k].r, color.g - usual[k].g, color.b - usual[k].b]
    expect gaps.all(gap => gap.abs() <= 1)
  }
}

test "a valley has the same picture on a later visit, after a reload or a stay in another" {
  set_time_limit(20m)
  places = places_in_square(1.1)
  var descent = Descent { tab: enter_cave() }
  descent.go_to(15_000)
  (tab, first_look) = (descent.tab, descent.colors(places))
  tab.reload()
  wait(500ms)
  tab.click("Return to The sea of grass")
  linger(tab, 1m)
  expect descent.colors(places) == first_look

  relight(tab)
  tab.click("Valleys")
  tab.click("A new valley")
  tab.click("Put out the lamp")
  pass_time(tab, 540_000)
  stay(tab)
  second_valley = descent.colors(places)
  expect differing_points(second_valley, first_look).size > 15

  tab.back()
  tab.click("Return to The sea of grass")
  linger(tab, 1m)
  expect descent.colors(places) == first_look
  tab.visit("/?valley=2")
  wait(500ms)
  tab.click("Return to The sea of grass")
  linger(tab, 1m)
  expect descent.colors(places) == second_valley
}

test "with reduced motion, nothing flashes however fast Back and Forward change the valley" {
  set_time_limit(30m)
  tab = enter_calm_cave()

  // These go across valley 1's goats, and then across its peak.
  places = List.filled_by(8, k => vec2(-0.52 + F32(k) * 0.13, 0.24))
    + List.filled_by(4, k => vec2(-0.2 + F32(k) * 0.13, -0.4))
  first_valley = levels_at(tab, places)
  tab.click("Valleys")
  tab.click("A new valley")
  linger(tab, 4s)
  second_valley = levels_at(tab, places)
  expect List.filled_by(12, k => (first_valley[k] - second_valley[k]).abs()).any(gap => gap > 60)

  tab.set_frame_rate(8)
  var frames: List<List<Int>> = [second_valley]
  for frame in 0..8 {
    if frame % 2 == 0 { tab.back() } else { tab.forward() }
    wait(125ms)
    frames.push(levels_at(tab, places))
  }

  for k, _ in places { expect count_flashes(frames.map(levels => levels[k])) == 0 }
}
