// In a valley, the same pupil width always reveals the same picture.
import shading { vec2 }
import test_tabs { BrowserTab, TestColor, wait }
import ./ages { Years }
import ./descent { Descent, pass_time, places_in_square, stay }
import ./helpers { color_at, colors_along, enter_cave, linger, relight, wait_in_the_dark }
import ./opening
import ./pupil { Pupil, Width }
import ./sky

with test_tabs

// Points all over the opening, but clear of the iris's fringe, which sways.
fn survey(tab: BrowserTab, width: Width) -> List<TestColor> {
  grid = List.filled_by(24 * 24, k => vec2(F32(k % 24) - 11.5, F32(k / 24) - 11.5) / 12)
  grid.filter(at => at.length() < 1).map(at => color_at(tab, at * (opening.radius_at(width) - 0.1)))
}

// A width that the lamp takes the pupil through, and how long it takes from the stop before.
data Stop { width: Width, milliseconds: Int }

fn stops_by_lamplight(dates: [Years]) -> List<Stop> {
  var eye = Pupil(), stops = List<Stop>()
  eye.adjust(pupil.widest, pupil.half_hour)
  for date in dates {
    var milliseconds = 0
    while ages.years_at(eye.width) > date {
      eye.adjust(pupil.narrowest, 1)
      milliseconds += 1
    }

    stops.push(Stop { width: eye.width, milliseconds })
  }

  stops
}

test "the same width shows the same picture whether it's reached by tightening or by widening" {
  set_time_limit(40m)

  // Five of these are halfway through a change of age, and the others are near the two ends.
  stops = stops_by_lamplight([35_000, 31_700, 24_000, 18_000, 12_000, 5500, 2600])
  tightening = enter_cave()
  wait_in_the_dark(tightening, 30m)
  var pictures = List<List<TestColor>>()
  for stop in stops {
    tightening.click("Light the lamp")
    pass_time(tightening, stop.milliseconds)
    tightening.click("Put out the lamp")
    stay(tightening)
    pictures.push(survey(tightening, stop.width))
  }

  tightening.close()
  expect Set.of(pictures).size == stops.size

  widening = enter_cave(browser: "fresh")
  var width = 0
  for k, stop in reverse stops {
    widening.click(if width == 0 { "Put out the lamp" } else { "Go deeper" })
    pass_time(widening, stop.width - width)
    stay(widening)
    width = stop.width
    picture = survey(widening, width)
    expect (width, differing_points(picture, pictures[k])) == (width, [])
  }
}

test "a link ends at a first visit's picture, whether or not its date has been waited for" {
  set_time_limit(20m)
  first_visit = enter_cave("/?valley=7")
  first_visit.click("Put out the lamp")
  pass_time(first_visit, 397_000)
  stay(first_visit)
  picture = survey(first_visit, 397_000)
  first_visit.click("Copy link")
  linger(first_visit, 3s)
  expect survey(first_visit, 397_000) == picture
  first_visit.click("Go deeper")
  linger(first_visit, 3s)
  expect survey(first_visit, 397_000) != picture
  first_visit.close()

  for (browser, time) in [("tab", 1m), ("a friend's", 397s)] {
    tab = enter_cave("/?valley=7&years=12400", browser: browser)
    linger(tab, time)
    expect differing_points(survey(tab, 397_000), picture) == []
    tab.close()
  }
}

fn differing_points(one: [TestColor], other: [TestColor]) -> List<Int> {
  List.filled_by(one.size, k => k).filter(k => one[k] != other[k])
}

test "with reduced motion, the same width shows the same picture as without it" {
  set_time_limit(20m)
  var descent = Descent { tab: enter_cave() }
  places = places_in_square(1)
  descent.go_to(3000)
  usual = descent.colors(places)
  descent.go_to(3400)
  descent.tab.set_reduced_motion(true)
  descent.tab.click("Return to Goats and smoke")
  wait(3s)

  // It passes through two more textures, and each may round it.
  for k, color in descent.colors(places) {
    gaps = [color.r - usual[k].r, color.g - usual[k].g, color.b - usual[k].b]
    expect gaps.all(gap => gap.abs() <= 1)
  }
}

test "a valley has the same picture on a later visit, after a reload or a stay in another" {
  set_time_limit(20m)
  places = places_in_square(1.1)
  var descent = Descent { tab: enter_cave() }
  descent.go_to(15_000)
  (tab, first_look) = (descent.tab, descent.colors(places))
  tab.reload()
  wait(500ms)
  tab.click("Return to The sea of grass")
  linger(tab, 1m)
  expect descent.colors(places) == first_look

  relight(tab)
  tab.click("Valleys")
  tab.click("A new valley")
  tab.click("Put out the lamp")
  pass_time(tab, 540_000)
  stay(tab)
  second_valley = descent.colors(places)
  expect differing_points(second_valley, first_look).size > 15

  tab.back()
  tab.click("Return to The sea of grass")
  linger(tab, 1m)
  expect descent.colors(places) == first_look
  tab.visit("/?valley=2")
  wait(500ms)
  tab.click("Return to The sea of grass")
  linger(tab, 1m)
  expect descent.colors(places) == second_valley
}

fn glimpse(tab: BrowserTab) -> List<TestColor> {
  colors_along(tab, vec2(-0.6, -0.5), vec2(0.5, 0.6))
    + colors_along(tab, vec2(-0.7, 0.2), vec2(0.7, 0.1))
}

test "the same width shows the same picture, after the lamp is relit and after the GPU is lost" {
  set_time_limit(5m)
  tab = enter_cave()
  wait_in_the_dark(tab, 210s)
  first_look = glimpse(tab)

  relight(tab)
  expect glimpse(tab) != first_look

  // The last painters' red sun is back, though it's dim this far from the lamp.
  sun = color_at(tab, sky.sun_at(2800))
  expect sun.r > sun.g * 3

  tab.click("Return to The deer forest")
  linger(tab, 2m)
  expect glimpse(tab) == first_look

  tab.lose_gpu(missing_for: 1s)
  wait(2500ms)
  expect glimpse(tab) == first_look
}
