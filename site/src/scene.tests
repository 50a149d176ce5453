// What reaches the screen, at dates that are exact to the millisecond.
import shading { Vec2, vec2 }
import test_tabs { BrowserTab, TestColor, wait }
import ./ages { Age, Years }
import ./helpers { color_at, enter_cave, linger }
import ./pupil { Pupil, Width }
import ./first_painter
import ./sky
import ./sight

with test_tabs

// One frame comes just before the end, so a picture that lagged behind the date would be noticed.
fn pass_time(tab: BrowserTab, milliseconds: Int) {
  tab.hide()
  wait(Duration.from_ms(milliseconds - 3))
  tab.show()
  _ = color_at(tab, vec2(0, 0))
  wait(3ms)
}

// Holds the pupil where it is, until the lamp's last glow has gone.
fn stay(tab: BrowserTab) {
  tab.click("Stay here")
  linger(tab, 10s)
}

// Points all over the opening, but clear of the iris's fringe, which sways.
fn survey(tab: BrowserTab, width: Width) -> List<TestColor> {
  grid = List.filled_by(24 * 24, k => vec2(F32(k % 24) - 11.5, F32(k / 24) - 11.5) / 12)
  grid.filter(at => at.length() < 1).map(at => color_at(tab, at * (sight.radius_at(width) - 0.1)))
}

// A width that the lamp takes the pupil through, and how long it takes from the stop before.
data Stop { width: Width, milliseconds: Int }

fn stops_by_lamplight(dates: [Years]) -> List<Stop> {
  var eye = Pupil(), stops = List<Stop>()
  eye.adjust(pupil.widest, pupil.half_hour)
  for date in dates {
    var milliseconds = 0
    while ages.years_at(eye.width) > date {
      eye.adjust(pupil.narrowest, 1)
      milliseconds += 1
    }

    stops.push(Stop { width: eye.width, milliseconds })
  }

  stops
}

test "the same width shows the same picture whether it's reached by tightening or by widening" {
  set_time_limit(10m)

  // Five of these are halfway through a change of age, and the others are near the two ends.
  stops = stops_by_lamplight([35_000, 31_700, 24_000, 18_000, 12_000, 5500, 2600])
  tightening = enter_cave()
  tightening.click("Put out the lamp")
  linger(tightening, 30m)
  var pictures = List<List<TestColor>>()
  for stop in stops {
    tightening.click("Light the lamp")
    pass_time(tightening, stop.milliseconds)
    tightening.click("Put out the lamp")
    stay(tightening)
    pictures.push(survey(tightening, stop.width))
  }

  tightening.close()
  expect Set.of(pictures).size == stops.size

  widening = enter_cave()
  var width = 0
  for k, stop in reverse stops {
    widening.click(if width == 0 { "Put out the lamp" } else { "Go deeper" })
    pass_time(widening, stop.width - width)
    stay(widening)
    width = stop.width
    picture = survey(widening, width)
    expect (width, differing_points(picture, pictures[k])) == (width, [])
  }
}

fn differing_points(one: [TestColor], other: [TestColor]) -> List<Int> {
  List.filled_by(one.size, k => k).filter(k => one[k] != other[k])
}

// The narrowest width at which the eye sees this date.
fn width_for(date: Int) -> Width {
  var width = 0
  while ages.years_at(width) < date { width += 1 }
  width
}

// A tab whose pupil is held at `width`.
type Descent { tab: BrowserTab, width: Width = 0 }

fn Descent.go_to(edit self, date: Int) {
  @tab.click(if @width == 0 { "Put out the lamp" } else { "Go deeper" })
  pass_time(@tab, width_for(date) - @width)
  stay(@tab)
  @width = width_for(date)
}

fn Descent.colors(self, places: [Vec2]) -> List<TestColor> { places.map(at => color_at(@tab, at)) }

type Hue = red | green | pale

fn Hue.amount_in(self, color: TestColor) -> Int {
  match self {
    :red => color.r - color.g
    :green => color.g - color.r
    :pale => color.b
  }
}

// How much of a hue there is around a place.
fn Descent.hue_near(self, hue: Hue, at: Vec2) -> Int {
  places = List.filled_by(9, k => at + vec2(F32(k % 3 - 1), F32(k / 3 - 1)) * 0.015)
  @colors(places).sum(color => hue.amount_in(color)) / places.size
}

// Something that an age painted, in a place that the age after it left bare.
data Relic { age: Age, hue: Hue, at: Vec2 }

// Nothing lies under an age at its height. A thousand years further back, the light is the same.
test "the next age's painting reaches the screen faintly, before the eye has come to it" {
  set_time_limit(10m)
  var descent = Descent { tab: enter_cave() }
  for relic in [
    Relic { age: :deer, hue: :red, at: sky.sun_at(9000) },
    Relic { age: :horses, hue: :red, at: sky.sun_at(15_000) },
    Relic { age: :bison, hue: :pale, at: vec2(-0.12, 0.05) },     // The glacier.
    Relic { age: :mammoths, hue: :green, at: vec2(0.05, -0.7) },  // The northern lights.
  ] {
    descent.go_to(relic.age.years - 6000)
    bare = descent.hue_near(relic.hue, relic.at)
    descent.go_to(relic.age.years - 5000)
    expect 8 <= descent.hue_near(relic.hue, relic.at) - bare <= 30
  }

  // The child's hand has no paint of its own until 34,200 years ago.
  hand = first_painter.child
  spray = hand.palm - vec2(hand.thumb * hand.size * 0.62, 0)
  descent.go_to(32_500)
  faint = descent.hue_near(:red, spray) - descent.hue_near(:red, hand.palm)
  descent.go_to(36_000)
  bold = descent.hue_near(:red, spray) - descent.hue_near(:red, hand.palm)
  expect 20 <= faint < bold * 2 / 3
}
