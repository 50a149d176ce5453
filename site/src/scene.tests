// What reaches the screen, at dates that are exact to the millisecond.
import shading { vec2 }
import test_tabs { BrowserTab, TestColor, wait }
import ./ages { Years }
import ./helpers { color_at, enter_cave, linger }
import ./pupil { Pupil, Width }
import ./sight

with test_tabs

// One frame comes just before the end, so a picture that lagged behind the date would be noticed.
fn pass_time(tab: BrowserTab, milliseconds: Int) {
  tab.hide()
  wait(Duration.from_ms(milliseconds - 3))
  tab.show()
  _ = color_at(tab, vec2(0, 0))
  wait(3ms)
}

// Holds the pupil where it is, until the lamp's last glow has gone.
fn stay(tab: BrowserTab) {
  tab.click("Stay here")
  linger(tab, 10s)
}

// Points all over the opening, but clear of the iris's fringe, which sways.
fn survey(tab: BrowserTab, width: Width) -> List<TestColor> {
  grid = List.filled_by(24 * 24, k => vec2(F32(k % 24) - 11.5, F32(k / 24) - 11.5) / 12)
  grid.filter(at => at.length() < 1).map(at => color_at(tab, at * (sight.radius_at(width) - 0.1)))
}

// A width that the lamp takes the pupil through, and how long it takes from the stop before.
data Stop { width: Width, milliseconds: Int }

fn stops_by_lamplight(dates: [Years]) -> List<Stop> {
  var eye = Pupil(), stops = List<Stop>()
  eye.adjust(pupil.widest, pupil.half_hour)
  for date in dates {
    var milliseconds = 0
    while ages.years_at(eye.width) > date {
      eye.adjust(pupil.narrowest, 1)
      milliseconds += 1
    }

    stops.push(Stop { width: eye.width, milliseconds })
  }

  stops
}

test "the same width shows the same picture whether it's reached by tightening or by widening" {
  set_time_limit(10m)

  // Five of these are halfway through a change of age, and the others are near the two ends.
  stops = stops_by_lamplight([35_000, 31_700, 24_000, 18_000, 12_000, 5500, 2600])
  tightening = enter_cave()
  tightening.click("Put out the lamp")
  linger(tightening, 30m)
  var pictures = List<List<TestColor>>()
  for stop in stops {
    tightening.click("Light the lamp")
    pass_time(tightening, stop.milliseconds)
    tightening.click("Put out the lamp")
    stay(tightening)
    pictures.push(survey(tightening, stop.width))
  }

  tightening.close()
  expect Set.of(pictures).size == stops.size

  widening = enter_cave()
  var width = 0
  for k, stop in reverse stops {
    widening.click(if width == 0 { "Put out the lamp" } else { "Go deeper" })
    pass_time(widening, stop.width - width)
    stay(widening)
    width = stop.width
    picture = survey(widening, width)
    expect (width, differing_points(picture, pictures[k])) == (width, [])
  }
}

fn differing_points(one: [TestColor], other: [TestColor]) -> List<Int> {
  List.filled_by(one.size, k => k).filter(k => one[k] != other[k])
}
