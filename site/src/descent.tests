// What the tests share that read the screen at dates that are exact to the millisecond.
import shading { Vec2, vec2 }
import test_tabs { BrowserTab, TestColor, wait }
import ./ages
import ./helpers { color_at, linger }
import ./pupil { Width }

// One frame comes just before the end, so a picture that lagged behind the date would be noticed.
pub fn pass_time(tab: BrowserTab, milliseconds: Int) {
  tab.hide()
  wait(Duration.from_ms(milliseconds - 3))
  tab.show()
  _ = color_at(tab, vec2(0, 0))
  wait(3ms)
}

// Holds the pupil where it is, until the lamp's last glow has gone.
pub fn stay(tab: BrowserTab) {
  tab.click("Stay here")
  linger(tab, 10s)
}

// The narrowest width at which the eye sees this date.
fn width_for(date: Int) -> Width {
  var width = 0
  while ages.years_at(width) < date { width += 1 }
  width
}

// A tab that goes from one date to an older one, with its pupil held at `width` in between.
pub data Descent { tab: BrowserTab, width: Width = 0 }

pub fn Descent.go_to(edit self, date: Int) {
  @tab.click(if @width == 0 { "Put out the lamp" } else { "Go deeper" })
  pass_time(@tab, width_for(date) - @width)
  stay(@tab)
  @width = width_for(date)
}

pub fn Descent.colors(self, places: [Vec2]) -> List<TestColor> {
  places.map(at => color_at(@tab, at))
}

// Places that are scattered over a square in the middle of the wall.
pub fn places_in_square(side: F32) -> List<Vec2> {
  List.filled_by(60, k => vec2(F32(k) / 59 - 0.5, F32(k * 11 % 60) / 59 - 0.5) * side)
}

pub type Hue = red | green | pale

pub fn Hue.amount_in(self, color: TestColor) -> Int {
  match self {
    :red => color.r - color.g
    :green => color.g - color.r
    :pale => color.b
  }
}

pub fn places_near(at: Vec2) -> List<Vec2> {
  List.filled_by(9, k => at + vec2(F32(k % 3 - 1), F32(k / 3 - 1)) * 0.015)
}

// How much of a hue there is around a place.
pub fn Descent.hue_near(self, hue: Hue, at: Vec2) -> Int {
  @colors(places_near(at)).sum(color => hue.amount_in(color)) / 9
}
