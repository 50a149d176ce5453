// Tapping the wall, and carrying the lamp with a finger or a mouse.
import shading { Vec2, vec2 }
import test_tabs { BrowserTab, TestColor, css, wait }
import ./helpers { brightness, color_at, enter_cave, is_lit, linger, wait_in_the_dark }

with test_tabs

fn point_at(tab: BrowserTab, at: Vec2) {
  tab.point_at(css("canvas"), 320.0 + F64(at.x) * 190.0, 190.0 + F64(at.y) * 190.0)
}

fn is_flame(color: TestColor) -> Bool { color.r == 255 and color.g > 245 }

test "a drag carries the lamp and its light, and a tap puts it out" {
  set_time_limit(5m)
  (tab, far_rock) = (enter_cave(), vec2(-0.28, -0.47))
  expect is_flame(color_at(tab, vec2(0.2, 0.45)))
  unlit = brightness(color_at(tab, far_rock))

  point_at(tab, vec2(0.2, 0.5))
  tab.pointer_down()
  point_at(tab, vec2(-0.1, -0.1))
  tab.pointer_up()
  linger(tab, 2s)
  expect is_flame(color_at(tab, vec2(-0.1, -0.15))) and not is_flame(color_at(tab, vec2(0.2, 0.45)))
  expect brightness(color_at(tab, far_rock)) > unlit + 30

  tab.pointer_down()
  tab.pointer_up()
  linger(tab, 2s)
  expect tab.is_visible("Light the lamp") and not is_flame(color_at(tab, vec2(-0.1, -0.15)))
}

test "another valley begins with the lamp alight on its ledge, wherever it was in the last" {
  set_time_limit(5m)
  tab = enter_cave()
  tab.click("Valleys")
  tab.click("A new valley")
  tab.click("Put out the lamp")
  point_at(tab, vec2(-0.1, -0.1))
  linger(tab, 1m)
  tab.back()
  wait(250ms)
  expect is_flame(color_at(tab, vec2(0.2, 0.45))) and not is_flame(color_at(tab, vec2(-0.1, -0.15)))
}

test "a drag doesn't light the lamp when a thumb brushes the screen during it" {
  set_time_limit(5m)
  (tab, canvas) = (enter_cave(is_drawn: false), css("canvas"))
  wait_in_the_dark(tab, 9m)
  tab.finger_down(canvas, 300.0, 200.0)
  tab.finger_move(canvas, 380.0, 240.0)
  tab.finger_down(canvas, 60.0, 150.0, finger: 2)
  tab.finger_up()
  tab.finger_up(finger: 2)
  expect not is_lit(tab)

  tab.tap(canvas)
  expect is_lit(tab)
}

test "a right click doesn't light the lamp after a touch that was interrupted" {
  set_time_limit(5m)
  (tab, canvas) = (enter_cave(is_drawn: false), css("canvas"))
  wait_in_the_dark(tab, 9m)
  tab.finger_down(canvas, 300.0, 200.0)
  tab.cancel_touch()
  tab.point_at(canvas, 300.0, 200.0)
  tab.right_click(canvas)
  expect not is_lit(tab)
}

type Motion = land | drag | lift | interrupt
data Touch { finger: Int, motion: Motion }

// Every order of two fingers' touches that keeps each finger's own order.
fn orders_of(one: [Touch], other: [Touch]) -> List<List<Touch>> {
  if one.is_empty() or other.is_empty() { return [one + other] }
  orders_of(one[1..], other).map(rest => one[..1] + rest)
    + orders_of(one, other[1..]).map(rest => other[..1] + rest)
}

// One finger taps, drags or is interrupted, and a second taps or drags at any point in that.
fn gestures() -> List<List<Touch>> {
  ways: List<List<Motion>> = [[:land, :lift], [:land, :drag, :lift]]
  var all: List<List<Touch>> = [
    [Touch { finger: 1, motion: :land }, Touch { finger: 1, motion: :interrupt }],
  ]
  for first in ways {
    for second in ways {
      all += orders_of(
        first.map(motion => Touch { finger: 1, motion }),
        second.map(motion => Touch { finger: 2, motion }),
      )
    }
  }

  all
}

// A tap is a finger that lands on an untouched screen, and is lifted before anything else happens.
fn ends_in_a_tap(touches: [Touch]) -> Bool {
  [.., landing, lifting] = touches else return false
  landing.motion == :land
    and lifting == Touch { finger: landing.finger, motion: :lift }
    and touches.count(touch => touch.motion == :land)
      == touches.count(touch => touch.motion == :lift)
}

test "whatever two fingers do, the light changes at each tap and at nothing else" {
  set_time_limit(10m)
  (tab, canvas) = (enter_cave(is_drawn: false), css("canvas"))
  var wrong = List<List<Touch>>()
  for gesture in gestures() {
    for k, touch in gesture {
      (was_lit, finger, x) = (is_lit(tab), touch.finger, 200.0 + F64(touch.finger) * 80.0)
      match touch.motion {
        :land => tab.finger_down(canvas, x, 150.0, finger: finger)
        :drag => tab.finger_move(canvas, x, 220.0, finger: finger)
        :lift => tab.finger_up(finger: finger)
        :interrupt => tab.cancel_touch()
      }

      if (is_lit(tab) != was_lit) != ends_in_a_tap(gesture[..=k]) { wrong.push(gesture[..=k]) }
    }
  }

  expect wrong == []
}

test "a finger keeps the lamp when a thumb brushes the iris, until it's lifted" {
  set_time_limit(5m)
  (tab, canvas, carried) = (enter_cave(), css("canvas"), vec2(-0.1, -0.15))
  tab.finger_down(canvas, 350.0, 280.0)
  tab.finger_move(canvas, 301.0, 171.0)
  tab.finger_down(canvas, 60.0, 150.0, finger: 2)
  tab.finger_move(canvas, 60.0, 190.0, finger: 2)
  tab.finger_up(finger: 2)
  linger(tab, 2s)
  expect is_flame(color_at(tab, carried))

  tab.finger_up()
  linger(tab, 2s)
  expect is_flame(color_at(tab, vec2(0.2, 0.45))) and not is_flame(color_at(tab, carried))
}
