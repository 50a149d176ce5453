import shading { vec2 }

// A visit and its lamp after this many milliseconds in the dark.
pub fn in_the_dark_for(milliseconds: Time) -> (Visit, CarriedLamp) {
  var visit = Visit(0), lamp = CarriedLamp(0)
  visit.press(:toggle_lamp, 0)
  visit.catch_up(milliseconds)
  lamp.follow(visit)
  (visit, lamp)
}

test "the flame burns until the lamp is put out, and comes back when it's lit" {
  var visit = Visit(0), lamp = CarriedLamp(0)
  visit.catch_up(60_000)
  lamp.follow(visit)
  expect lamp.flame == 1

  visit.press(:toggle_lamp, 60_000)
  visit.catch_up(270_000)
  lamp.follow(visit)
  expect lamp.flame == 0

  visit.press(:toggle_lamp, 270_000)
  visit.catch_up(275_000)
  lamp.follow(visit)
  expect lamp.flame > 0.99
}

test "of two fingers on the rock the later carries the lamp, and then hands it back" {
  var visit = Visit(0), lamp = CarriedLamp(0)
  lamp.point(edit visit, 1, vec2(0.1, 0))
  lamp.point(edit visit, 2, vec2(0.2, 0))
  lamp.point(edit visit, 1, vec2(0.3, 0))
  expect lamp.pointer() == vec2(0.2, 0)
  lamp.point(edit visit, 2, vec2(0.9, 0))  // This is on the iris.
  expect lamp.pointer() == vec2(0.3, 0)
  lamp.point(edit visit, 1, none)
  expect lamp.pointer() is none
}
