import ./pupil { Width }

// What the shaders know after this many milliseconds in the dark.
pub fn sight_after(width: Width) -> Sight {
  (visit, lamp) = carried_lamp.in_the_dark_for(width)
  Sight(visit, lamp, 0.005)
}

test "the flame flickers in every frame, in a tab that's been open for a month" {
  var visit = Visit(0), lamp = CarriedLamp(0), flames = List<F32>()
  for frame in 0..60 {
    visit.catch_up((24h * 30).ms() + frame * 17)
    lamp.follow(visit)
    flames.push(Sight(visit, lamp, 0.002).flame)
  }

  expect List.filled_by(59, k => k).count(k => flames[k] != flames[k + 1]) == 59
}

// An F32 can't count for ever, so the shaders' clock may start over, but not twice in an hour.
test "the shaders' clock keeps the page's pace, however long the page has been open" (
  days: u16,
  start: u32,
) {
  var visit = Visit(0), times = List<F32>()
  for frame in 0..3600 {
    visit.catch_up(Int(days) * 24h.ms() + start + frame * 997)
    times.push(Sight(visit, CarriedLamp(visit.time), 0.002).time)
  }

  steps = List.filled_by(times.size - 1, k => times[k + 1] - times[k])
  expect steps.count(step => not step.is_near(0.997, 0.004)) <= 1
}
