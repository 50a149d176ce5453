test "nothing changes until the lamp is put out, and lighting it brings the years back" {
  var visit = Visit(0)
  visit.catch_up(60_000)
  expect visit.years() == 2400

  visit.press(:toggle_lamp, 60_000)
  visit.catch_up(270_000)
  expect visit.years() == 9000

  visit.press(:toggle_lamp, 270_000)
  visit.catch_up(275_000)
  expect visit.years() == 2400
}

test "an age can be returned to as soon as it's named, but that skips none of the wait" {
  var visit = Visit(0)
  visit.press(:toggle_lamp, 0)
  visit.catch_up(120_000)
  expect visit.has_seen(:deer) and not visit.has_seen(:horses)
  visit.press(:return_to(:deer), 120_000)
  visit.catch_up(121_000)
  expect visit.pupil.width == 121_000
}

test "staying holds the picture, even if the eye has arrived since the last frame" {
  var visit = Visit(0)
  visit.press(:open_link(9000), 0)
  visit.catch_up(209_990)
  visit.press(:stay, 210_005)
  visit.catch_up(1h.ms())
  expect visit.years() == 9000
}

test "each press counts from its own moment, though no frame is drawn between them" {
  var visit = Visit(500)
  visit.press(:toggle_lamp, 1m.ms())
  visit.press(:stay, 10m.ms())
  visit.press(:go_deeper, 20m.ms())
  expect visit.years() == 15_000

  // A second of lamplight undoes 200 seconds of darkness.
  visit.press(:toggle_lamp, 41m.ms())
  visit.press(:toggle_lamp, 41m.ms() + 1000)
  expect visit.pupil.width == 1_600_000
}

test "an age is seen from the millisecond that it's named, and the lamp doesn't undo that" {
  var visit = Visit(0)
  visit.press(:toggle_lamp, 0)
  for seen, named_at in [86_500, 375_000, 735_000, 1_125_000, 1_586_667] {
    visit.catch_up(named_at - 1)
    expect visit.count_seen() == seen + 1
    visit.catch_up(named_at)
    expect visit.count_seen() == seen + 2
  }

  visit.press(:toggle_lamp, 30m.ms())
  visit.catch_up(31m.ms())
  expect visit.years() == 2400 and visit.count_seen() == 6
}
