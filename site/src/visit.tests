test "nothing changes until the lamp is put out, and lighting it brings the years back" {
  var visit = Visit()
  visit.pass(60_000)
  expect visit.years() == 2400 and visit.flame == 1

  visit.toggle_lamp()
  visit.pass(210_000)
  expect visit.years() == 9000 and visit.flame == 0

  visit.toggle_lamp()
  visit.pass(5000)
  expect visit.years() == 2400 and visit.flame > 0.99
}

test "an age can be returned to as soon as it's named, but that skips none of the wait" {
  var visit = Visit()
  visit.toggle_lamp()
  visit.pass(120_000)
  expect visit.has_seen(:deer) and not visit.has_seen(:horses)
  visit.return_to(:deer)
  visit.pass(1000)
  expect visit.pupil.width == 121_000
}
