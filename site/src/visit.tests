test "nothing changes until the lamp is put out, and lighting it brings the years back" {
  var visit = Visit()
  visit.pass(60_000)
  expect visit.years() == 2400 and visit.flame == 1

  visit.toggle_lamp()
  visit.pass(210_000)
  expect visit.years() == 9000 and visit.flame == 0

  visit.toggle_lamp()
  visit.pass(5000)
  expect visit.years() == 2400 and visit.flame > 0.99
}
