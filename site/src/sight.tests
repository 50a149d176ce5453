test "the opening grows with every second in the dark" {
  for second in 0..1800 {
    expect radius_at(second * 1000) < radius_at(second * 1000 + 1000)
  }
}

test "the flame flickers in every frame, in a tab that's been open for a month" {
  var visit = Visit(0), flames = List<F32>()
  for frame in 0..60 {
    visit.catch_up((24h * 30).ms() + frame * 17)
    flames.push(Sight(visit, 0.002).flame)
  }

  expect List.filled_by(59, k => k).count(k => flames[k] != flames[k + 1]) == 59
}
