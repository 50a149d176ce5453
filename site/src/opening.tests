test "the opening grows with every second in the dark" {
  for second in 0..1800 {
    expect radius_at(second * 1000) < radius_at(second * 1000 + 1000)
  }
}

// A slight change here could move a hut or a goat in a valley whose marks no test knows.
test "the villages and herds are placed within the very limits that they've always had" {
  expect lamplit_radius == 0.64 and village_radius == 0.8 and herd_radius == 0.92
  expect behind_the_lamp == Patch { top_left: vec2(0.08, 0.31), bottom_right: vec2(0.34, 0.6) }
}
