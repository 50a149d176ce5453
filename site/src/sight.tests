test "the opening grows with every second in the dark" {
  for second in 0..1800 {
    expect radius_at(second * 1000) < radius_at(second * 1000 + 1000)
  }
}
