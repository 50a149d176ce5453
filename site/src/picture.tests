test "the next age lies faintly under each one, and nothing lies under the first painter" {
  expect layers_at(4500) == [Layer { date: 9000, opacity: 0.15 }, Layer { date: 4500, opacity: 1 }]
  expect layers_at(11_000).map(layer => Int(layer.date)) == [15_000, 11_000]
  expect layers_at(36_000) == [Layer { date: 36_000, opacity: 1 }]
}
