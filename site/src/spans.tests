test "a mark surfaces, stays and dissolves" {
  span = Span(5000, 6000, 400)
  dates: List<Date> = [4600, 4700, 5000, 6000, 6100, 6400]
  expect dates.map(date => Int(span.strength(date))) == [0, 250, 1000, 1000, 750, 0]
  expect span.middle() == 5500
}

test "each painting in a succession hands over to the next" {
  paintings = succession(3000, 4000, 400, 100)
  expect paintings.map(span => Int(span.strength(3300))) == [1000, 0, 0]
  expect paintings.map(span => Int(span.strength(3325))) == [750, 250, 0]
  expect paintings.map(span => Int(span.strength(4000))) == [0, 0, 1000]
}
