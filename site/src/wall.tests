test "a stroke covers its path and its round ends, and shows only during its span" {
  var wall = Wall()
  wall.dot(Brush(:kaolin, spans.always), vec2(5, 5), 1)
  wall.stroke(Brush(:umber, Span(5000, 6000, 100)), [vec2(0, 0), vec2(1, 0)], [0.25, 0.5])
  expect wall.showing(4900).map(mark => mark.brush.pigment) == [:kaolin]
  expect wall.showing(4901).map(mark => mark.brush.pigment) == [:kaolin, :umber]
  expect wall.showing(6100).map(mark => mark.brush.pigment) == [:kaolin]

  corners = wall.corners[wall.marks[1].first..wall.marks[1].end]
  expect corners.all(corner => corner.mark == 1)
  expect corners.first()?.at == vec2(-0.25, -0.25) and corners.last()?.at == vec2(1.5, 0.5)
}

test "a mark is picked to be drawn at every date at which it has any strength" {
  var wall = Wall()
  wall.dot(Brush(:umber, Span(5000, 6000, 1000)), vec2(0, 0), 1)
  for date in 3900..7100 {
    expect (wall.showing(i32(date)).size == 1) == (4000 < date < 7000)
  }
}
