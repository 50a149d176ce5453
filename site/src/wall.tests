import ./fading
import ./patch { Patch }

// The marks of one kind, such as `animal.is_coat`. A check that found none would pass whatever was
// painted, so that fails.
pub fn find_all(marks: [Mark], is_of_kind: fn(Mark) -> Bool) -> List<Mark> {
  found = marks.filter(is_of_kind)
  expect not found.is_empty()
  found
}

pub fn corners_of(wall: Wall, marks: [Mark]) -> List<Vec2> {
  marks.flat_map(mark => wall.corners[mark.first..mark.end].map(corner => corner.at))
}

// The least patch that holds these marks.
pub fn extent_of(wall: Wall, marks: [Mark]) -> Patch {
  var top_left = vec2(9, 9), bottom_right = vec2(-9, -9)
  for mark in marks {
    for corner in wall.corners[mark.first..mark.end] {
      (top_left, bottom_right) = (top_left.min(corner.at), bottom_right.max(corner.at))
    }
  }

  Patch { top_left, bottom_right }
}

// The middle of a dot or a dab.
pub fn middle_of(wall: Wall, mark: Mark) -> Vec2 {
  wall.corners[mark.first].at.mix(wall.corners[mark.end - 1].at, 0.5)
}

// A place's offset in a mark, blended from its triangle's corners as a GPU does, if it's in one.
pub fn offset_in(wall: Wall, mark: Mark, at: Vec2) -> Vec2? {
  corners = wall.corners[mark.first..mark.end]
  for k in 2..corners.size {
    (a, b, c) = (corners[k - 2].at - at, corners[k - 1].at - at, corners[k].at - at)
    (u, v, w) = (b.perpendicular().dot(c), c.perpendicular().dot(a), a.perpendicular().dot(b))
    if min(u, min(v, w)) > 0 or max(u, max(v, w)) < 0 {
      return (corners[k - 2].offset * u + corners[k - 1].offset * v + corners[k].offset * w)
        / (u + v + w)
    }
  }

  none
}

pub fn lies_on(wall: Wall, mark: Mark, at: Vec2) -> Bool { offset_in(wall, mark, at) is not none }

// How many paintings' worth these marks draw between them, in thousandths.
pub fn presence_of(marks: [Mark], date: Int, grain: fading.Grain) -> Int {
  marks.sum(mark => Int(fading.presence(mark.brush.span.strength(i32(date)), grain)))
}

// The dates at which one thing's paintings leave a gap, or more than two of them show.
pub fn broken_dates(marks: [Mark], first: Int, last: Int) -> List<Int> {
  List
    .filled_by((last - first) / 5 + 1, k => first + k * 5)
    .filter(date => presence_of(marks, date, 1000) < 1000 or count_showing(marks, date) > 2)
}

pub fn count_showing(marks: [Mark], date: Int) -> Int {
  marks.count(mark => mark.brush.span.strength(i32(date)) > 0)
}

test "a stroke covers its path and its round ends, and shows only during its span" {
  var wall = Wall()
  wall.dot(Brush(:kaolin, spans.always), vec2(5, 5), 1)
  wall.stroke(Brush(:umber, Span(5000, 6000, 100)), [vec2(0, 0), vec2(1, 0)], [0.25, 0.5])
  expect wall.showing(4900).map(mark => mark.brush.pigment) == [:kaolin]
  expect wall.showing(4901).map(mark => mark.brush.pigment) == [:kaolin, :umber]
  expect wall.showing(6100).map(mark => mark.brush.pigment) == [:kaolin]

  corners = wall.corners[wall.marks[1].first..wall.marks[1].end]
  expect corners.all(corner => corner.mark == 1)
  expect corners.first()?.at == vec2(-0.25, -0.25) and corners.last()?.at == vec2(1.5, 0.5)
}

test "a mark is picked to be drawn at every date at which it has any strength" {
  var wall = Wall()
  wall.dot(Brush(:umber, Span(5000, 6000, 1000)), vec2(0, 0), 1)
  for date in 3900..7100 {
    expect (wall.showing(i32(date)).size == 1) == (4000 < date < 7000)
  }
}
