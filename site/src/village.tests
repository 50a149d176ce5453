import ./river
import ./wall { Mark, find_all, lies_on }

pub fn is_smoke(mark: Mark) -> Bool {
  mark.brush == smoke_brush(mark.brush.pigment, mark.brush.span)
}

// A valley's village, on a wall of its own.
pub fn painted_alone(seed: u32) -> Wall {
  var wall = Wall()
  Village(Valley(seed), seed).paint(edit wall, seed)
  wall
}

// The marks of each hut. Nothing else in a village has a hut's span.
pub fn huts_in(homes: Wall) -> List<List<Mark>> {
  hut_spans.map(span => find_all(homes.marks, mark => mark.brush.span == span))
}

fn hearth_of(seed: Int) -> Vec2 { Village(Valley(u32(seed)), u32(seed)).hearth }

test "in valleys 1 to 8 the village stands in at least three places that are far apart" {
  var places = List<Vec2>()
  for seed in 1..=8 {
    if places.all(place => (place - hearth_of(seed)).length() > 0.3) {
      places.push(hearth_of(seed))
    }
  }

  expect places.size >= 3
}

test "no two of the first hundred valleys have one village" {
  expect Set.of(
    List.filled_by(100, k => "{hearth_of(k).x.to_fixed(3)} {hearth_of(k).y.to_fixed(3)}")
  ).size == 100
}

test "in any valley, no hut stands in the river" (seed: u32) {
  valley = Valley(seed)
  var water = Wall(), luck = Luck(seed)
  river.paint(edit water, valley, edit luck)
  courses =
    find_all(water.marks, mark => river.is_water(mark) and mark.brush.span.surfaces.from < 5250)
  for hut in Village(valley, seed).huts {
    for side in [vec2(-0.42, 0), vec2(0.42, 0)] {
      expect not courses.any(course => lies_on(water, course, hut.door + side * hut.height))
    }
  }
}

test "any valley has room for a village under the hills, so the search for one ends" (seed: u32) {
  var luck = Luck(seed)
  valley = Valley(seed)
  for site in [sites[1], sites[3]] {
    expect List
      .filled_by(100, _ => lay_out(valley, site, edit luck))
      .any(found => found is not none)
  }
}
