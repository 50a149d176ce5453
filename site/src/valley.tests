// How far apart two peaks' outlines are on average, however one is shifted or mirrored to match.
fn outline_gap(one: Valley, other: Valley) -> F32 {
  var least: F32 = 9
  for mirror in [1, -1] {
    for shift in -12..=12 {
      gaps = List.filled_by(29, k => {
        across = F32(k - 14) * 0.03
        one.skyline(one.summit.x + across)
          - other.skyline(other.summit.x + across * F32(mirror) + F32(shift) * 0.03)
      })

      lift = gaps.sum() / 29
      least = min(least, gaps.sum(gap => abs(gap - lift)) / 29)
    }
  }

  least
}

fn least_outline_gap(seeds: [u32]) -> F32 {
  valleys = seeds.map(seed => Valley(seed))
  var least: F32 = 9
  for k, valley in valleys {
    for other in valleys[..k] { least = min(least, outline_gap(valley, other)) }
  }

  least
}

// The peak's charcoal line is 0.022 wide.
test "no two of valleys 1 to 36 have one peak, even if it's shifted or mirrored" {
  expect least_outline_gap(List.filled_by(36, k => u32(k + 1))) > 0.022
  expect outline_gap(Valley(1), Valley { ..Valley(1), facing: 1, summit: vec2(0.1, -0.55) }) < 0.008
}

test "when a pair of flanks comes round again, the peak still differs somewhere" {
  for seed in 2..400 {
    (one, other) = (Valley(u32(seed)).profile, Valley(u32(seed + 36)).profile)
    expect List.filled_by(one.size, k => abs(one[k] - other[k])).any(gap => gap > 0.25)
  }
}

test "the summit is the highest point, and is inside the narrowest opening" (seed: u32) {
  valley = Valley(seed)
  expect valley.skyline(valley.summit.x).is_near(valley.summit.y, 0.0001)
  expect valley.ridge().all(at => at.y >= valley.summit.y - 0.0001)
  expect valley.summit.length() < 0.6
}

test "the river wanders, but never far between one painting and the next" (seed: u32, place: u8) {
  (valley, along) = (Valley(seed), 0.3 + F32(place) / 255 * 0.7)
  courses = List.filled_by(83, k => valley.river(along, 2400 + F32(k) * 360).x)
  for k in 1..courses.size { expect courses[k].is_near(courses[k - 1], 0.05) }
  expect courses.sorted()[82] - courses.sorted()[0] > 0.1
}
