// How far apart two peaks' outlines are on average, however one is shifted or mirrored to match.
fn outline_gap(one: Valley, other: Valley) -> F32 {
  var least: F32 = 9
  for mirror in [1, -1] {
    for shift in -12..=12 {
      gaps = List.filled_by(29, k => {
        across = F32(k - 14) * 0.03
        one.skyline(one.summit.x + across)
          - other.skyline(other.summit.x + across * F32(mirror) + F32(shift) * 0.03)
      })

      lift = gaps.sum() / 29
      least = min(least, gaps.sum(gap => abs(gap - lift)) / 29)
    }
  }

  least
}

fn least_outline_gap(seeds: [u32]) -> F32 {
  valleys = seeds.map(seed => Valley(seed))
  var least: F32 = 9
  for k, valley in valleys {
    for other in valleys[..k] { least = min(least, outline_gap(valley, other)) }
  }

  least
}

// The peak's charcoal line is 0.022 wide.
test "no two of valleys 1 to 36 have one peak, even if it's shifted or mirrored" {
  expect least_outline_gap(List.filled_by(36, k => u32(k + 1))) > 0.022
  expect outline_gap(Valley(1), Valley { ..Valley(1), facing: 1, summit: vec2(0.1, -0.55) }) < 0.008
}

test "when a pair of flanks comes round again, the peak still differs somewhere" {
  for seed in 2..400 {
    (one, other) = (Valley(u32(seed)).profile, Valley(u32(seed + 36)).profile)
    expect List.filled_by(one.size, k => abs(one[k] - other[k])).any(gap => gap > 0.25)
  }
}
