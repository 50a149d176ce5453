// The outline that a valley's peak is known by. Its two flanks have different shapes, and chance
// stretches and roughens each of them.
import shading { Vec2, mix, vec2 }
import ./anatomy { path }
import ./luck { Luck }

// Valley 1 has a long shoulder, a horn, a notch and a lesser horn.
const first_outline: List<F32> = [
  0, 0.1, 0.22, 0.38, 0.43, 0.47, 0.66, 0.86, 1, 0.66, 0.6, 0.78, 0.52, 0.33, 0.22, 0.1, 0,
]

const steps_per_flank = 16

type Flank = mesa | needle | outlier | terrace | saw | dome | slope | cliff | twin

// Each corner's distance from the summit, and its height, in hundredths of the whole peak's.
table corners_of(flank: Flank) -> List<Vec2> {
  :cliff   => path([7, 62, 14, 30, 45, 14])
  :mesa    => path([8, 76, 60, 80, 68, 30, 82, 10])
  :outlier => path([14, 58, 33, 16, 62, 74, 80, 18])
  :slope   => path([30, 68, 60, 36, 82, 12])
  :twin    => path([16, 46, 33, 92, 46, 30, 66, 10])
  :terrace => path([13, 52, 40, 48, 68, 52, 80, 10])
  :dome    => path([16, 94, 30, 80, 41, 56, 50, 14])
  :needle  => path([22, 60, 40, 28, 51, 84, 62, 14])
  :saw     => path([12, 64, 24, 86, 38, 42, 51, 68, 64, 22, 76, 46])
}

fn flanks_of(seed: u32) -> (Flank, Flank) {
  claim Int(result.0) == seed % 9
  claim (Int(result.1) + 9 - Int(result.0)) % 9 == 1 + seed % 4

  first = Int(seed) % 9
  (Flank.all[first], Flank.all[(first + 1 + Int(seed) % 4) % 9])
}

// It takes 36 valleys for a pair of shapes to come round again, either way about. Valley 1 has none
// of them.
pub proof fn neighbors_have_other_flanks(one: u32, other: u32) {
  require one < other < Int(one) + 36

  spec flanks = flanks_of(one)
  claim flanks_of(other) != flanks and flanks_of(other) != (flanks.1, flanks.0)
}

// The peak's height at even steps across it. The middle one is the summit's, which is 1.0.
pub fn heights(seed: u32, edit luck: Luck) -> List<F32> {
  if seed == 1 { return first_outline }
  (left, right) = flanks_of(seed)
  var profile = descend(left, edit luck).reversed() + [1] + descend(right, edit luck)
  if seed >= 36 { add_crag(edit profile, seed / 36) }

  profile
}

// Each time that the shapes come round again, a crag stands on another of the gentlest stretches,
// or a cleft if that's high up. On a steep one it would only look like a wider flank.
fn add_crag(edit profile: List<F32>, round: Int) {
  steps = List.filled_by(27, k => k + 3).filter(step => (step - steps_per_flank).abs() > 2)
  gentlest = steps.sorted_by(step => roughness(profile[step - 2..=step + 2]))[..8].sorted()
  step = gentlest[round * 3 % 8]
  tip = profile[step] + (if profile[step] < 0.5 { 0.44 } else { -0.44 })
  for k in step - 1..=step + 1 {
    profile[k] = mix(profile[k], tip, if k == step { 1 } else { 0.6 })
  }
}

fn roughness(heights: [F32]) -> F32 { heights.sum(height => (height - heights[2]).abs()) }

fn descend(flank: Flank, edit luck: Luck) -> List<F32> {
  stretch = luck.between(0.82, 1.18)
  var heights = List<F32>(), last: F32 = 1
  for corner in corners_of(flank) {
    // A corner lies on a step, so that it stays sharp.
    out = (corner.x * stretch + luck.between(-3, 3)) / 100
    step = (out * steps_per_flank).round().to_int_clamped(heights.size + 1, steps_per_flank - 1)
    height = min((corner.y + luck.between(-8, 8)) / 100, 0.94)
    heights += slant(last, height, step - heights.size)
    last = height
  }

  heights + slant(last, 0, steps_per_flank - heights.size)
}

fn slant(from: F32, to: F32, steps: Int) -> List<F32> {
  List.filled_by(steps, k => mix(from, to, F32(k + 1) / F32(steps)))
}
