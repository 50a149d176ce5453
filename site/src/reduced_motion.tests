// With reduced motion, all that sways keeps still, and no spot flashes.
import shading { Vec2, vec2 }
import test_tabs { BrowserTab, css, wait }
import ./helpers { brightness, enter_cave, linger, wait_in_the_dark }

with test_tabs

// A small window, since every frame is drawn.
fn enter_calm_cave() -> BrowserTab {
  tab = enter_cave()
  tab.set_reduced_motion(true)
  tab.resize(192, 192)
  wait(500ms)
  tab
}

// The brightness at each place, in a window that `enter_calm_cave` opened.
fn levels_at(tab: BrowserTab, places: [Vec2]) -> List<Int> {
  places.map(at => brightness(tab.color_at(css("canvas"), F64(at.x + 1) * 96, F64(at.y + 1) * 96)))
}

// A flash is a rise and a fall, in either order, each of over a tenth of full brightness.
fn count_flashes(levels: [Int]) -> Int {
  var swings = 0, is_rising: Bool? = none, low = levels[0], high = levels[0]
  for level in levels {
    (low, high) = (min(low, level), max(high, level))
    if (is_rising != true and level - low > 25) or (is_rising != false and high - level > 25) {
      is_rising = level == high
      (swings, low, high) = (swings + 1, level, level)
    }
  }

  swings / 2
}

expect count_flashes([118, 247, 110, 120, 100, 130, 140, 100, 200]) == 2

// The most flashes that any of these places has in a second, watched at 20 frames a second.
fn most_flashes(tab: BrowserTab, places: [Vec2], seconds: Int) -> Int {
  tab.set_frame_rate(20)
  var frames = List<List<Int>>(), most = 0
  for _ in 0..=seconds * 20 {
    frames.push(levels_at(tab, places))
    wait(50ms)
  }

  for end in 21..=frames.size {
    for k, _ in places {
      most = max(most, count_flashes(frames[end - 21..end].map(frame => frame[k])))
    }
  }

  tab.set_frame_rate(4)
  most
}

// The village's smoke is repainted more often than anything else that stays in one place.
fn places_in_smoke() -> List<Vec2> { List.filled_by(6, k => vec2(-0.425, -0.45 + F32(k) * 0.047)) }

// slow/flashes.py watches every spot, all the way.
test "with reduced motion, no spot flashes over three times a second as the years rush either way" {
  set_time_limit(30m)
  tab = enter_calm_cave()
  wait_in_the_dark(tab, 30m)
  tab.click("Light the lamp")
  linger(tab, 3s)
  expect tab.texts(css(".date")) == ["25,100 years ago"]
  linger(tab, 5500ms)
  expect most_flashes(tab, places_in_smoke(), 2) <= 3
  linger(tab, 4s)
  expect tab.texts(css(".date")) == ["By lamplight"]

  wait_in_the_dark(tab, 5s)
  expect most_flashes(tab, places_in_smoke(), 2) <= 3
  linger(tab, 52s)
  expect tab.texts(css(".date")) == ["36,000 years ago"]
}

test "the flame, dust and fibers keep still just while reduced motion is asked for" {
  set_time_limit(20m)
  tab = enter_calm_cave()

  // These go across the flame's tip, the lit rock, and the fringe.
  places = List.filled_by(16, k => vec2(0.12 + F32(k) * 0.01, 0.39))
    + List.filled_by(16, k => shading.direction(F32(k)) * 0.3)
    + List.filled_by(32, k => shading.direction(F32(k)) * 0.7)
  for is_reduced in [true, false, true] {
    tab.set_reduced_motion(is_reduced)
    wait(500ms)
    earlier = levels_at(tab, places)
    wait(1s)
    expect (levels_at(tab, places) == earlier) == is_reduced
  }
}

test "with reduced motion, nothing flashes at the eye's own pace, or as the lamp is waved about" {
  set_time_limit(30m)
  tab = enter_calm_cave()
  tab.point_at(css("canvas"), 96.0, 110.0)
  linger(tab, 2s)
  tab.set_frame_rate(20)
  var levels = List<Int>()
  for frame in 0..=20 {
    tab.point_at(css("canvas"), if frame / 2 % 2 == 0 { 70.0 } else { 122.0 }, 110.0)
    wait(50ms)
    levels += levels_at(tab, [vec2(0.11, 0.185)])  // The edge of the lamp's bowl.
  }

  expect count_flashes(levels) <= 3
  wait_in_the_dark(tab, 20s)

  // The last is a bird's.
  expect most_flashes(tab, places_in_smoke() + [vec2(-0.06, -0.7)], 2) <= 3
}

test "with reduced motion, nothing flashes however fast Back and Forward change the valley" {
  set_time_limit(30m)
  tab = enter_calm_cave()

  // These go across valley 1's goats, and then across its peak.
  places = List.filled_by(8, k => vec2(-0.52 + F32(k) * 0.13, 0.24))
    + List.filled_by(4, k => vec2(-0.2 + F32(k) * 0.13, -0.4))
  first_valley = levels_at(tab, places)
  tab.click("Valleys")
  tab.click("A new valley")
  linger(tab, 4s)
  second_valley = levels_at(tab, places)
  expect List.filled_by(12, k => (first_valley[k] - second_valley[k]).abs()).any(gap => gap > 60)

  tab.set_frame_rate(8)
  var frames: List<List<Int>> = [second_valley]
  for frame in 0..8 {
    if frame % 2 == 0 { tab.back() } else { tab.forward() }
    wait(125ms)
    frames.push(levels_at(tab, places))
  }

  for k, _ in places { expect count_flashes(frames.map(levels => levels[k])) == 0 }
}
