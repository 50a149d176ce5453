import clock { FakeClock }
import shading { Vec2, vec2 }
import test_tabs { BoundingBox, BrowserTab, TestColor, css, open_blank_tab, open_tab, wait }
import ./ages { Age }
import ./clocks { BrowserClocks, Clocks }
import ./first_painter
import ./haunts { Haunt }
import ./helpers {
  at_rest, brightness, color_at, controls, count_ages, enter_cave, first_invitation, heading, held,
  linger, relight, second_invitation, wait_in_the_dark, wait_is_kept, waiting,
}
import ./pupil
import ./herds { first_herd }
import ./opening
import ./sky
import ./valley { Valley }
import ./visit { Light, Press, Visit }
import ./wake_lock { WakeLocks }
import ./windows { is_inside, window_box, windows }

with test_tabs

// The colors at even steps along a line.
fn colors_along(tab: BrowserTab, from: Vec2, to: Vec2) -> List<TestColor> {
  List.filled_by(12, k => color_at(tab, from.mix(to, F32(k) / 11)))
}

test "the iris is amber and green, has fibers, and draws back in the dark" {
  set_time_limit(5m)
  tab = enter_cave()
  inner = colors_along(tab, vec2(0.8, -0.3), vec2(0.8, -0.1))
  expect inner.all(color => color.r > color.b + 20)
  outer = colors_along(tab, vec2(1.25, -0.2), vec2(1.25, 0.2))
  expect outer.all(color => color.g > color.r)
  levels = outer.map(brightness).sorted()
  expect levels[11] > levels[0] + 20

  wait_in_the_dark(tab, 22m)
  expect colors_along(tab, vec2(0.8, -0.3), vec2(0.8, -0.1)).count(color => color.b > 110) >= 9
}

test "a browser without WebGPU is told so" {
  tab = open_tab("/")
  for _ in 0..3 {
    expect tab.is_visible(needs_webgpu) and not tab.is_visible(wait_is_kept)
    wait(2s)
  }
}

test "the peak stands in the same place in the first picture and the last" {
  set_time_limit(5m)
  (tab, summit) = (enter_cave(), Valley(1).summit)
  slope = colors_along(tab, summit + vec2(-0.06, 0.2), summit + vec2(0.06, 0.2))
  expect slope.count(color => color.r > color.g * 3 / 2) >= 9

  wait_in_the_dark(tab, 30m)
  expect colors_along(tab, summit - vec2(0, 0.04), summit).any(color => brightness(color) > 135)
  expect brightness(color_at(tab, summit + vec2(0, 0.08))) < 100
}

fn is_blue(color: TestColor) -> Bool { color.b > color.r + 20 }

// A white ripple may lie on the point itself, so this looks just to each side too.
fn is_water(tab: BrowserTab, at: Vec2) -> Bool {
  [0, -1, 1].any(side => is_blue(color_at(tab, at + vec2(F32(side) * 0.012, 0))))
}

test "the river moves, and its bed fills with ice" {
  set_time_limit(5m)
  (tab, valley) = (enter_cave(), Valley(1))
  newer = List.filled_by(12, k => valley.river(0.2 + F32(k) * 0.03, 3000))
  older = List.filled_by(12, k => valley.river(0.2 + F32(k) * 0.03, 9000))
  wait_in_the_dark(tab, 20s)
  expect newer.count(at => is_water(tab, at)) >= 10
  expect older.count(at => is_water(tab, at)) <= 6

  linger(tab, 190s)
  expect newer.count(at => is_water(tab, at)) <= 6
  expect older.count(at => is_water(tab, at)) >= 10
  expect older.count(at => brightness(color_at(tab, at)) > 135) <= 3

  linger(tab, 1110s)
  expect older.count(at => brightness(color_at(tab, at)) > 135) >= 8
}

// How many animals have this color on their flank. It's tried at three heights, since one point may
// fall on a white spot or the pale belly.
fn count_coats(tab: BrowserTab, haunts: [Haunt], is_coat: fn(TestColor) -> Bool) -> Int {
  haunts.count(
    haunt => [48, 52, 56].any(
      height => is_coat(color_at(tab, haunt.feet - vec2(0, haunt.scale * F32(height))))
    )
  )
}

fn is_red(color: TestColor) -> Bool { color.r > 120 and color.r > color.g * 17 / 10 }
fn is_yellow(color: TestColor) -> Bool { color.g > 90 and color.g > color.b * 17 / 10 }
fn is_brown(color: TestColor) -> Bool { color.b < color.r <= 120 }

// The rock shows through the older paintings. It's gray under the bison, and blue after that.
fn is_faded_red(color: TestColor) -> Bool { color.r > 80 and color.r > max(color.g + 35, color.b) }
fn is_faded_brown(color: TestColor) -> Bool { color.g <= color.r + 10 and color.b <= 120 }
fn is_faded_green(color: TestColor) -> Bool { color.g > color.r + 45 and color.g > color.b - 15 }
fn is_faded_white(color: TestColor) -> Bool { min(color.r, color.b) > 150 }

test "goats turn into deer, horses, bison and mammoths" {
  set_time_limit(5m)
  tab = enter_cave()
  wait_in_the_dark(tab, 20s)
  goats = first_herd.filter(haunt => haunt.newest < 3000)
  expect count_coats(tab, goats, is_brown) == 6
  linger(tab, 190s)
  expect count_coats(tab, first_herd, is_red) >= 7
  linger(tab, 330s)
  expect count_coats(tab, first_herd, is_yellow) >= 7
  linger(tab, 390s)
  expect count_coats(tab, first_herd, is_faded_red) >= 7
  linger(tab, 390s)
  expect count_coats(tab, first_herd, is_faded_brown) >= 7
}

// How many of 48 points, spread over a rectangle, have a kind of color.
fn count_in(tab: BrowserTab, from: Vec2, to: Vec2, is_wanted: fn(TestColor) -> Bool) -> Int {
  points = List.filled_by(48, k => from + (to - from) * vec2(F32(k) / 47, F32(k * 11 % 48) / 47))
  points.count(at => is_wanted(color_at(tab, at)))
}

fn is_leafy(color: TestColor) -> Bool { color.g > max(color.r + 15, color.b) }
fn is_dark(color: TestColor) -> Bool { brightness(color) < 115 }

test "a forest grows over the pasture, and gives way to grass" {
  set_time_limit(5m)
  (tab, from, to) = (enter_cave(), vec2(0.1, -0.05), vec2(0.65, 0.5))
  wait_in_the_dark(tab, 20s)
  expect count_in(tab, from, to, is_leafy) <= 1
  linger(tab, 190s)
  expect count_in(tab, from, to, is_leafy) >= 5
  linger(tab, 330s)
  expect count_in(tab, from, to, is_leafy) <= 1
  expect count_in(tab, vec2(-0.2, -0.09), vec2(-0.1, 0.1), is_dark) >= 3
}

fn is_white(color: TestColor) -> Bool { min(color.r, color.b) > 185 }

test "huts, smoke, birds and the sun give way to snow and the northern lights" {
  set_time_limit(5m)
  tab = enter_cave()
  (hut, smoke_from, smoke_to) = (vec2(-0.575, -0.025), vec2(-0.5, -0.45), vec2(-0.38, -0.32))
  (sky_from, sky_to) = (vec2(-0.3, -0.8), vec2(0.3, -0.65))
  wait_in_the_dark(tab, 20s)
  expect is_yellow(color_at(tab, hut))
  expect count_in(tab, smoke_from, smoke_to, is_dark) >= 4
  expect count_in(tab, vec2(-0.13, -0.77), vec2(0, -0.65), is_dark) >= 4  // The birds.
  expect is_red(color_at(tab, sky.sun_at(2800)))
  expect count_in(tab, sky_from, sky_to, is_leafy) == 0

  linger(tab, 1300s)
  expect not is_yellow(color_at(tab, hut)) and not is_red(color_at(tab, sky.sun_at(2800)))
  expect count_in(tab, sky_from, sky_to, is_faded_green) >= 10
  expect count_in(tab, vec2(-0.8, -0.24), vec2(-0.6, -0.2), is_faded_white) >= 10
}

test "after half an hour, only the first painter's stars and hands are left" {
  set_time_limit(5m)
  tab = enter_cave()
  wait_in_the_dark(tab, 30m)
  expect is_faded_white(color_at(tab, Valley(1).summit - vec2(0, 0.15)))
  expect count_in(tab, vec2(-0.5, -0.8), vec2(0.5, -0.6), color => brightness(color) > 100) >= 2
  for hand in [first_painter.parent, first_painter.child] {
    expect is_blue(color_at(tab, hand.palm))
    expect is_faded_red(color_at(tab, hand.palm - vec2(hand.thumb * hand.size * 0.62, 0)))
  }
}

fn point_at(tab: BrowserTab, at: Vec2) {
  tab.point_at(css("canvas"), 320.0 + F64(at.x) * 190.0, 190.0 + F64(at.y) * 190.0)
}

fn is_flame(color: TestColor) -> Bool { color.r == 255 and color.g > 245 }

test "a drag carries the lamp and its light, and a tap puts it out" {
  set_time_limit(5m)
  (tab, far_rock) = (enter_cave(), vec2(-0.28, -0.47))
  expect is_flame(color_at(tab, vec2(0.2, 0.45)))
  unlit = brightness(color_at(tab, far_rock))

  point_at(tab, vec2(0.2, 0.5))
  tab.pointer_down()
  point_at(tab, vec2(-0.1, -0.1))
  tab.pointer_up()
  linger(tab, 2s)
  expect is_flame(color_at(tab, vec2(-0.1, -0.15))) and not is_flame(color_at(tab, vec2(0.2, 0.45)))
  expect brightness(color_at(tab, far_rock)) > unlit + 30

  tab.pointer_down()
  tab.pointer_up()
  linger(tab, 2s)
  expect tab.is_visible("Light the lamp") and not is_flame(color_at(tab, vec2(-0.1, -0.15)))
}

test "another valley begins with the lamp alight on its ledge, wherever it was in the last" {
  set_time_limit(5m)
  tab = enter_cave()
  tab.click("Valleys")
  tab.click("A new valley")
  tab.click("Put out the lamp")
  point_at(tab, vec2(-0.1, -0.1))
  linger(tab, 1m)
  tab.back()
  wait(250ms)
  expect is_flame(color_at(tab, vec2(0.2, 0.45))) and not is_flame(color_at(tab, vec2(-0.1, -0.15)))
}

fn glimpse(tab: BrowserTab) -> List<TestColor> {
  colors_along(tab, vec2(-0.6, -0.5), vec2(0.5, 0.6))
    + colors_along(tab, vec2(-0.7, 0.2), vec2(0.7, 0.1))
}

test "the same width shows the same picture, after the lamp is relit and after the GPU is lost" {
  set_time_limit(5m)
  tab = enter_cave()
  wait_in_the_dark(tab, 210s)
  first_look = glimpse(tab)

  relight(tab)
  expect glimpse(tab) != first_look

  // The last painters' red sun is back, though it's dim this far from the lamp.
  sun = color_at(tab, sky.sun_at(2800))
  expect sun.r > sun.g * 3

  tab.click("Return to The deer forest")
  linger(tab, 2m)
  expect glimpse(tab) == first_look

  tab.lose_gpu(missing_for: 1s)
  wait(2500ms)
  expect glimpse(tab) == first_look
}

test "the caption follows the years, which can be held, and only ages that were seen are offered" {
  set_time_limit(5m)
  tab = enter_cave()
  tab.set_gpu_drawing(false)
  tab.resize(1280, 720)  // This leaves room for the ages' names.
  expect heading(tab) == ["What the Dark Remembers", "By lamplight"]
  expect tab.is_visible(first_invitation)
  wait_in_the_dark(tab, 9m)
  expect heading(tab) == ["The sea of grass", "15,000 years ago"]
  expect tab.is_visible("Before the trees, there was only wind and grass.")
  expect tab.texts(css(".ages button"))
    == ["Goats and smoke", "The deer forest", "The sea of grass"]

  tab.click("Stay here")
  linger(tab, 10m)
  expect heading(tab) == ["The sea of grass", "15,000 years ago"]
  tab.click("Go deeper")
  linger(tab, 21m)
  expect heading(tab) == ["The first painter", "36,000 years ago"]

  tab.click("Light the lamp")
  linger(tab, 3s)
  expect heading(tab) == ["The long winter", "25,100 years ago"]
  linger(tab, 10s)
  expect tab.is_visible(second_invitation)
}

test "the address chooses the valley" {
  set_time_limit(5m)
  tab = enter_cave("/?valley=2")
  wait_in_the_dark(tab, 30m)
  expect Valley(2).ridge()[33..53].count(at => not is_dark(color_at(tab, at - vec2(0, 0.018))))
    >= 16
  expect Valley(1).ridge()[33..53].count(at => not is_dark(color_at(tab, at - vec2(0, 0.018)))) <= 8
}

test "the peak's last coat dissolves into glare, and the picture follows the window's size" {
  set_time_limit(5m)
  (tab, from, to) = (enter_cave(), vec2(0.03, -0.36), vec2(0.08, -0.3))
  wait_in_the_dark(tab, 24m)
  expect count_in(tab, from, to, is_blue) >= 24

  // The coat is now half gone, so the rock shows between its grains.
  linger(tab, 150s)
  expect count_in(tab, from, to, is_white) >= 20 and count_in(tab, from, to, is_dark) == 0
  linger(tab, 210s)
  expect count_in(tab, from, to, is_dark) == 48

  tab.resize(400, 500)
  wait(500ms)
  pole_star = (Valley(1).summit - vec2(0, 0.15)) * 200 + vec2(200, 250)
  expect is_faded_white(tab.color_at(css("canvas"), F64(pole_star.x), F64(pole_star.y)))
}

test "after a relight, a hidden minute leads back to the first painter" {
  set_time_limit(5m)
  tab = enter_cave(is_drawn: false)
  wait_in_the_dark(tab, 30m)
  relight(tab)
  wait_in_the_dark(tab, 60s)
  expect heading(tab) == ["The first painter", "36,000 years ago"]
}

test "after a relight, a hidden wait goes on past the deepest date so far" {
  set_time_limit(5m)
  tab = enter_cave(is_drawn: false)
  wait_in_the_dark(tab, 10m)
  relight(tab)
  wait_in_the_dark(tab, 10m)
  expect heading(tab) == ["The long winter", "24,800 years ago"]
}

test "a hidden minute leads back to an age that's chosen, and the eye stays there" {
  set_time_limit(5m)
  tab = enter_cave(is_drawn: false)
  wait_in_the_dark(tab, 30m)
  relight(tab)
  tab.click("Return to The long winter")
  linger(tab, 60s)
  expect heading(tab) == ["The long winter", "27,000 years ago"]
  linger(tab, 10m)
  expect heading(tab) == ["The long winter", "27,000 years ago"]
}

test "going deeper from an earlier age loses none of a hidden wait" {
  set_time_limit(5m)
  tab = enter_cave(is_drawn: false)
  wait_in_the_dark(tab, 10m)
  tab.click("Return to The deer forest")
  wait(20s)
  tab.click("Go deeper")
  linger(tab, 21m)
  expect heading(tab) == ["The first painter", "36,000 years ago"]
}

// A provider that a test gives reads the test's own clock, whose date can jump as it does in a
// sleep. Each frame finds that clock as it stood at the frame before.
test "the wait goes on while a phone is locked or a laptop is shut"
    with Clock = FakeClock(), Clocks = BrowserClocks {} {
  set_time_limit(5m)
  tab = enter_cave(is_drawn: false)
  wait_in_the_dark(tab, 4m)
  Clock.jump_after(0s, 18m)
  wait(500ms)
  expect heading(tab) == ["The long winter", "27,000 years ago"]
}

test "a date that's held is still there after ten hidden hours" {
  set_time_limit(5m)
  tab = enter_cave(is_drawn: false)
  wait_in_the_dark(tab, 9m)
  tab.click("Stay here")
  linger(tab, 10h)
  expect heading(tab) == ["The sea of grass", "15,000 years ago"]
}

test "each button leaves the light that it names, and the ages stay on offer by any light" {
  set_time_limit(5m)
  tab = enter_cave(is_drawn: false)
  wait_in_the_dark(tab, 9m)
  tab.click("Stay here")
  for (button, offered, date, current) in [
    ("Return to The deer forest", held, "9,000 years ago", Age.deer),
    ("Light the lamp", at_rest, "By lamplight", Age.goats),
    ("Return to The sea of grass", held, "15,000 years ago", Age.horses),
    ("Return to Goats and smoke", held, "3,000 years ago", Age.goats),
    ("Go deeper", waiting, "15,600 years ago", Age.horses),
    ("Stay here", held, "15,600 years ago", Age.horses),
  ] {
    tab.click(button)
    linger(tab, 1m)
    expect controls(tab) == offered and heading(tab)[1] == date
    expect count_ages(tab) == 3
    expect tab.name_of(css(".ages .current")) == "Return to {current.title}"
  }
}

const needs_webgpu = "This page needs a browser that has WebGPU."

test "however long and often the GPU is away, the controls work and the page never gives up" {
  set_time_limit(10m)
  tab = enter_cave(is_drawn: false)
  wait_in_the_dark(tab, 9m)
  for away in [100ms, 2s, 5s, 20m] {
    always(
      () => not tab.is_visible(needs_webgpu) and tab.is_visible("Light the lamp"),
      () => {
        tab.hide()
        tab.lose_gpu(missing_for: away)
        expect tab.is_visible(wait_is_kept)
        wait(away - 50ms)
        tab.show()
        tab.click("Stay here")
        tab.click("Go deeper")
        expect tab.is_visible(wait_is_kept)
        wait(2100ms)
        expect not tab.is_visible(wait_is_kept)
      },
    )
  }

  expect heading(tab) == ["The first painter", "35,100 years ago"]
}

// Most of these presses come while the pupil is tightening or on its way back.
const hurried_presses: List<(Text, Duration)> = [
  ("Light the lamp", 4300ms),
  ("Put out the lamp", 6700ms),
  ("Stay here", 1100ms),
  ("Return to The sea of grass", 3900ms),
  ("Return to Goats and smoke", 1500ms),
  ("Go deeper", 25s),
]

fn dates_after_presses(browser: Str, spend: fn(BrowserTab, Duration)) -> List<Text> {
  tab = enter_cave(browser: browser, is_drawn: false)
  wait_in_the_dark(tab, 10m)
  var dates = List<Text>()
  for (button, time) in hurried_presses {
    tab.click(button)
    spend(tab, time)
    dates += tab.texts(css(".date"))
  }

  // A page reads the clocks as it closes, and a test's own clock can't answer then.
  tab.hide()
  dates
}

test "the same presses reach the same dates in a tab that's watched, slow or hidden" {
  set_time_limit(10m)
  hidden = dates_after_presses("hidden", linger)
  expect Set.of(hidden).size == 5
  for frames_a_second in [60, 1] {
    watched = dates_after_presses("watched at {frames_a_second}", (tab, time) => {
      tab.set_frame_rate(frames_a_second)
      wait(time)
    })

    expect watched == hidden
  }
}

test "the same presses reach the same dates if the device sleeps, or its date is set back"
    with Clock = FakeClock(), Clocks = BrowserClocks {} {
  set_time_limit(10m)

  // Each wait ends with a frame of a millisecond, so that the caption is no further behind.
  awake = dates_after_presses("awake", (tab, time) => {
    linger(tab, time - 1ms)
    wait(1ms)
  })

  asleep = dates_after_presses("asleep", (_, time) => {
    Clock.jump_after(0s, time - 1ms)
    wait(1ms)
  })

  set_back = dates_after_presses("set back", (tab, time) => {
    Clock.jump_after(100ms, -1h)
    linger(tab, time - 1ms)
    wait(1ms)
  })

  expect Set.of(awake).size == 5 and set_back == awake and asleep == awake
}

fn is_lit(tab: BrowserTab) -> Bool { not tab.is_visible("Light the lamp") }

test "a drag doesn't light the lamp when a thumb brushes the screen during it" {
  set_time_limit(5m)
  (tab, canvas) = (enter_cave(is_drawn: false), css("canvas"))
  wait_in_the_dark(tab, 9m)
  tab.finger_down(canvas, 300.0, 200.0)
  tab.finger_move(canvas, 380.0, 240.0)
  tab.finger_down(canvas, 60.0, 150.0, finger: 2)
  tab.finger_up()
  tab.finger_up(finger: 2)
  expect not is_lit(tab)

  tab.tap(canvas)
  expect is_lit(tab)
}

test "a right click doesn't light the lamp after a touch that was interrupted" {
  set_time_limit(5m)
  (tab, canvas) = (enter_cave(is_drawn: false), css("canvas"))
  wait_in_the_dark(tab, 9m)
  tab.finger_down(canvas, 300.0, 200.0)
  tab.cancel_touch()
  tab.point_at(canvas, 300.0, 200.0)
  tab.right_click(canvas)
  expect not is_lit(tab)
}

type Motion = land | drag | lift | interrupt
data Touch { finger: Int, motion: Motion }

// Every order of two fingers' touches that keeps each finger's own order.
fn orders_of(one: [Touch], other: [Touch]) -> List<List<Touch>> {
  if one.is_empty() or other.is_empty() { return [one + other] }
  orders_of(one[1..], other).map(rest => one[..1] + rest)
    + orders_of(one, other[1..]).map(rest => other[..1] + rest)
}

// One finger taps, drags or is interrupted, and a second taps or drags at any point in that.
fn gestures() -> List<List<Touch>> {
  ways: List<List<Motion>> = [[:land, :lift], [:land, :drag, :lift]]
  var all: List<List<Touch>> = [
    [Touch { finger: 1, motion: :land }, Touch { finger: 1, motion: :interrupt }],
  ]
  for first in ways {
    for second in ways {
      all += orders_of(
        first.map(motion => Touch { finger: 1, motion }),
        second.map(motion => Touch { finger: 2, motion }),
      )
    }
  }

  all
}

// A tap is a finger that lands on an untouched screen, and is lifted before anything else happens.
fn ends_in_a_tap(touches: [Touch]) -> Bool {
  [.., landing, lifting] = touches else return false
  landing.motion == :land
    and lifting == Touch { finger: landing.finger, motion: :lift }
    and touches.count(touch => touch.motion == :land)
      == touches.count(touch => touch.motion == :lift)
}

test "whatever two fingers do, the light changes at each tap and at nothing else" {
  set_time_limit(10m)
  (tab, canvas) = (enter_cave(is_drawn: false), css("canvas"))
  var wrong = List<List<Touch>>()
  for gesture in gestures() {
    for k, touch in gesture {
      (was_lit, finger, x) = (is_lit(tab), touch.finger, 200.0 + F64(touch.finger) * 80.0)
      match touch.motion {
        :land => tab.finger_down(canvas, x, 150.0, finger: finger)
        :drag => tab.finger_move(canvas, x, 220.0, finger: finger)
        :lift => tab.finger_up(finger: finger)
        :interrupt => tab.cancel_touch()
      }

      if (is_lit(tab) != was_lit) != ends_in_a_tap(gesture[..=k]) { wrong.push(gesture[..=k]) }
    }
  }

  expect wrong == []
}

test "a finger keeps the lamp when a thumb brushes the iris, until it's lifted" {
  set_time_limit(5m)
  (tab, canvas, carried) = (enter_cave(), css("canvas"), vec2(-0.1, -0.15))
  tab.finger_down(canvas, 350.0, 280.0)
  tab.finger_move(canvas, 301.0, 171.0)
  tab.finger_down(canvas, 60.0, 150.0, finger: 2)
  tab.finger_move(canvas, 60.0, 190.0, finger: 2)
  tab.finger_up(finger: 2)
  linger(tab, 2s)
  expect is_flame(color_at(tab, carried))

  tab.finger_up()
  linger(tab, 2s)
  expect is_flame(color_at(tab, vec2(0.2, 0.45))) and not is_flame(color_at(tab, carried))
}

fn word_boxes(tab: BrowserTab) -> List<BoundingBox> {
  tab.bounding_boxes(css(".caption > *, .ages span, .controls button"))
}

fn colors_under(tab: BrowserTab, box: BoundingBox) -> List<TestColor> {
  middle = box.y + box.height / 2
  List.filled_by(13, k => tab.color_at(css("canvas"), box.x + box.width * F64(k) / 12, middle))
}

test "in a nearly square window, no word lies on pale paint, and each age seen can be chosen" {
  set_time_limit(5m)
  tab = enter_cave("/?valley=4294967295")
  tab.resize(700, 640)
  wait_in_the_dark(tab, 22m)
  expect heading(tab) == ["The long winter", "27,000 years ago"]
  expect tab.is_visible("No one alive had seen the valley's floor.")
  expect controls(tab) == waiting
  expect word_boxes(tab).filter(box => not colors_under(tab, box).all(is_dark)) == []

  tab.set_gpu_drawing(false)
  for age in Age.all[..5] {
    tab.click("Return to {age.title}")
    linger(tab, 1m)
    expect heading(tab) == [age.title, "{age.years.with_commas()} years ago"]
  }
}

// The part of the widest opening that the boxes cover, judged at a grid of points.
fn percent_hidden(boxes: [BoundingBox], width: Int, height: Int) -> F64 {
  radius = F64(opening.radius_at(pupil.widest)) * F64(min(width, height)) / 2
  var points = List<BoundingBox>()
  for across in -50..=50 {
    for down in -50..=50 {
      if across * across + down * down > 50 * 50 { continue }
      x = F64(width) / 2 + radius * F64(across) / 50
      y = F64(height) / 2 + radius * F64(down) / 50
      points.push(BoundingBox { x, y, width: 0.1, height: 0.1 })
    }
  }

  F64(points.count(point => boxes.any(box => box.overlaps(point)))) * 100 / F64(points.size)
}

// Letters can only be so small, so in a small window some have to lie on the painting.
table most_percent_hidden(shorter_side: Int) -> F64 {
  0..=479   => 12
  480..=639 => 4
  else      => 2
}

fn layout_boxes(tab: BrowserTab) -> List<BoundingBox> {
  tab.bounding_boxes(css(".caption > *, .ages > *, .controls button"))
}

fn layout_fault(tab: BrowserTab, width: Int, height: Int) -> Text? {
  boxes = layout_boxes(tab)
  for k, box in boxes {
    if not is_inside(box, window_box(width, height)) { return "something is cut off" }
    if boxes[..k].any(other => other.overlaps(box)) { return "two things overlap" }
  }

  hidden = percent_hidden(boxes, width, height)
  if hidden <= most_percent_hidden(min(width, height)) { return none }
  "{hidden.to_fixed(1)}% of the painting is hidden"
}

fn faults_in_any_window(tab: BrowserTab) -> List<Text> {
  tab.point_at(css("canvas"), 1.0, 1.0)
  var faults = List<Text>()
  for (width, height) in windows() {
    tab.resize(width, height)
    if layout_fault(tab, width, height) is some(fault) {
      faults.push("{width} by {height}, {heading(tab)[0]}: {fault}")
    }
  }

  faults
}

test "in every age and any window, the words fit, keep apart and hide little of the painting" {
  set_time_limit(10m)
  tab = enter_cave(is_drawn: false)
  wait_in_the_dark(tab, 30m)
  var faults = List<Text>()
  for button in ["Light the lamp"] + Age.all.map(age => "Return to {age.title}") {
    tab.click(button)
    linger(tab, 1m)
    faults += faults_in_any_window(tab)
  }

  expect faults == []
}

test "on the way through every age, the words fit any window, and the lamp takes them away" {
  set_time_limit(10m)
  tab = enter_cave("/?years=36000", is_drawn: false)
  var width = 500
  for (seconds, minutes) in [(30, 30), (210, 27), (540, 21), (930, 15), (1320, 8), (1600, 4)] {
    tab.resize(390, 760)
    linger(tab, Duration.from_ms(seconds * 1000 - width))
    width = seconds * 1000
    expect tab.is_visible("On the way to 36,000 years ago. About {minutes} minutes to go.")
    expect layout_fault(tab, 390, 760) is none and faults_in_any_window(tab) == []
  }

  tab.click("Light the lamp")
  expect not tab.screen().contains("On the way")
}

test "the ages are named where there's room, and otherwise when a dot is pointed at" {
  set_time_limit(5m)
  tab = enter_cave(is_drawn: false)
  wait_in_the_dark(tab, 4m)
  tab.resize(1280, 720)
  expect tab.texts(css(".ages span")) == ["Goats and smoke", "The deer forest"]
  tab.resize(700, 640)
  expect tab.texts(css(".ages span")) == []
  tab.hover("Return to The deer forest")
  expect tab.texts(css(".ages span")) == ["The deer forest"]
}

test "the words about a lost GPU keep clear of the others, and let a tap through to the wall" {
  set_time_limit(5m)
  tab = enter_cave(is_drawn: false)
  wait_in_the_dark(tab, 30m)
  tab.lose_gpu(missing_for: 1h)
  for button in ["Stay here", "Go deeper"] {
    tab.click(button)
    for (width, height) in [(400, 240), (280, 400), (390, 760), (700, 640), (1280, 720)] {
      tab.resize(width, height)
      notice = tab.bounding_box(css(".notice p"))
      expect not layout_boxes(tab).any(box => box.overlaps(notice))
    }
  }

  tab.tap(css("canvas"))
  expect is_lit(tab)
}

test "on an upright phone, a dot shows its name when it's tabbed to or pointed at" {
  set_time_limit(5m)
  tab = enter_cave(is_drawn: false)
  wait_in_the_dark(tab, 9m)
  tab.resize(390, 760)
  expect tab.texts(css(".ages span")) == []
  tab.focus("Return to Goats and smoke")
  tab.press("tab")
  expect tab.texts(css(".ages span")) == ["The deer forest"]
  tab.focus("Stay here")
  tab.hover("Return to The deer forest")
  expect tab.texts(css(".ages span")) == ["The deer forest"]
}

// What's wrong with the names that show, if they should include these.
fn naming_fault(tab: BrowserTab, wanted: [Age], width: Int, height: Int) -> Text? {
  shown = tab.texts(css(".ages span"))
  if not wanted.all(age => shown.has(age.title)) { return "a name doesn't show" }

  // A name lies in its own button, unless that's one of a row.
  (names, others) = (tab.bounding_boxes(css(".ages span")), layout_boxes(tab))
  for k, name in names {
    if not is_inside(name, window_box(width, height)) { return "a name is cut off" }
    if names[..k].any(other => other.overlaps(name))
        or others.any(other => other.overlaps(name) and not is_inside(name, other)) {
      return "a name covers something"
    }
  }

  none
}

test "in any layout, each dot that's pointed at or tabbed to has its name, clear of all else" {
  set_time_limit(10m)
  tab = enter_cave(is_drawn: false)
  wait_in_the_dark(tab, 30m)
  var faults = List<Text>()
  for (width, height) in [
    (390, 760), (280, 550), (700, 1000), (400, 240), (1280, 240), (280, 400), (700, 640),
    (1280, 720),
  ] {
    tab.resize(width, height)
    tab.focus("Return to Goats and smoke")
    for k in 1..Age.all.size {
      // The pointer rests on the dot before the one that has the focus.
      tab.press("tab")
      tab.hover("Return to {Age.all[k - 1].title}")
      if naming_fault(tab, Age.all[k - 1..=k], width, height) is some(fault) {
        faults.push("{width} by {height}, {Age.all[k].title}: {fault}")
      }
    }
  }

  expect faults == []
}

// A browser that gives the same answer to every request for a wake lock.
data FakeWakeLocks { is_willing: Bool = true }

FakeWakeLocks is WakeLocks {
  fn request(self) -> WakeLocks.request {
    if @is_willing { :granted } else { :refused }
  }

  fn release(self) -> WakeLocks.release { :ok }
}

fn locks_held() -> Int { WakeLocks.request.calls.size - WakeLocks.release.calls.size }

test "the screen is kept awake while the tab shows and the pupil widens"
    with WakeLocks = FakeWakeLocks {} {
  set_time_limit(5m)
  tab = enter_cave(is_drawn: false)
  expect locks_held() == 0
  for (button, locks) in [("Put out the lamp", 1), ("Stay here", 0), ("Go deeper", 1)] {
    tab.click(button)
    wait(1s)
    expect locks_held() == locks
  }

  tab.hide()
  expect locks_held() == 0
  tab.show()
  expect locks_held() == 1

  linger(tab, 1797s)
  expect locks_held() == 1
  wait(1250ms)
  expect locks_held() == 0
}

test "if the browser won't keep the screen awake, nothing is said and the wait goes on"
    with WakeLocks = FakeWakeLocks { is_willing: false } {
  set_time_limit(5m)
  tab = enter_cave(is_drawn: false)
  wait_in_the_dark(tab, 210s)
  expect WakeLocks.request.calls.size > 0 and tab.browser_messages() == []
  expect tab.texts(css("body")) == [
    "The deer forest 9,000 years ago Before the axes, the trees came down to the river. Stay here Light the lamp",
  ]
}

fn label_of(press: Press, light: Light) -> Text {
  match press {
    :toggle_lamp => if light == :lit { "Put out the lamp" } else { "Light the lamp" }
    :stay => "Stay here"
    :go_deeper => "Go deeper"
    :return_to(age) => "Return to {age.title}"
    :open_link(_) => panic("no button opens a link")
  }
}

test "after any two presses, there's one lock just while the pupil is about to be wider"
    with WakeLocks = FakeWakeLocks {} {
  set_time_limit(10m)
  tab = enter_cave(is_drawn: false)
  wait_in_the_dark(tab, 10m)
  var model = Visit(0)
  model.press(:toggle_lamp, 0)
  model.catch_up(10m.ms())
  presses: List<Press> = [:toggle_lamp, :stay, :return_to(:goats), :return_to(:horses)]
  for button in presses.flat_map(first => presses.flat_map(second => [first, second])) {
    if button == :stay and model.light == :lit { continue }
    press = if button == :stay and model.is_held() { Press.go_deeper } else { button }
    tab.click(label_of(press, model.light))
    model.press(press, model.time)
    for pause in [500ms, 40s] {
      tab.hide()
      wait(pause)
      expect locks_held() == 0
      tab.show()
      model.catch_up(model.time + pause.ms())
      var later = copy model
      later.catch_up(model.time + 1)
      expect locks_held() == if later.pupil.width > model.pupil.width { 1 } else { 0 }
    }
  }
}
