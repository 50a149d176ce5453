// Time counts the same whether the tab is watched, hidden or slow, or the device is asleep.
import clock { FakeClock }
import test_tabs { BrowserTab, css, wait }
import ./clocks { BrowserClocks, Clocks }
import ./helpers { enter_cave, heading, linger, relight, wait_in_the_dark }

with test_tabs

test "after a relight, a hidden minute leads back to the first painter" {
  set_time_limit(5m)
  tab = enter_cave(is_drawn: false)
  wait_in_the_dark(tab, 30m)
  relight(tab)
  wait_in_the_dark(tab, 60s)
  expect heading(tab) == ["The first painter", "36,000 years ago"]
}

test "after a relight, a hidden wait goes on past the deepest date so far" {
  set_time_limit(5m)
  tab = enter_cave(is_drawn: false)
  wait_in_the_dark(tab, 10m)
  relight(tab)
  wait_in_the_dark(tab, 10m)
  expect heading(tab) == ["The long winter", "24,800 years ago"]
}

test "a hidden minute leads back to an age that's chosen, and the eye stays there" {
  set_time_limit(5m)
  tab = enter_cave(is_drawn: false)
  wait_in_the_dark(tab, 30m)
  relight(tab)
  tab.click("Return to The long winter")
  linger(tab, 60s)
  expect heading(tab) == ["The long winter", "27,000 years ago"]
  linger(tab, 10m)
  expect heading(tab) == ["The long winter", "27,000 years ago"]
}

test "going deeper from an earlier age loses none of a hidden wait" {
  set_time_limit(5m)
  tab = enter_cave(is_drawn: false)
  wait_in_the_dark(tab, 10m)
  tab.click("Return to The deer forest")
  wait(20s)
  tab.click("Go deeper")
  linger(tab, 21m)
  expect heading(tab) == ["The first painter", "36,000 years ago"]
}

// A provider that a test gives reads the test's own clock, whose date can jump as it does in a
// sleep. Each frame finds that clock as it stood at the frame before.
test "the wait goes on while a phone is locked or a laptop is shut"
    with Clock = FakeClock(), Clocks = BrowserClocks {} {
  set_time_limit(5m)
  tab = enter_cave(is_drawn: false)
  wait_in_the_dark(tab, 4m)
  Clock.jump_after(0s, 18m)
  wait(500ms)
  expect heading(tab) == ["The long winter", "27,000 years ago"]
}

test "a date that's held is still there after ten hidden hours" {
  set_time_limit(5m)
  tab = enter_cave(is_drawn: false)
  wait_in_the_dark(tab, 9m)
  tab.click("Stay here")
  linger(tab, 10h)
  expect heading(tab) == ["The sea of grass", "15,000 years ago"]
}

// Most of these presses come while the pupil is tightening or on its way back.
const hurried_presses: List<(Text, Duration)> = [
  ("Light the lamp", 4300ms),
  ("Put out the lamp", 6700ms),
  ("Stay here", 1100ms),
  ("Return to The sea of grass", 3900ms),
  ("Return to Goats and smoke", 1500ms),
  ("Go deeper", 25s),
]

fn dates_after_presses(browser: Str, spend: fn(BrowserTab, Duration)) -> List<Text> {
  tab = enter_cave(browser: browser, is_drawn: false)
  wait_in_the_dark(tab, 10m)
  var dates = List<Text>()
  for (button, time) in hurried_presses {
    tab.click(button)
    spend(tab, time)
    dates += tab.texts(css(".date"))
  }

  // A page reads the clocks as it closes, and a test's own clock can't answer then.
  tab.hide()
  dates
}

test "the same presses reach the same dates in a tab that's watched, slow or hidden" {
  set_time_limit(10m)
  hidden = dates_after_presses("hidden", linger)
  expect Set.of(hidden).size == 5
  for frames_a_second in [60, 1] {
    watched = dates_after_presses("watched at {frames_a_second}", (tab, time) => {
      tab.set_frame_rate(frames_a_second)
      wait(time)
    })

    expect watched == hidden
  }
}

test "the same presses reach the same dates if the device sleeps, or its date is set back"
    with Clock = FakeClock(), Clocks = BrowserClocks {} {
  set_time_limit(10m)

  // Each wait ends with a frame of a millisecond, so that the caption is no further behind.
  awake = dates_after_presses("awake", (tab, time) => {
    linger(tab, time - 1ms)
    wait(1ms)
  })

  asleep = dates_after_presses("asleep", (_, time) => {
    Clock.jump_after(0s, time - 1ms)
    wait(1ms)
  })

  set_back = dates_after_presses("set back", (tab, time) => {
    Clock.jump_after(100ms, -1h)
    linger(tab, time - 1ms)
    wait(1ms)
  })

  expect Set.of(awake).size == 5 and set_back == awake and asleep == awake
}
