import test_tabs { css, wait }
import ./helpers { enter_cave, linger, wait_in_the_dark }
import ./visit { Light, Press, Visit }

with test_tabs

// A browser that gives the same answer to every request for a wake lock.
data FakeWakeLocks { is_willing: Bool = true }

FakeWakeLocks is WakeLocks {
  fn request(self) -> WakeLocks.request {
    if @is_willing { :granted } else { :refused }
  }

  fn release(self) -> WakeLocks.release { :ok }
}

fn locks_held() -> Int { WakeLocks.request.calls.size - WakeLocks.release.calls.size }

test "the screen is kept awake while the tab shows and the pupil widens"
    with WakeLocks = FakeWakeLocks {} {
  set_time_limit(5m)
  tab = enter_cave(is_drawn: false)
  expect locks_held() == 0
  for (button, locks) in [("Put out the lamp", 1), ("Stay here", 0), ("Go deeper", 1)] {
    tab.click(button)
    wait(1s)
    expect locks_held() == locks
  }

  tab.hide()
  expect locks_held() == 0
  tab.show()
  expect locks_held() == 1

  linger(tab, 1797s)
  expect locks_held() == 1
  wait(1250ms)
  expect locks_held() == 0
}

test "if the browser won't keep the screen awake, nothing is said and the wait goes on"
    with WakeLocks = FakeWakeLocks { is_willing: false } {
  set_time_limit(5m)
  tab = enter_cave(is_drawn: false)
  wait_in_the_dark(tab, 210s)
  expect WakeLocks.request.calls.size > 0 and tab.browser_messages() == []
  expect tab.texts(css("body")) == [
    "The deer forest 9,000 years ago Before the axes, the trees came down to the river. Stay here Light the lamp",
  ]
}

fn label_of(press: Press, light: Light) -> Text {
  match press {
    :toggle_lamp => if light == :lit { "Put out the lamp" } else { "Light the lamp" }
    :stay => "Stay here"
    :go_deeper => "Go deeper"
    :return_to(age) => "Return to {age.title}"
    :open_link(_) => panic("no button opens a link")
  }
}

test "after any two presses, there's one lock just while the pupil is about to be wider"
    with WakeLocks = FakeWakeLocks {} {
  set_time_limit(10m)
  tab = enter_cave(is_drawn: false)
  wait_in_the_dark(tab, 10m)
  var model = Visit(0)
  model.press(:toggle_lamp, 0)
  model.catch_up(10m.ms())
  presses: List<Press> = [:toggle_lamp, :stay, :return_to(:goats), :return_to(:horses)]
  for button in presses.flat_map(first => presses.flat_map(second => [first, second])) {
    if button == :stay and model.light == :lit { continue }
    press = if button == :stay and model.is_held() { Press.go_deeper } else { button }
    tab.click(label_of(press, model.light))
    model.press(press, model.time)
    for pause in [500ms, 40s] {
      tab.hide()
      wait(pause)
      expect locks_held() == 0
      tab.show()
      model.catch_up(model.time + pause.ms())
      var later = copy model
      later.catch_up(model.time + 1)
      expect locks_held() == if later.pupil.width > model.pupil.width { 1 } else { 0 }
    }
  }
}
