// In a valley, the same pupil width always reveals the same picture.
import shading { vec2 }
import test_tabs { BrowserTab, TestColor, wait }
import ./helpers { color_at, colors_along, enter_cave, linger, relight, wait_in_the_dark }
import ./sky

with test_tabs

fn glimpse(tab: BrowserTab) -> List<TestColor> {
  colors_along(tab, vec2(-0.6, -0.5), vec2(0.5, 0.6))
    + colors_along(tab, vec2(-0.7, 0.2), vec2(0.7, 0.1))
}

test "the same width shows the same picture, after the lamp is relit and after the GPU is lost" {
  set_time_limit(5m)
  tab = enter_cave()
  wait_in_the_dark(tab, 210s)
  first_look = glimpse(tab)

  relight(tab)
  expect glimpse(tab) != first_look

  // The last painters' red sun is back, though it's dim this far from the lamp.
  sun = color_at(tab, sky.sun_at(2800))
  expect sun.r > sun.g * 3

  tab.click("Return to The deer forest")
  linger(tab, 2m)
  expect glimpse(tab) == first_look

  tab.lose_gpu(missing_for: 1s)
  wait(2500ms)
  expect glimpse(tab) == first_look
}
