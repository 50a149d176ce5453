// What the page does while it has no GPU.
import test_tabs { css, open_tab, wait }
import ./descent { pass_time, places_in_square, stay }
import ./helpers {
  color_at, controls, enter_cave, heading, wait_in_the_dark, wait_is_kept, waiting,
}

with test_tabs

const needs_webgpu = "This page needs a browser that has WebGPU."

test "a browser without WebGPU is told so" {
  tab = open_tab("/")
  for _ in 0..3 {
    expect tab.is_visible(needs_webgpu) and not tab.is_visible(wait_is_kept)
    wait(2s)
  }
}

test "however long and often the GPU is away, the controls work and the page never gives up" {
  set_time_limit(10m)
  tab = enter_cave(is_drawn: false)
  wait_in_the_dark(tab, 9m)
  for away in [100ms, 2s, 5s, 20m] {
    always(
      () => not tab.is_visible(needs_webgpu) and tab.is_visible("Light the lamp"),
      () => {
        tab.hide()
        tab.lose_gpu(missing_for: away)
        expect tab.is_visible(wait_is_kept)
        wait(away - 50ms)
        tab.show()
        tab.click("Stay here")
        tab.click("Go deeper")
        expect tab.is_visible(wait_is_kept)
        wait(2100ms)
        expect not tab.is_visible(wait_is_kept)
      },
    )
  }

  expect heading(tab) == ["The first painter", "35,100 years ago"]
}

test "while the GPU is away the page says that the wait is kept, and so it is" {
  set_time_limit(20m)
  tab = enter_cave()
  tab.click("Put out the lamp")
  pass_time(tab, 540_000)
  expect not tab.is_visible(wait_is_kept)
  tab.lose_gpu(missing_for: 10s)
  wait(3s)
  expect tab.is_visible(wait_is_kept) and tab.texts(css("h1")) == ["The sea of grass"]
  expect controls(tab) == waiting

  pass_time(tab, 17_000)
  expect not tab.is_visible(wait_is_kept)
  stay(tab)
  places = places_in_square(1.1)
  after_loss = places.map(at => color_at(tab, at))
  tab.close()

  undisturbed = enter_cave(browser: "fresh")
  undisturbed.click("Put out the lamp")
  pass_time(undisturbed, 560_000)
  stay(undisturbed)
  expect places.map(at => color_at(undisturbed, at)) == after_loss
}
