import test_tabs { BrowserTab, css, wait }
import ./helpers {
  at_rest, controls, enter_cave, heading, held, linger, relight, wait_in_the_dark, waiting,
}
import ./windows { window_widths, windows }

with test_tabs

const button = css(".copy")
const site = "https://page.test"

fn hold_a_picture() -> BrowserTab {
  tab = enter_cave(is_drawn: false)
  wait_in_the_dark(tab, 400s)
  tab.click("Stay here")
  tab
}

fn expect_answer(tab: BrowserTab, answer: Str) {
  expect tab.texts(button) == [answer]
  wait(1999ms)
  expect tab.texts(button) == [answer]
  wait(1ms)
  expect controls(tab) == held
}

test "a held picture's link can be copied, which changes nothing else" {
  set_time_limit(5m)
  tab = enter_cave("/?valley=7", is_drawn: false)
  expect controls(tab) == at_rest
  wait_in_the_dark(tab, 400s)
  expect controls(tab) == waiting
  tab.click("Stay here")
  tab.click("Copy link")
  expect tab.copied() == "{site}/?valley=7&years=12400"

  // A second press has two seconds of its own.
  wait(1500ms)
  tab.click("Copied")
  expect_answer(tab, "Copied")
  linger(tab, 1m)
  expect tab.address() == "/?valley=7" and heading(tab)[1] == "12,400 years ago"
  expect tab.stored_keys(:local) == ["valley/7/400000"]
  tab.click("Light the lamp")
  expect controls(tab) == "Put out the lamp"
}

test "a link has the caption's date, by lamplight, held on the way to an age, and once it's there" {
  set_time_limit(5m)
  tab = enter_cave(is_drawn: false)
  wait_in_the_dark(tab, 30m)
  relight(tab)
  for (time, date, years) in [
    (0s, "By lamplight", 2400),
    (10s, "7,300 years ago", 7300),
    (50s, "21,000 years ago", 21_000),
  ] {
    tab.click("Return to The edge of the ice")
    wait(time)
    if years < 21_000 { tab.click("Stay here") }
    expect heading(tab)[1] == date
    tab.click("Copy link")
    expect tab.copied() == "{site}/?valley=1&years={years}"
  }

  second = enter_cave((tab.copied() else "")[site.size..], is_drawn: false)
  tab.hide()
  linger(second, 59s)
  tab.show()
  expect heading(second) == heading(tab)
}

data RefusingCopier {}

RefusingCopier is Copier {
  fn write(self, _text: Str) -> Copier.write { :refused }
}

test "a browser that refuses to copy is reported, and the picture stays held"
    with Copier = RefusingCopier {} {
  set_time_limit(5m)
  tab = hold_a_picture()
  tab.resize(400, 240)
  box = tab.bounding_box(button)
  tab.click("Copy link")
  expect tab.bounding_box(button) == box and not tab.overflows_horizontally(button)
  expect_answer(tab, "Not copied")
  linger(tab, 1m)
  expect heading(tab)[1] == "12,400 years ago" and tab.copied() is none
}

test "in any window a finger and a keyboard each copy the link, and leave the light as it is" {
  set_time_limit(10m)
  tab = hold_a_picture()
  tab.set_frame_rate(1)
  for (width, height) in windows(window_widths + [390]) {
    tab.resize(width, height)
    boxes = tab.bounding_boxes(css(".controls button"))
    tab.focus("Go deeper")
    tab.press("shift+tab")
    for key in [some("enter"), some("space"), none] {
      tab.set_clipboard("")
      if key is some(name) { tab.press(name) } else { tab.tap(button) }
      expect tab.copied() == "{site}/?valley=1&years=12400" and tab.is_focused("Copied")
    }

    expect tab.bounding_boxes(css(".controls button")) == boxes
    expect not tab.overflows_horizontally(css(".controls button"))
    wait(2s)
    expect tab.is_focused("Copy link") and controls(tab) == held
  }

  expect heading(tab)[1] == "12,400 years ago"
}
