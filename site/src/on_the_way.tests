// The page says that it's on the way to a date exactly while the eye widens toward a chosen one.
import test_tabs { BrowserTab, css, wait }
import ./helpers {
  at_rest, caption_line, controls, count_ages, enter_cave, heading, held, linger, relight, rows,
  second_invitation, wait_in_the_dark, wait_is_kept, waiting,
}

with test_tabs

fn says_on_the_way(tab: BrowserTab) -> Bool { tab.screen().contains("On the way") }

fn follow_link(address: Str, time: Duration) -> BrowserTab {
  tab = enter_cave(address, is_drawn: false)
  tab.resize(1280, 720)
  linger(tab, time - 500ms)
  tab
}

test "a link says where it's going and how long that will take, until it arrives" {
  set_time_limit(5m)
  tab = follow_link("/?valley=20&years=12400", 60s)
  expect heading(tab) == ["Goats and smoke", "4,200 years ago"]
  expect tab.is_visible("On the way to 12,400 years ago. About 6 minutes to go.")
  expect controls(tab) == waiting and tab.address() == "/?valley=20"
  linger(tab, 300s)
  expect tab.is_visible("On the way to 12,400 years ago. About 1 minute to go.")
  for time in [38s, 10m] {
    linger(tab, time)
    expect heading(tab)[1] == "12,400 years ago" and not says_on_the_way(tab)
    expect tab.is_visible("Before the trees, there was only wind and grass.")
    expect controls(tab) == held
  }
}

test "staying on the way holds that moment's picture, and drops the chosen date" {
  set_time_limit(5m)
  tab = follow_link("/?valley=20&years=12400", 60s)
  tab.press_in("Stay here", "enter")
  linger(tab, 10m)
  expect heading(tab)[1] == "4,200 years ago" and not says_on_the_way(tab)
  expect tab.is_focused("Go deeper")
  tab.click("Copy link")
  expect tab.copied() == "https://page.test/?valley=20&years=4200"
  tab.click("Go deeper")
  linger(tab, 480s)
  expect heading(tab)[1] == "15,000 years ago" and not says_on_the_way(tab)
}

test "a chosen age is announced while the pupil widens toward it, but not while it tightens" {
  set_time_limit(5m)
  tab = enter_cave("/?valley=7", is_drawn: false)
  wait_in_the_dark(tab, 90s)
  tab.click("Return to The deer forest")
  linger(tab, 5s)
  expect tab.is_visible("On the way to 9,000 years ago. About 2 minutes to go.")
  linger(tab, 2m)
  expect heading(tab)[1] == "9,000 years ago" and controls(tab) == held
  tab.click("Return to Goats and smoke")
  always(() => not says_on_the_way(tab) and controls(tab) == held, () => wait(3s))
  expect heading(tab)[1] == "3,000 years ago"
}

test "a link to a date that has been waited for gives no minutes" {
  set_time_limit(5m)
  earlier = enter_cave(is_drawn: false)
  wait_in_the_dark(earlier, 30m)
  earlier.close()
  tab = follow_link("/?years=27000", 2s)
  expect tab.is_visible("On the way to 27,000 years ago.") and controls(tab) == waiting
  linger(tab, 58s)
  expect heading(tab)[1] == "27,000 years ago" and not says_on_the_way(tab)
  expect controls(tab) == held
}

test "a reload on the way drops the chosen date, and keeps the wait so far" {
  set_time_limit(5m)
  tab = follow_link("/?valley=20&years=12400", 60s)
  tab.reload()
  for time in [1s, 10m] {
    linger(tab, time)
    expect heading(tab)[1] == "By lamplight" and tab.address() == "/?valley=20"
    expect caption_line(tab) == second_invitation
  }

  tab.click("Valleys")
  expect rows(tab) == ["Valley 20, 4,200 years ago"]
}

test "a tap on the way drops the chosen date, so after another the eye goes on past it" {
  set_time_limit(5m)
  tab = follow_link("/?valley=20&years=12400", 60s)
  tab.tap(css("canvas"))
  linger(tab, 15s)
  expect controls(tab) == at_rest
  tab.tap(css("canvas"))
  linger(tab, 1s)
  expect not says_on_the_way(tab)
  linger(tab, 9m - 1s)
  expect heading(tab)[1] == "15,800 years ago"
}

test "an age that's chosen on the way takes the place of the link's date" {
  set_time_limit(5m)
  tab = follow_link("/?years=36000", 100s)
  expect tab.is_visible("On the way to 36,000 years ago. About 29 minutes to go.")
  tab.click("Return to The deer forest")
  for (time, left) in [(49s, "2 minutes"), (2s, "1 minute"), (58s, "1 minute")] {
    linger(tab, time)
    expect tab.is_visible("On the way to 9,000 years ago. About {left} to go.")
  }

  for time in [2s, 30m] {
    linger(tab, time)
    expect heading(tab)[1] == "9,000 years ago" and controls(tab) == held
  }
}

test "the minutes leave out the part of the way that has been waited for" {
  set_time_limit(5m)
  earlier = enter_cave("/?valley=7", is_drawn: false)
  wait_in_the_dark(earlier, 400s)
  earlier.close()
  tab = follow_link("/?valley=7&years=15000", 2s)
  expect tab.is_visible("On the way to 15,000 years ago. About 3 minutes to go.")
  linger(tab, 10s)
  expect tab.is_visible("On the way to 15,000 years ago. About 3 minutes to go.")
  linger(tab, 48s)
  expect heading(tab)[1] == "13,200 years ago"
  expect tab.is_visible("On the way to 15,000 years ago. About 2 minutes to go.")
  linger(tab, 100s)
  expect heading(tab)[1] == "15,000 years ago" and controls(tab) == held
}

test "the minutes go by this tab's deepest wait, though another tab has gone deeper" {
  set_time_limit(5m)
  tab = enter_cave(is_drawn: false)
  wait_in_the_dark(tab, 100s)
  tab.click("Stay here")
  tab.hide()
  other = enter_cave(is_drawn: false)
  wait_in_the_dark(other, 30m)
  other.close()
  tab.show()
  tab.click("Return to The deer forest")
  linger(tab, 1s)
  expect tab.is_visible("On the way to 9,000 years ago. About 2 minutes to go.")
  expect count_ages(tab) == 2
  linger(tab, 110s)
  expect heading(tab)[1] == "9,000 years ago" and controls(tab) == held
  relight(tab)
  expect count_ages(tab) == 6
}

test "a link goes on to its date, and says so, while the GPU is away" {
  set_time_limit(5m)
  tab = follow_link("/?valley=20&years=12400", 30s)
  tab.lose_gpu(missing_for: 10m)
  linger(tab, 30s)
  expect tab.is_visible(wait_is_kept)
  expect tab.is_visible("On the way to 12,400 years ago. About 6 minutes to go.")
  linger(tab, 338s)
  expect heading(tab)[1] == "12,400 years ago" and controls(tab) == held
}

const buttons = [
  "Put out the lamp",
  "Light the lamp",
  "Stay here",
  "Go deeper",
  "Return to Goats and smoke",
  "Return to The sea of grass",
]

// The page is judged by what it goes on to do when it's left alone.
test "after any two presses, the words and controls say whether an older date is coming" {
  set_time_limit(10m)
  tab = enter_cave(is_drawn: false)
  wait_in_the_dark(tab, 30m)
  for first in buttons {
    for second in buttons {
      tab.click("Return to The deer forest")
      linger(tab, 1m)
      var last = ""
      for button in [first, second] {
        if not tab.is_visible(button) { continue }
        tab.click(button)
        last = button
        wait(500ms)
      }

      (years, line, offered) = (years_shown(tab), caption_line(tab), controls(tab))
      linger(tab, 1m)
      has_widened = years_shown(tab) > years
      expect (offered == waiting) == has_widened
      if has_widened and last.starts_with("Return to") {
        expect line == "On the way to {heading(tab)[1]}."
      } else {
        expect not line.contains("On the way")
      }
    }
  }
}

fn years_shown(tab: BrowserTab) -> Int {
  date = heading(tab)[1]
  if date == "By lamplight" { return 2400 }
  date.cut(' ').0.replace(",", "").to_int() else panic("the caption has no date")
}
