import test_tabs { BrowserTab, css, wait }
import ./helpers {
  at_rest, controls, count_ages, enter_cave, heading, held, linger, rows, wait_in_the_dark, waiting,
}

with test_tabs

expect parse_date("2500") == 2500 and parse_date("36000") == 36_000
expect parse_date(each("0", "2400", "2501", "36100", "9000.0", "9e3", "9,000", " 9000")) is none
expect parse_date("9".repeat(100) + "00") is none

fn open(tab: BrowserTab, address: Str) {
  tab.visit(address)
  wait(500ms)
}

test "a link leads to its date with no press, and stays there until the next" {
  set_time_limit(5m)
  earlier = enter_cave("/?valley=7", is_drawn: false)
  wait_in_the_dark(earlier, 400s)
  earlier.close()
  tab = enter_cave("/?valley=7&years=12400", is_drawn: false)
  expect tab.address() == "/?valley=7" and controls(tab) == waiting
  for time in [59s, 10m] {
    linger(tab, time)
    expect heading(tab) == ["The sea of grass", "12,400 years ago"] and controls(tab) == held
  }

  expect tab.stored_keys(:local) == ["valley/7/400000"]
  tab.click("Go deeper")
  linger(tab, 143s)
  expect heading(tab) == ["The sea of grass", "15,000 years ago"]
}

test "the README's example stops at the goats' height after twenty seconds" {
  set_time_limit(5m)
  tab = enter_cave("/?valley=7&years=3000", is_drawn: false)
  linger(tab, 20s)
  expect heading(tab) == ["Goats and smoke", "3,000 years ago"] and controls(tab) == held
}

test "a link skips none of the wait, however long another valley has had" {
  set_time_limit(5m)
  earlier = enter_cave(is_drawn: false)
  wait_in_the_dark(earlier, 30m)
  earlier.close()
  tab = enter_cave("/?valley=7&years=12400", is_drawn: false)
  linger(tab, 1m)
  expect heading(tab) == ["Goats and smoke", "4,200 years ago"] and count_ages(tab) == 1
  linger(tab, 336s)
  expect heading(tab) == ["The sea of grass", "12,300 years ago"]
  for time in [1s, 1h] {
    linger(tab, time)
    expect heading(tab) == ["The sea of grass", "12,400 years ago"] and controls(tab) == held
  }

  expect tab.stored_keys(:local) == ["valley/1/1800000", "valley/7/397000"]

  // The eye hurries over the 397 seconds that it has had, which takes 16, and then waits.
  open(tab, "/?valley=7&years=36000")
  linger(tab, 1m)
  expect heading(tab) == ["The sea of grass", "13,200 years ago"]
  linger(tab, 23m)
  expect heading(tab) == ["The first painter", "36,000 years ago"]
}

test "a link whose valley is missing or bad leads into valley 1" {
  set_time_limit(5m)
  tab = enter_cave(is_drawn: false)
  wait_in_the_dark(tab, 30m)
  for (address, title, date) in [
    ("/?years=36000", "The first painter", "36,000 years ago"),
    ("/?valley=x&years=2500", "Goats and smoke", "2,500 years ago"),
  ] {
    open(tab, address)
    linger(tab, 59s)
    expect heading(tab) == [title, date] and count_ages(tab) == 6 and tab.address() == "/?valley=1"
  }
}

test "with any other date the valley opens by lamplight" {
  set_time_limit(10m)
  tab = enter_cave(is_drawn: false)
  wait_in_the_dark(tab, 30m)
  for years in ["2400", "36100", "9050", "-9000", "soon", ""] {
    open(tab, "/?valley=1&years={years}")
    linger(tab, 1m)
    expect heading(tab)[1] == "By lamplight" and controls(tab) == at_rest and count_ages(tab) == 6
    expect tab.address() == "/?valley=1"
  }
}

test "a link acts once: the lamp takes over, and neither a reload nor Back brings it up again" {
  set_time_limit(10m)
  tab = enter_cave(is_drawn: false)
  wait_in_the_dark(tab, 30m)
  open(tab, "/?valley=2")
  open(tab, "/?valley=1&years=27000")
  linger(tab, 10s)
  tab.click("Light the lamp")
  for time in [15s, 10m] {
    linger(tab, time)
    expect controls(tab) == at_rest
  }

  tab.click("Valleys")
  expect rows(tab) == ["Valley 1, 36,000 years ago"]
  tab.reload()
  linger(tab, 1m)
  expect controls(tab) == at_rest
  tab.back()
  expect tab.address() == "/?valley=2"
  tab.forward()
  linger(tab, 1m)
  expect tab.address() == "/?valley=1" and controls(tab) == at_rest
}

test "a link goes on to its date while another tab forgets its valley" {
  set_time_limit(5m)
  earlier = enter_cave("/?valley=7", is_drawn: false)
  wait_in_the_dark(earlier, 400s)
  earlier.close()
  other = enter_cave("/?valley=7", is_drawn: false)
  tab = enter_cave("/?valley=7&years=12400", is_drawn: false)
  for button in ["Valleys", "Forget valley 7", "Forget"] { other.click(button) }
  other.hide()
  linger(tab, 1m)
  expect heading(tab)[1] == "12,400 years ago" and tab.stored_keys(:local) == []
}
