// What the page keeps from one visit to the next, and between tabs.
import test_tabs { BrowserTab, css, wait }
import ./helpers {
  caption_line, count_ages, enter_cave, first_invitation, heading, linger, relight,
  second_invitation, wait_in_the_dark,
}

with test_tabs

expect parse("valley/7/546000", "546000") == Wait { valley: 7, width: 546_000 }
expect parse("valley/4294967295/1800000", "1800000") is not none

test "whatever is unreadable or impossible is no wait" {
  for (key, value) in [
    ("valley/7/546000", "nonsense"), ("valley/7/546000", ""), ("valley/7/546000", "1860000"),
    ("valley/7/1800001", "1800001"), ("valley/7/-5", "-5"), ("valley/7/0", "0"),
    ("valley/7/1.5", "1.5"), ("valley/7/5", "6"), ("valley/07/5", "5"), ("valley/-1/5", "5"),
    ("valley/4294967296/5", "5"), ("valley/7", "5"), ("valley//5", "5"), ("another page's", "5"),
  ] {
    expect parse(key, value) is none
  }
}

fn reload(tab: BrowserTab) {
  tab.reload()
  wait(500ms)
}

test "after a reload the lamp is lit, and the way back is short but the way on is not" {
  set_time_limit(5m)
  tab = enter_cave(is_drawn: false)
  wait_in_the_dark(tab, 546s)
  reload(tab)
  expect heading(tab)[1] == "By lamplight" and tab.is_visible("Put out the lamp")
  expect caption_line(tab) == second_invitation and count_ages(tab) == 3
  expect tab.stored_keys(:local) == ["valley/1/546000"]

  tab.click("Return to The sea of grass")
  linger(tab, 1m)
  expect heading(tab) == ["The sea of grass", "15,000 years ago"]
  tab.click("Go deeper")
  linger(tab, 390s)
  expect heading(tab) == ["The edge of the ice", "21,000 years ago"]
}

test "a day with the page closed counts for nothing, and nor does a wait in another valley" {
  set_time_limit(5m)
  earlier = enter_cave(is_drawn: false)
  wait_in_the_dark(earlier, 215s)
  earlier.close()
  wait(24h)
  tab = enter_cave(is_drawn: false)
  expect count_ages(tab) == 2 and tab.stored_keys(:local) == ["valley/1/215000"]
  wait_in_the_dark(tab, 1m)
  expect heading(tab) == ["The deer forest", "9,900 years ago"]

  other = enter_cave("/?valley=7", is_drawn: false)
  expect count_ages(other) == 1 and caption_line(other) == first_invitation
}

test "Back to a page that was left in the dark arrives by lamplight, and the time away is lost" {
  set_time_limit(5m)
  tab = enter_cave(is_drawn: false)
  wait_in_the_dark(tab, 215s)
  tab.visit("/?valley=7")
  linger(tab, 10m)
  tab.back()
  wait(500ms)
  expect heading(tab)[1] == "By lamplight" and tab.stored_keys(:local) == ["valley/1/215000"]
}

fn kept_width(tab: BrowserTab) -> Int {
  tab.stored_keys(:local).filter_map(key => tab.stored(:local, key)?.to_int()).max() else 0
}

test "a wait is kept as it goes, and exactly as the tab is hidden" {
  set_time_limit(5m)
  tab = enter_cave(is_drawn: false)
  tab.click("Put out the lamp")
  for second in 1..=12 {
    wait(1s)
    expect second * 1000 - 2000 <= kept_width(tab) <= second * 1000
  }

  wait(1100ms)
  tab.hide()
  expect kept_width(tab) == 13_100
  wait(1m)
  expect 71_100 <= kept_width(tab) <= 73_100
}

test "what's kept counts as never visited once it's spoiled, and a new wait is kept as usual" {
  set_time_limit(5m)
  tab = enter_cave(is_drawn: false)
  for (key, value) in [
    ("valley/1/215000", "nonsense"), ("valley/1/215000", "1860000"),
    ("valley/1/1860000", "1860000"),
  ] {
    for stored in tab.stored_keys(:local) { tab.store(:local, stored, none, is_heard: false) }
    tab.store(:local, key, value, is_heard: false)
    reload(tab)
    expect count_ages(tab) == 1 and caption_line(tab) == first_invitation
    wait_in_the_dark(tab, 215s)
    reload(tab)
    expect count_ages(tab) == 2 and caption_line(tab) == second_invitation
  }
}

test "of two tabs' waits the deeper is kept, and the other tab only takes it up at rest" {
  set_time_limit(5m)
  (first, second) =
    (enter_cave("/?valley=7", is_drawn: false), enter_cave("/?valley=7", is_drawn: false))
  first.click("Put out the lamp")
  second.click("Put out the lamp")
  first.hide()
  linger(second, 215s)
  second.click("Stay here")
  linger(second, 331s)
  first.show()
  first.click("Light the lamp")
  first.close()
  linger(second, 5s)
  expect heading(second) == ["The deer forest", "9,000 years ago"] and count_ages(second) == 2

  // The shallower wait ends last.
  second.click("Go deeper")
  linger(second, 10s)
  expect heading(second) == ["The deer forest", "9,200 years ago"]
  relight(second)
  expect count_ages(second) == 3 and second.stored_keys(:local) == ["valley/7/546000"]
  expect count_ages(enter_cave("/?valley=7", is_drawn: false)) == 3
}

test "a tab at rest takes up a wait or a forgetting within five seconds, even if it isn't told" {
  set_time_limit(5m)
  tab = enter_cave(is_drawn: false)
  tab.store(:local, "valley/1/546000", "546000", is_heard: false)
  wait(5s)
  expect count_ages(tab) == 3 and caption_line(tab) == second_invitation
  tab.store(:local, "valley/1/546000", none, is_heard: false)
  wait(5s)
  expect count_ages(tab) == 1 and caption_line(tab) == first_invitation
  tab.close()
  expect enter_cave(is_drawn: false).stored_keys(:local) == []
}

test "a wait that the browser had no room for is kept once it has" {
  set_time_limit(5m)
  tab = enter_cave(is_drawn: false)
  wait_in_the_dark(tab, 215s)
  tab.set_storage_full(true)
  linger(tab, 331s)
  relight(tab)
  expect count_ages(tab) == 3 and 213_000 <= kept_width(tab) <= 215_000
  tab.set_storage_full(false)
  wait(2s)
  expect tab.stored_keys(:local) == ["valley/1/546000"]
}
