import test_tabs { BoundingBox, BrowserTab, css, role, wait }
import ./helpers {
  caption_line, count_ages, enter_cave, first_invitation, heading, linger, relight, rows,
  second_invitation, wait_in_the_dark,
}
import ./windows { is_inside, window_box, windows }

with test_tabs

const not_kept = "This browser isn't keeping your wait."

fn choose(tab: BrowserTab, button: Str) {
  tab.click("Valleys")
  tab.click(button)
  wait(250ms)
}

test "the list is only offered at rest" {
  set_time_limit(5m)
  tab = enter_cave(is_drawn: false)
  tab.click("Valleys")
  expect rows(tab) == ["Valley 1, by lamplight"] and not tab.is_visible(not_kept)
  tab.click("Close")
  tab.click("Put out the lamp")
  expect tab.count(role(:dialog)) == 0 and not tab.is_visible("Valleys")
  linger(tab, 546s)
  expect not tab.is_visible("Valleys")
  tab.click("Stay here")
  expect not tab.is_visible("Valleys")
  tab.click("Light the lamp")
  linger(tab, 2s)
  expect not tab.is_visible("Valleys")
  linger(tab, 13s)
  expect tab.is_visible("Valleys") and tab.count(role(:dialog)) == 0
}

test "a new valley starts afresh, and Back and Forward arrive by lamplight from the dark" {
  set_time_limit(10m)
  tab = enter_cave(is_drawn: false)
  wait_in_the_dark(tab, 546s)
  relight(tab)
  choose(tab, "A new valley")
  expect tab.address() == "/?valley=2" and tab.is_focused("Valleys")
  expect count_ages(tab) == 1 and caption_line(tab) == first_invitation

  wait_in_the_dark(tab, 215s)
  always(() => heading(tab)[1] is "9,000 years ago" | "By lamplight", () => tab.back())
  expect tab.address() == "/" and heading(tab)[1] == "By lamplight" and count_ages(tab) == 3
  linger(tab, 10m)
  tab.click("Valleys")
  expect rows(tab) == ["Valley 1, 15,000 years ago", "Valley 2, 9,000 years ago"]
  expect tab.texts(css("[aria-current]")) == ["Valley 1, 15,000 years ago"]

  tab.forward()
  expect tab.count(role(:dialog)) == 0 and count_ages(tab) == 2
  expect caption_line(tab) == second_invitation
  choose(tab, "Valley 1, 15,000 years ago")
  expect tab.address() == "/?valley=1" and count_ages(tab) == 3
  choose(tab, "A new valley")
  expect tab.address() == "/?valley=3" and count_ages(tab) == 1

  // Choosing the current valley only closes the list.
  choose(tab, "Valley 3, by lamplight")
  expect tab.count(role(:dialog)) == 0
  tab.back()
  expect tab.address() == "/?valley=1"
}

test "after the last valley comes valley 0" {
  set_time_limit(5m)
  tab = enter_cave("/?valley=4294967295", is_drawn: false)
  choose(tab, "A new valley")
  tab.click("Valleys")
  expect tab.address() == "/?valley=0" and rows(tab) == ["Valley 0, by lamplight"]
}

test "an address gives valley 1 unless it has a whole number from 0 to 4294967295" {
  set_time_limit(5m)
  for (number, valley) in [("4294967296", 1), ("-1", 1), ("1.5", 1), ("", 1), ("0", 0)] {
    tab = enter_cave("/?valley={number}", is_drawn: false)
    tab.click("Valleys")
    expect rows(tab) == ["Valley {valley}, by lamplight"]
    tab.close()
  }
}

test "with the storage full, the list says so, and the wait lasts until the page closes" {
  set_time_limit(5m)
  tab = enter_cave(is_drawn: false)
  tab.set_storage_full(true)
  wait_in_the_dark(tab, 546s)
  relight(tab)
  expect not tab.is_visible(not_kept)
  choose(tab, "A new valley")
  expect count_ages(tab) == 1
  tab.click("Valleys")
  expect tab.is_visible(not_kept)
  expect rows(tab) == ["Valley 1, 15,000 years ago", "Valley 2, by lamplight"]
  tab.click("Valley 1, 15,000 years ago")
  expect count_ages(tab) == 3 and tab.stored_keys(:local) == []

  tab.click("Valleys")
  tab.set_storage_full(false)
  wait(2s)
  expect not tab.is_visible(not_kept)
}

test "forgetting asks first, reaches a tab at rest, and leaves the other valleys alone" {
  set_time_limit(10m)
  tab = enter_cave("/?valley=2", is_drawn: false)
  wait_in_the_dark(tab, 215s)
  tab.visit("/")
  wait(500ms)
  wait_in_the_dark(tab, 30m)
  relight(tab)
  other = enter_cave(is_drawn: false)
  choose(tab, "Forget valley 1")
  tab.click("Keep")
  tab.click("Forget valley 1")
  tab.press("escape")
  expect rows(tab) == ["Valley 1, 36,000 years ago", "Valley 2, 9,000 years ago"]
  expect count_ages(tab) == 6 and count_ages(other) == 6

  tab.click("Forget valley 1")
  tab.click("Forget")
  expect rows(tab) == ["Valley 1, by lamplight", "Valley 2, 9,000 years ago"]
  expect tab.texts(css(".actions button")) == ["A new valley", "Close"]
  expect count_ages(tab) == 1 and tab.is_focused("Valley 1, by lamplight")
  wait(5s)
  expect count_ages(other) == 1
  other.close()
  tab.reload()
  wait(500ms)
  expect count_ages(tab) == 1 and caption_line(tab) == first_invitation

  wait_in_the_dark(tab, 84s)
  expect heading(tab) == ["Goats and smoke", "5,000 years ago"]
  linger(tab, 3s)
  expect heading(tab) == ["The deer forest", "5,100 years ago"]
}

const warning = "Your eyes will take the whole half hour to open here again. "
  + "A tab that's still in the dark here may remember it again."

test "the question warns of a tab in the dark, and a finger and a keyboard can each answer it" {
  set_time_limit(5m)
  tab = enter_cave("/?valley=7", is_drawn: false)
  tab.resize(400, 240)
  for is_by_finger in [true, false] {
    wait_in_the_dark(tab, 1m)
    relight(tab)
    tab.click("Valleys")
    for (answer, row) in [
      ("Keep", "Valley 7, 4,200 years ago"),
      ("Forget", "Valley 7, by lamplight"),
    ] {
      tab.click("Forget valley 7")
      expect tab.is_visible(warning) and tab.is_focused("Keep")
      if is_by_finger {
        tab.tap(answer)
      } else {
        if answer == "Forget" { tab.press("tab") }
        tab.press("enter")
      }

      expect rows(tab) == [row]
    }

    tab.click("Close")
  }
}

test "Back drops the question, and forgets neither valley" {
  set_time_limit(5m)
  tab = enter_cave(is_drawn: false)
  wait_in_the_dark(tab, 546s)
  relight(tab)
  choose(tab, "A new valley")
  wait_in_the_dark(tab, 215s)
  relight(tab)
  choose(tab, "Forget valley 2")
  tab.back()
  expect tab.count(css("dialog")) == 0
  expect tab.stored_keys(:local) == ["valley/1/546000", "valley/2/215000"]
}

test "a tab in the dark goes on with a wait that another forgets, and keeps it if it goes deeper" {
  set_time_limit(5m)
  tab = enter_cave(is_drawn: false)
  wait_in_the_dark(tab, 540s)
  tab.click("Stay here")
  other = enter_cave(is_drawn: false)
  choose(other, "Forget valley 1")
  other.click("Forget")
  wait(5s)
  expect heading(tab)[1] == "15,000 years ago" and count_ages(tab) == 3 and count_ages(other) == 1
  tab.click("Go deeper")
  wait(5s)
  expect rows(other) == ["Valley 1, 15,000 years ago"]
}

test "a wait that the browser wouldn't keep can be forgotten too, here or by another tab" {
  set_time_limit(5m)
  tab = enter_cave(is_drawn: false)
  wait_in_the_dark(tab, 215s)
  tab.set_storage_full(true)
  linger(tab, 331s)
  relight(tab)
  other = enter_cave(is_drawn: false)
  choose(other, "Forget valley 1")
  other.click("Forget")
  wait(5s)
  expect count_ages(tab) == 1

  wait_in_the_dark(tab, 215s)
  relight(tab)
  choose(tab, "Forget valley 1")
  tab.click("Forget")
  tab.set_storage_full(false)
  wait(5s)
  expect rows(tab) == ["Valley 1, by lamplight"] and tab.stored_keys(:local) == []
}

fn enter_with_a_hundred_valleys() -> BrowserTab {
  tab = enter_cave(is_drawn: false)
  for valley in 1..=100 {
    tab.store(:local, "valley/{valley}/546000", "546000", is_heard: false)
  }

  wait(2s)
  tab
}

const last_row = "Valley 100, 15,000 years ago"

// A list scrolls by whole pixels though its height has a fraction, so it may stop up to one short.
fn shows_last_row(tab: BrowserTab) -> Bool {
  list = tab.bounding_box(css(".valleys ul"))
  is_inside(tab.bounding_box(last_row), BoundingBox { ..list, height: list.height + 1 })
}

fn is_at_rest_with_no_list(tab: BrowserTab) -> Bool {
  tab.count(role(:dialog)) == 0 and tab.is_visible("Valleys") and tab.is_visible("Put out the lamp")
}

test "a keyboard reaches all of a long list in a small window, and Escape gives the focus back" {
  set_time_limit(10m)
  tab = enter_with_a_hundred_valleys()
  for (width, height) in [(390, 760), (400, 240)] {
    tab.resize(width, height)
    tab.press_in("Valleys", "enter")
    expect rows(tab) == List.filled_by(100, k => "Valley {k + 1}, 15,000 years ago")
    for button in ["A new valley", "Forget valley 1", "Close", "Valley 1, 15,000 years ago"] {
      expect tab.is_focused(button)
      tab.press("tab")
    }

    tab.press("down")
    expect tab.is_focused("Valley 3, 15,000 years ago") and not shows_last_row(tab)
    tab.press("end")
    expect tab.is_focused(last_row) and shows_last_row(tab)
    tab.press("escape")
    expect tab.is_focused("Valleys") and is_at_rest_with_no_list(tab)
  }

  tab.key_down("enter")
  for _ in 0..3 {
    tab.key_repeat("enter")
    expect tab.is_focused("A new valley")
  }

  tab.key_up("enter")
  tab.press_in(last_row, "enter")
  expect tab.address() == "/?valley=100" and tab.is_focused("Valleys")
  tab.press("enter")
  expect shows_last_row(tab)
}

test "a finger scrolls a long list and closes it, and never puts out the lamp" {
  set_time_limit(10m)
  (tab, list) = (enter_with_a_hundred_valleys(), css(".valleys ul"))
  for (width, height) in [(390, 760), (400, 240)] {
    tab.resize(width, height)
    lamp = tab.bounding_box("Put out the lamp")
    tab.tap("Valleys")
    for _ in 0..40 {
      if shows_last_row(tab) { break }
      tab.finger_down(list, 100.0, tab.bounding_box(list).height - 5)
      tab.finger_move(list, 100.0, -60.0)
      tab.finger_up()
    }

    expect shows_last_row(tab)
    tab.tap("Forget valley 1")
    tab.tap("Keep")
    tab.tap("Close")
    expect is_at_rest_with_no_list(tab)

    // One tap is over the wall, and the other is over the lamp's button.
    for (x, y) in [(4.0, F64(height) / 2), (lamp.x + lamp.width / 2, lamp.y + lamp.height - 2)] {
      tab.tap("Valleys")
      sheet = tab.bounding_box(role(:dialog))
      tab.finger_down(role(:dialog), x - sheet.x, y - sheet.y)
      tab.finger_up()
      expect is_at_rest_with_no_list(tab)
    }
  }
}

test "in any window the longest words fit the list, which leaves room for two rows and a tap outside" {
  set_time_limit(10m)
  tab = enter_cave("/?valley=4294967295", is_drawn: false)
  for valley in 1..=20 {
    tab.store(:local, "valley/{valley}/546000", "546000", is_heard: false)
  }

  tab.set_storage_full(true)
  wait_in_the_dark(tab, 546s)
  relight(tab)
  tab.click("Valleys")
  for (width, height) in windows() {
    tab.resize(width, height)
    window = window_box(width, height, margin: 10)
    sheet = tab.bounding_box(role(:dialog))
    parts = tab.bounding_boxes(css(".actions button, .valleys p, .valleys ul"))
    expect is_inside(sheet, window) and parts.all(part => is_inside(part, sheet))
    expect parts.all(part => parts.count(other => other.overlaps(part)) == 1)
    expect parts[parts.size - 1].height >= 88
    expect not tab.overflows_horizontally(css(".valleys, .valleys *"))
  }
}

test "whatever another tab is doing, forgetting does what the question says" {
  set_time_limit(10m)
  tab = enter_cave(is_drawn: false)
  wait_in_the_dark(tab, 90s)
  other = enter_cave(is_drawn: false)
  other.click("Valleys")
  tab.click("Stay here")
  for (button, is_waiting) in [
    ("Go deeper", true),
    ("Stay here", false),
    ("Return to The deer forest", true),
    ("Return to Goats and smoke", false),
    ("Light the lamp", false),
    ("Put out the lamp", true),
  ] {
    other.store(:local, "valley/1/1000", "1000", is_heard: false)
    tab.click(button)
    wait(2s)
    other.click("Forget valley 1")
    expect other.is_visible(warning)
    other.click("Forget")
    wait(20s)
    expect (rows(other) != ["Valley 1, by lamplight"]) == is_waiting
  }
}

test "in any window all of the question shows, with both of its answers" {
  set_time_limit(10m)
  tab = enter_cave("/?valley=4294967295", is_drawn: false)
  wait_in_the_dark(tab, 1m)
  relight(tab)
  choose(tab, "Forget valley 4294967295")
  for (width, height) in windows() {
    tab.resize(width, height)
    window = window_box(width, height)
    sheet = tab.bounding_box(css(".confirm"))
    parts = tab.bounding_boxes(css(".confirm h2, .confirm p, .confirm button"))
    expect is_inside(sheet, window) and parts.count(part => is_inside(part, sheet)) == 4
    expect parts.all(part => parts.count(other => other.overlaps(part)) == 1)
  }
}
