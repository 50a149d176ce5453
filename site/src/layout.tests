// The words and controls fit any window, and keep out of the painting's way.
import test_tabs { BoundingBox, BrowserTab, TestColor, css }
import ./ages { Age }
import ./helpers {
  controls, enter_cave, heading, is_dark, is_lit, linger, wait_in_the_dark, waiting,
}
import ./opening
import ./pupil
import ./windows { is_inside, window_box, windows }

with test_tabs

fn word_boxes(tab: BrowserTab) -> List<BoundingBox> {
  tab.bounding_boxes(css(".caption > *, .ages span, .controls button"))
}

fn colors_under(tab: BrowserTab, box: BoundingBox) -> List<TestColor> {
  middle = box.y + box.height / 2
  List.filled_by(13, k => tab.color_at(css("canvas"), box.x + box.width * F64(k) / 12, middle))
}

test "in a nearly square window, no word lies on pale paint, and each age seen can be chosen" {
  set_time_limit(5m)
  tab = enter_cave("/?valley=4294967295")
  tab.resize(700, 640)
  wait_in_the_dark(tab, 22m)
  expect heading(tab) == ["The long winter", "27,000 years ago"]
  expect tab.is_visible("No one alive had seen the valley's floor.")
  expect controls(tab) == waiting
  expect word_boxes(tab).filter(box => not colors_under(tab, box).all(is_dark)) == []

  tab.set_gpu_drawing(false)
  for age in Age.all[..5] {
    tab.click("Return to {age.title}")
    linger(tab, 1m)
    expect heading(tab) == [age.title, "{age.years.with_commas()} years ago"]
  }
}

// The part of the widest opening that the boxes cover, judged at a grid of points.
fn percent_hidden(boxes: [BoundingBox], width: Int, height: Int) -> F64 {
  radius = F64(opening.radius_at(pupil.widest)) * F64(min(width, height)) / 2
  var points = List<BoundingBox>()
  for across in -50..=50 {
    for down in -50..=50 {
      if across * across + down * down > 50 * 50 { continue }
      x = F64(width) / 2 + radius * F64(across) / 50
      y = F64(height) / 2 + radius * F64(down) / 50
      points.push(BoundingBox { x, y, width: 0.1, height: 0.1 })
    }
  }

  F64(points.count(point => boxes.any(box => box.overlaps(point)))) * 100 / F64(points.size)
}

// Letters can only be so small, so in a small window some have to lie on the painting.
table most_percent_hidden(shorter_side: Int) -> F64 {
  0..=479   => 12
  480..=639 => 4
  else      => 2
}

fn layout_boxes(tab: BrowserTab) -> List<BoundingBox> {
  tab.bounding_boxes(css(".caption > *, .ages > *, .controls button"))
}

fn layout_fault(tab: BrowserTab, width: Int, height: Int) -> Text? {
  boxes = layout_boxes(tab)
  for k, box in boxes {
    if not is_inside(box, window_box(width, height)) { return "something is cut off" }
    if boxes[..k].any(other => other.overlaps(box)) { return "two things overlap" }
  }

  hidden = percent_hidden(boxes, width, height)
  if hidden <= most_percent_hidden(min(width, height)) { return none }
  "{hidden.to_fixed(1)}% of the painting is hidden"
}

fn faults_in_any_window(tab: BrowserTab) -> List<Text> {
  tab.point_at(css("canvas"), 1.0, 1.0)
  var faults = List<Text>()
  for (width, height) in windows() {
    tab.resize(width, height)
    if layout_fault(tab, width, height) is some(fault) {
      faults.push("{width} by {height}, {heading(tab)[0]}: {fault}")
    }
  }

  faults
}

test "in every age and any window, the words fit, keep apart and hide little of the painting" {
  set_time_limit(10m)
  tab = enter_cave(is_drawn: false)
  wait_in_the_dark(tab, 30m)
  var faults = List<Text>()
  for button in ["Light the lamp"] + Age.all.map(age => "Return to {age.title}") {
    tab.click(button)
    linger(tab, 1m)
    faults += faults_in_any_window(tab)
  }

  expect faults == []
}

test "on the way through every age, the words fit any window, and the lamp takes them away" {
  set_time_limit(10m)
  tab = enter_cave("/?years=36000", is_drawn: false)
  var width = 500
  for (seconds, minutes) in [(30, 30), (210, 27), (540, 21), (930, 15), (1320, 8), (1600, 4)] {
    tab.resize(390, 760)
    linger(tab, Duration.from_ms(seconds * 1000 - width))
    width = seconds * 1000
    expect tab.is_visible("On the way to 36,000 years ago. About {minutes} minutes to go.")
    expect layout_fault(tab, 390, 760) is none and faults_in_any_window(tab) == []
  }

  tab.click("Light the lamp")
  expect not tab.screen().contains("On the way")
}

test "the ages are named where there's room, and otherwise when a dot is pointed at" {
  set_time_limit(5m)
  tab = enter_cave(is_drawn: false)
  wait_in_the_dark(tab, 4m)
  tab.resize(1280, 720)
  expect tab.texts(css(".ages span")) == ["Goats and smoke", "The deer forest"]
  tab.resize(700, 640)
  expect tab.texts(css(".ages span")) == []
  tab.hover("Return to The deer forest")
  expect tab.texts(css(".ages span")) == ["The deer forest"]
}

test "the words about a lost GPU keep clear of the others, and let a tap through to the wall" {
  set_time_limit(5m)
  tab = enter_cave(is_drawn: false)
  wait_in_the_dark(tab, 30m)
  tab.lose_gpu(missing_for: 1h)
  for button in ["Stay here", "Go deeper"] {
    tab.click(button)
    for (width, height) in [(400, 240), (280, 400), (390, 760), (700, 640), (1280, 720)] {
      tab.resize(width, height)
      notice = tab.bounding_box(css(".notice p"))
      expect not layout_boxes(tab).any(box => box.overlaps(notice))
    }
  }

  tab.tap(css("canvas"))
  expect is_lit(tab)
}

test "on an upright phone, a dot shows its name when it's tabbed to or pointed at" {
  set_time_limit(5m)
  tab = enter_cave(is_drawn: false)
  wait_in_the_dark(tab, 9m)
  tab.resize(390, 760)
  expect tab.texts(css(".ages span")) == []
  tab.focus("Return to Goats and smoke")
  tab.press("tab")
  expect tab.texts(css(".ages span")) == ["The deer forest"]
  tab.focus("Stay here")
  tab.hover("Return to The deer forest")
  expect tab.texts(css(".ages span")) == ["The deer forest"]
}

// What's wrong with the names that show, if they should include these.
fn naming_fault(tab: BrowserTab, wanted: [Age], width: Int, height: Int) -> Text? {
  shown = tab.texts(css(".ages span"))
  if not wanted.all(age => shown.has(age.title)) { return "a name doesn't show" }

  // A name lies in its own button, unless that's one of a row.
  (names, others) = (tab.bounding_boxes(css(".ages span")), layout_boxes(tab))
  for k, name in names {
    if not is_inside(name, window_box(width, height)) { return "a name is cut off" }
    if names[..k].any(other => other.overlaps(name))
        or others.any(other => other.overlaps(name) and not is_inside(name, other)) {
      return "a name covers something"
    }
  }

  none
}

test "in any layout, each dot that's pointed at or tabbed to has its name, clear of all else" {
  set_time_limit(10m)
  tab = enter_cave(is_drawn: false)
  wait_in_the_dark(tab, 30m)
  var faults = List<Text>()
  for (width, height) in [
    (390, 760), (280, 550), (700, 1000), (400, 240), (1280, 240), (280, 400), (700, 640),
    (1280, 720),
  ] {
    tab.resize(width, height)
    tab.focus("Return to Goats and smoke")
    for k in 1..Age.all.size {
      // The pointer rests on the dot before the one that has the focus.
      tab.press("tab")
      tab.hover("Return to {Age.all[k - 1].title}")
      if naming_fault(tab, Age.all[k - 1..=k], width, height) is some(fault) {
        faults.push("{width} by {height}, {Age.all[k].title}: {fault}")
      }
    }
  }

  expect faults == []
}
