// What the page's tests share.
import shading { Vec2 }
import test_tabs { BrowserTab, TestColor, css, open_blank_tab, wait }

// Tabs of one `browser` remember the same waits. A test that only reads the words is quicker if
// nothing is drawn.
pub fn enter_cave(address: Str = "/", browser: Str = "tab", is_drawn: Bool = true) -> BrowserTab {
  tab = open_blank_tab(browser: browser)
  tab.add_gpu()
  tab.resize(640, 380)
  tab.set_frame_rate(4)
  tab.visit(address)
  tab.set_gpu_drawing(is_drawn)
  wait(500ms)
  tab
}

// A hidden tab has no frames to draw, so minutes pass at once.
pub fn linger(tab: BrowserTab, time: Duration) {
  tab.hide()
  wait(time - 500ms)
  tab.show()
  wait(500ms)
}

pub fn wait_in_the_dark(tab: BrowserTab, time: Duration) {
  tab.click("Put out the lamp")
  linger(tab, time)
}

// Lights the lamp, and waits until the eye is at rest.
pub fn relight(tab: BrowserTab) {
  tab.click("Light the lamp")
  linger(tab, 15s)
}

pub fn heading(tab: BrowserTab) -> List<Text> { tab.texts(css("h1")) + tab.texts(css(".date")) }

pub fn caption_line(tab: BrowserTab) -> Text { tab.texts(css(".caption .line")).join("") }

pub const first_invitation = "Put out the lamp, and wait. Eyes take half an hour to open."
pub const second_invitation = "Put it out again. Your eyes will soon find their way back."
pub const wait_is_kept = "The picture will be back. Your wait is kept."

pub fn controls(tab: BrowserTab) -> Text { tab.texts(css(".controls button")).join(", ") }

// The controls at rest, while the eye goes on in the dark, and while a picture is held.
pub const at_rest = "Valleys, Put out the lamp"
pub const waiting = "Stay here, Light the lamp"
pub const held = "Copy link, Go deeper, Light the lamp"

pub fn is_lit(tab: BrowserTab) -> Bool { not tab.is_visible("Light the lamp") }

pub fn count_ages(tab: BrowserTab) -> Int { tab.count(css(".ages button")) }

// The rows of the list of valleys.
pub fn rows(tab: BrowserTab) -> List<Text> { tab.texts(css(".valleys li")) }

// The color at a place on the wall.
pub fn color_at(tab: BrowserTab, at: Vec2) -> TestColor {
  tab.color_at(css("canvas"), 320.0 + F64(at.x) * 190.0, 190.0 + F64(at.y) * 190.0)
}

pub fn brightness(color: TestColor) -> Int { (color.r + color.g + color.b) / 3 }

// The colors at even steps along a line.
pub fn colors_along(tab: BrowserTab, from: Vec2, to: Vec2) -> List<TestColor> {
  List.filled_by(12, k => color_at(tab, from.mix(to, F32(k) / 11)))
}

pub fn is_dark(color: TestColor) -> Bool { brightness(color) < 115 }
