// What the page's tests share.
import shading { Vec2 }
import test_tabs { BrowserTab, TestColor, css, open_blank_tab, wait }

// Tabs of one `browser` remember the same waits.
pub fn enter_cave(address: Str = "/", browser: Str = "tab") -> BrowserTab {
  tab = open_blank_tab(browser: browser)
  tab.add_gpu()
  tab.resize(640, 380)
  tab.set_frame_rate(4)
  tab.visit(address)
  wait(500ms)
  tab
}

// Nothing is drawn, for tests that only read the words.
pub fn enter_unpainted_cave(address: Str = "/", browser: Str = "tab") -> BrowserTab {
  tab = open_blank_tab(browser: browser)
  tab.add_gpu()
  tab.resize(640, 380)
  tab.set_frame_rate(4)
  tab.visit(address)
  tab.set_gpu_drawing(false)
  wait(500ms)
  tab
}

pub fn wait_in_the_dark(time: Duration, browser: Str = "tab") -> BrowserTab {
  tab = enter_unpainted_cave(browser: browser)
  tab.click("Put out the lamp")
  linger(tab, time)
  tab
}

pub fn heading(tab: BrowserTab) -> List<Text> { tab.texts(css("h1")) + tab.texts(css(".date")) }

// A hidden tab has no frames to draw, so minutes pass at once.
pub fn linger(tab: BrowserTab, time: Duration) {
  tab.hide()
  wait(time - 500ms)
  tab.show()
  wait(500ms)
}

// The color at a place on the wall.
pub fn color_at(tab: BrowserTab, at: Vec2) -> TestColor {
  tab.color_at(css("canvas"), 320.0 + F64(at.x) * 190.0, 190.0 + F64(at.y) * 190.0)
}

pub fn brightness(color: TestColor) -> Int { (color.r + color.g + color.b) / 3 }

pub fn rest(tab: BrowserTab) {
  tab.click("Light the lamp")
  linger(tab, 15s)
}

pub fn controls(tab: BrowserTab) -> Text { tab.texts(css(".controls button")).join(", ") }

pub fn count_ages(tab: BrowserTab) -> Int { tab.count(css(".ages button")) }

pub fn invitation(tab: BrowserTab) -> Text { tab.texts(css(".caption .line")).join("") }

pub const first_invitation = "Put out the lamp, and wait. Eyes take half an hour to open."
pub const second_invitation = "Put it out again. Your eyes will soon find their way back."
