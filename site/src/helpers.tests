// What the page's tests share.
import shading { Vec2 }
import test_tabs { BrowserTab, TestColor, css, open_blank_tab, wait }

pub fn enter_cave(address: Str = "/") -> BrowserTab {
  tab = open_blank_tab()
  tab.add_gpu()
  tab.resize(640, 380)
  tab.set_frame_rate(4)
  tab.visit(address)
  wait(500ms)
  tab
}

// A hidden tab has no frames to draw, so minutes pass at once.
pub fn linger(tab: BrowserTab, time: Duration) {
  tab.hide()
  wait(time - 500ms)
  tab.show()
  wait(500ms)
}

// The color at a place on the wall.
pub fn color_at(tab: BrowserTab, at: Vec2) -> TestColor {
  tab.color_at(css("canvas"), 320.0 + F64(at.x) * 190.0, 190.0 + F64(at.y) * 190.0)
}

pub fn brightness(color: TestColor) -> Int { (color.r + color.g + color.b) / 3 }
