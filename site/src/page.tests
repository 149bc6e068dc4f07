// Helpers for the page tests. They use a window in which one unit of the sky is one pixel.
import test_tabs { BrowserTab, TestColor, css, open_blank_tab, wait }

pub fn sky() -> Text { css("#sky") }

pub fn open_page(address: Str = "/", browser: Str = "tab") -> BrowserTab {
  tab = open_blank_tab(browser: browser)
  tab.resize(1400, 1033)
  tab.set_frame_rate(10)
  tab.visit(address)
  tab
}

pub fn open_empty_sky() -> BrowserTab {
  tab = open_page()
  tab.click("Clear the sky")
  tab
}

pub fn point_at(tab: BrowserTab, x: Int, y: Int) { tab.point_at(sky(), F64(700 + x), F64(868 - y)) }

pub fn drag_through(tab: BrowserTab, places: [(Int, Int)]) {
  for i, (x, y) in places {
    point_at(tab, x, y)
    if i == 0 { tab.pointer_down() }
  }

  tab.pointer_up()
}

pub fn color_at(tab: BrowserTab, x: Int, y: Int) -> TestColor {
  tab.color_at(sky(), F64(700 + x), F64(868 - y))
}

// Whether something shines at this place, once the page has had time to paint.
pub fn is_lit(tab: BrowserTab, x: Int, y: Int) -> Bool {
  wait(200ms)
  color = color_at(tab, x, y)
  max(color.r, max(color.g, color.b)) > 200
}

pub fn has_lines(tab: BrowserTab, count: Int) -> Bool {
  tab.name_of(sky()) == "The night sky, with {count} {if count == 1 { "line" } else { "lines" }}"
}
