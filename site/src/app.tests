import test_tabs { BrowserTab, css, open_tab, wait }
import ./page { open_page }

with test_tabs

test "the sky fills the window, and follows it" {
  tab = open_tab("/")
  tab.resize(390, 800, pixel_ratio: 3.0)
  wait(100ms)
  expect tab.attribute(css("#sky"), "width") == "780"
  expect tab.color_at(css("#sky"), 385.0, 795.0).a == 255
}

fn is_inside(tab: BrowserTab, selector: Str, width: Int, height: Int) -> Bool {
  tab.bounding_boxes(css(selector)).all(box => {
    0.0 <= box.x <= F64(width) - box.width and 0.0 <= box.y <= F64(height) - box.height
  })
}

test "every control is in view, on a phone and on a laptop" {
  set_time_limit(120s)
  (width, height) = each((320, 568), (390, 800), (667, 375), (821, 700), (1280, 800))
  tab = open_page()
  tab.resize(width, height)
  for step in ["Pen", "Words", "Stamps", "Launch"] {
    tab.click(step)
    expect is_inside(tab, "button, input", width, height)
    expect not tab.overflows_horizontally(css(".panel"))
  }
}

test "random use doesn't break the page" {
  set_time_limit(120s)
  open_page().run_random_steps(60)
}
