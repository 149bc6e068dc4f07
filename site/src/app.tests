import test_tabs { BoundingBox, css, open_tab, wait }
import ./page { is_inside, open_page }

with test_tabs

test "the sky fills the window, and follows it" {
  tab = open_tab("/")
  tab.resize(390, 800, pixel_ratio: 3.0)
  wait(100ms)
  expect tab.attribute(css("#sky"), "width") == "780"
  expect tab.color_at(css("#sky"), 385.0, 795.0).a == 255
}

test "every control is in view, on a phone and on a laptop" {
  set_time_limit(120s)
  (width, height) = each((320, 568), (390, 800), (667, 375), (821, 700), (1280, 800))
  tab = open_page()
  tab.resize(width, height)
  window = BoundingBox { x: 0.0, y: 0.0, width: F64(width), height: F64(height) }
  for step in ["Pen", "Words", "Stamps", "Launch"] {
    tab.click(step)
    expect tab.bounding_boxes(css("button, input")).all(box => is_inside(box, window))
    expect not tab.overflows_horizontally(css(".panel"))
  }
}

test "random use doesn't break the page" {
  set_time_limit(120s)
  open_page().run_random_steps(60)
}
