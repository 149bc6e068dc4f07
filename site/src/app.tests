import test_tabs { BoundingBox, css, open_tab, role, wait }
import ./page { ask_for_rockets, clock, is_inside, link_address, link_code, open_page, totals }

with test_tabs

test "the example in README.md runs as shown" {
  set_time_limit(120s)
  tab = open_page()
  expect totals(tab) == ["17 rockets", "1,072 sparks"]
  for step in ["Add", "Words"] { tab.click(step) }
  tab.type("Words to write", "Sam")
  tab.click("Place")
  expect totals(tab) == ["2 rockets", "120 sparks"]
  ask_for_rockets(tab, "40")
  tab.click("Close")
  expect totals(tab) == ["40 rockets", "120 sparks"]
  tab.click("Launch")
  expect tab.texts(role(:timer)) == ["5"]
  for step in ["Keep drawing", "Send"] { tab.click(step) }
  tab.type(css("#message"), "Love, Al")
  tab.click("Copy link")
  friend = open_page(link_address(link_code(tab)))
  for step in ["Light the fuse", "Go to zero 2"] { friend.click(step) }
  expect clock(friend) == "+6.00 s" and friend.texts(css(".message")) == ["Love, Al"]
}

test "the sky fills the window, and follows it" {
  tab = open_tab("/")
  tab.resize(390, 800, pixel_ratio: 3.0)
  wait(100ms)
  expect tab.attribute(css("#sky"), "width") == "780"
  expect tab.color_at(css("#sky"), 385.0, 795.0).a == 255
}

test "every control is in view, on a phone and on a laptop" {
  set_time_limit(120s)
  (width, height) = each((320, 568), (390, 800), (667, 375), (821, 700), (1280, 800))
  tab = open_page()
  tab.resize(width, height)
  window = BoundingBox { x: 0.0, y: 0.0, width: F64(width), height: F64(height) }
  for step in ["Pen", "Words", "Stamps", "Launch"] {
    tab.click(step)
    expect tab.bounding_boxes(css("button, input")).all(box => is_inside(box, window))
    expect not tab.overflows_horizontally(css(".panel"))
  }
}

test "random use doesn't break the page" {
  set_time_limit(120s)
  open_page().run_random_steps(60)
}
