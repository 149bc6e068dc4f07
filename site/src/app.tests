import test_tabs { css, open_tab, wait }

with test_tabs

test "the sky fills the window, and follows it" {
  tab = open_tab("/")
  tab.resize(390, 800, pixel_ratio: 3.0)
  wait(100ms)
  expect tab.attribute(css("#sky"), "width") == "780"
  expect tab.color_at(css("#sky"), 385.0, 795.0).a == 255
}
