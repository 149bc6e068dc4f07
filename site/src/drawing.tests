import test_tabs { wait }
import ./page {
  color_at, drag_through, has_lines, is_lit, open_empty_sky, open_page, point_at, sky,
}

with test_tabs

test "a line appears under the pen, in the chosen color" {
  tab = open_empty_sky()
  tab.click("Blue")
  drag_through(tab, [(-200, 400), (100, 400), (100, 600)])
  expect is_lit(tab, -150, 400) and is_lit(tab, 100, 550) and not is_lit(tab, 0, 500)
  expect color_at(tab, -150, 400).b > color_at(tab, -150, 400).r + 100
}

test "erasing and clearing can be undone and redone" {
  tab = open_empty_sky()
  drag_through(tab, [(-200, 400), (200, 400)])
  drag_through(tab, [(-200, 600), (200, 600)])
  tab.click("Eraser")
  drag_through(tab, [(0, 450), (0, 350)])
  expect has_lines(tab, 1) and not is_lit(tab, 100, 400) and is_lit(tab, 100, 600)

  // Erasing nothing isn't a step.
  drag_through(tab, [(0, 200)])
  tab.click("Clear the sky")
  expect has_lines(tab, 0) and tab.is_disabled("Clear the sky")
  tab.click("Undo")
  tab.click("Undo")
  expect has_lines(tab, 2) and is_lit(tab, 100, 400)
  tab.click("Redo")
  expect has_lines(tab, 1)
}

test "Undo goes back 200 steps, and no further" {
  set_time_limit(360s)
  tab = open_empty_sky()
  for i in 0..201 { drag_through(tab, [(3 * i - 300, 400)]) }
  expect has_lines(tab, 201)
  for _ in 0..200 { tab.click("Undo") }
  expect tab.is_disabled("Undo") and has_lines(tab, 1) and is_lit(tab, -300, 400)
}

test "choosing a color puts the eraser down" {
  tab = open_empty_sky()
  tab.click("Eraser")
  tab.click("Red")
  expect tab.attribute("Pen", "aria-pressed") == "true"
}

test "a line that strays into the harbor stays above the rooftops" {
  tab = open_empty_sky()
  drag_through(tab, [(-500, 300), (-500, 20)])
  expect is_lit(tab, -500, 135) and not is_lit(tab, -500, 110)
}

test "a touch that's interrupted leaves no line" {
  tab = open_empty_sky()
  tab.finger_down(sky(), 500.0, 468.0)
  tab.finger_move(sky(), 900.0, 468.0)
  expect is_lit(tab, 0, 400)
  tab.cancel_touch()
  expect has_lines(tab, 0) and not is_lit(tab, 0, 400)
}

test "a second finger doesn't disturb the first one's line" {
  tab = open_empty_sky()
  tab.finger_down(sky(), 500.0, 468.0)
  tab.finger_down(sky(), 500.0, 268.0, finger: 2)
  tab.finger_move(sky(), 900.0, 268.0, finger: 2)
  tab.finger_up(finger: 2)
  tab.finger_move(sky(), 900.0, 468.0)
  tab.finger_up()
  expect has_lines(tab, 1) and is_lit(tab, 0, 400) and not is_lit(tab, 0, 600)
}

test "an example replaces the picture, and Undo brings that back" {
  tab = open_empty_sky()
  drag_through(tab, [(-600, 400), (-500, 400)])
  tab.click("Examples")
  tab.click("Spiky durian")
  tab.click("Replace")

  // This is the tip of its topmost spike.
  expect is_lit(tab, 0, 599) and not is_lit(tab, -550, 400)
  tab.click("Undo")
  expect has_lines(tab, 1) and is_lit(tab, -550, 400)
}

test "an example asks only before it replaces someone's own work, and takes no for an answer" {
  tab = open_page()
  tab.click("Examples")
  tab.click("Spiky durian")
  expect has_lines(tab, 52)
  drag_through(tab, [(-600, 400), (-500, 400)])
  tab.click("Examples")
  tab.click("Birthday cake")
  tab.click("Cancel")
  expect has_lines(tab, 53)
}
