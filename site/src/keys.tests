import test_tabs { BrowserTab, css, role }
import ./state/commands { studio_commands }
import ./state/toolbox { Tool }
import ./page {
  clock, color_at, drag_through, has_lines, is_lit, open_empty_sky, open_page, point_at,
}

with test_tabs

test "keys choose tools and colors, and undo and redo" {
  tab = open_empty_sky()
  tab.press("5")
  drag_through(tab, [(-100, 400), (100, 400)])
  expect is_lit(tab, 0, 400) and color_at(tab, 0, 400).b > color_at(tab, 0, 400).r + 100
  tab.press("e")
  drag_through(tab, [(0, 400)])
  expect has_lines(tab, 0)
  tab.press("ctrl+z")
  expect has_lines(tab, 1)
  tab.press("ctrl+shift+z")
  expect has_lines(tab, 0)
}

test "letters that are typed as words aren't shortcuts" {
  tab = open_page()
  tab.press("w")
  for key in ["e", "l", "f"] { tab.press(key) }
  expect tab.value("Words to write") == "elf"
}

test "Escape or Undo in the middle of a line drops just that line" {
  tab = open_empty_sky()
  drag_through(tab, [(-100, 600), (100, 600)])
  point_at(tab, -100, 400)
  tab.pointer_down()
  point_at(tab, 0, 400)
  tab.press(each("escape", "ctrl+z"))
  point_at(tab, 100, 400)
  tab.pointer_up()
  expect has_lines(tab, 1) and is_lit(tab, 0, 600) and not is_lit(tab, -50, 400)
}

test "Redo does nothing in the middle of a line, and the new line takes its place" {
  tab = open_empty_sky()
  drag_through(tab, [(-140, 600), (140, 600)])
  tab.click("Undo")
  point_at(tab, -100, 400)
  tab.pointer_down()
  point_at(tab, 0, 400)
  tab.press("ctrl+shift+z")
  point_at(tab, 100, 400)
  tab.pointer_up()
  expect has_lines(tab, 1) and is_lit(tab, -50, 400) and is_lit(tab, 50, 400)
  expect not is_lit(tab, 0, 600) and tab.is_disabled("Redo")
}

test "keys launch and run a show, and don't change the picture meanwhile" {
  tab = open_empty_sky()
  tab.press("l")
  expect tab.count(role(:timer)) == 0
  drag_through(tab, [(-100, 600), (100, 600)])
  tab.press("l")
  tab.press("space")
  expect tab.is_visible("Play")
  tab.press("0")
  expect clock(tab) == "0.00 s"
  tab.press("r")
  expect tab.texts(role(:timer)) == ["5"]
  tab.press("ctrl+z")
  tab.press("escape")
  expect has_lines(tab, 1)
}

test "no key works behind an invitation, and Escape goes back to it from the show" {
  tab = open_page("/#show=ARQAAkhpAQAClwKwCbAEAA")
  for key in ["l", "f", "e"] { tab.press(key) }
  expect tab.is_visible("Light the fuse") and tab.count(role(:timer)) == 0
  tab.click("Light the fuse")
  expect tab.count(role(:timer)) == 1
  tab.press("escape")
  expect tab.is_visible("Light the fuse") and tab.count(role(:timer)) == 0
  for step in ["Light the fuse", "Make your own"] { tab.click(step) }
  expect has_lines(tab, 38) and tab.attribute("Pen", "aria-pressed") == "true"
  expect tab.count(role(:dialog)) == 0
}

test "with Words in hand, a show's keys run the show, and type nothing" {
  tab = open_page()
  tab.click("Words")
  tab.type("Words to write", "Al")
  tab.click("Launch")
  tab.press("0")
  expect clock(tab) == "0.00 s"
  tab.press("r")
  expect tab.texts(role(:timer)) == ["5"]
  tab.press("escape")
  expect tab.value("Words to write") == "Al" and has_lines(tab, 38)
}

test "the help lists the keys, and keeps them from the page behind" {
  tab = open_page()
  tab.click("How it works")
  expect tab.has_text(role(:dialog), "Go to zero")
  tab.press("l")
  tab.press("escape")
  expect tab.count(role(:dialog)) == 0 and tab.is_visible("Launch")
}

test "opening the plan in the middle of a line doesn't leave the pen down" {
  tab = open_empty_sky()
  point_at(tab, -100, 400)
  tab.pointer_down()
  point_at(tab, 0, 400)
  tab.press("f")
  tab.pointer_up()
  tab.click("Close")
  point_at(tab, 0, 600)
  expect has_lines(tab, 1) and is_lit(tab, -50, 400) and not is_lit(tab, 0, 500)
}

test "launching in the middle of a line keeps the line" {
  tab = open_empty_sky()
  point_at(tab, -100, 400)
  tab.pointer_down()
  point_at(tab, 100, 400)
  tab.press("l")
  tab.pointer_up()
  expect tab.count(role(:timer)) == 1
  tab.click("Keep drawing")
  expect has_lines(tab, 1) and is_lit(tab, 0, 400)
}

test "no shortcut but Escape and Undo drops a line that's under the pen" {
  set_time_limit(120s)
  command = each(studio_commands.filter(it => it.id != :undo))
  tab = open_empty_sky()
  point_at(tab, -300, 300)
  tab.pointer_down()
  point_at(tab, -100, 300)

  // With Words in hand, the last two place a word.
  for key in [command.keys.replace("mod", "ctrl")[..], "i", "enter"] { tab.press(key) }
  tab.pointer_up()
  tab.reload()
  expect is_lit(tab, -200, 300)
}

fn press_times(tab: BrowserTab, key: Str, times: Int) {
  for _ in 0..times { tab.press(key) }
}

test "the keyboard alone can draw a line, and erase it" {
  tab = open_empty_sky()

  // The sky comes before the first button.
  tab.press_in("Undo", "shift+tab")
  tab.press("space")
  press_times(tab, "right", 8)
  press_times(tab, "up", 4)
  tab.press("space")
  expect has_lines(tab, 1) and is_lit(tab, 40, 480) and not is_lit(tab, 40, 460)
  tab.press("e")
  tab.press("space")
  expect has_lines(tab, 0)
}

test "the crosshair shows while the sky has the focus, and leaving finishes its line" {
  tab = open_empty_sky()
  drag_through(tab, [(300, 300)])
  expect not is_lit(tab, 0, 470)
  tab.press_in("Undo", "shift+tab")
  expect is_lit(tab, 0, 470) and not is_lit(tab, 0, 460)
  tab.press("space")
  press_times(tab, "left", 6)

  // A mouse that's nudged doesn't take the line with it.
  point_at(tab, 300, 600)
  if each(true, false) { tab.press("tab") } else { drag_through(tab, [(300, 300)]) }
  expect not is_lit(tab, -60, 470)
  tab.reload()
  expect is_lit(tab, -30, 460) and not is_lit(tab, 150, 530)
}

test "the crosshair leaves alone a line that the mouse is drawing, and a show" {
  tab = open_empty_sky()
  point_at(tab, -100, 300)
  tab.pointer_down()
  for key in ["up", "space"] { tab.press(key) }
  point_at(tab, 100, 300)
  tab.pointer_up()
  for key in ["up", "l"] { tab.press(key) }
  drag_through(tab, [(0, 600)])
  for key in ["up", "space", "up", "space", "escape"] { tab.press(key) }
  expect has_lines(tab, 1) and is_lit(tab, 0, 300) and not is_lit(tab, 0, 480)
}

// Returns a page that has the cake, and this tool ready for use.
fn take_up(tool: Tool, browser: Str) -> BrowserTab {
  tab = open_page(browser: browser)
  tab.click(css(".tools button:nth-child({Int(tool) + 1})"))
  if tool == :words { tab.type("Words to write", "Al") }
  tab
}

test "each tool does from the keyboard what it does with the mouse" {
  set_time_limit(120s)
  tool = each(Tool.all)
  mouse = take_up(tool, "mouse")
  drag_through(mouse, if tool == :pen { [(-60, 440), (-40, 442)][..] } else { [(-60, 440)][..] })

  keys = take_up(tool, "keys")
  keys.press_in("Clear the sky", "shift+tab")
  press_times(keys, "left", 6)
  press_times(keys, "down", 2)
  if tool == :pen {
    for key in ["space", "right", "right", "shift+up"] { keys.press(key) }
  }

  keys.press("enter")
  expect mouse.stored(:unsent, "card") is not none
  expect keys.stored(:unsent, "card") == mouse.stored(:unsent, "card")
}

test "after one word is placed, typing begins the next" {
  tab = open_empty_sky()
  tab.press("w")
  tab.press("i")
  drag_through(tab, [(0, 600)])
  for key in ["l", "e", "o"] { tab.press(key) }
  expect has_lines(tab, 1) and tab.value("Words to write") == "leo"
}
