import test_tabs { BrowserTab, css, role, wait }
import ./page {
  clock, color_at, drag_through, has_lines, is_lit, open_empty_sky, save_picture, stop_at,
}

with test_tabs

// A blue line with a dot at every 7 from -70 to 70, and a red one from 300 up to 370.
fn launch_two_lines() -> BrowserTab {
  tab = open_empty_sky()
  tab.click("Blue")
  drag_through(tab, [(-70, 500), (70, 500)])
  tab.click("Red")
  drag_through(tab, [(400, 300), (400, 370)])
  tab.click("Launch")
  tab
}

test "an empty sky can't be launched" { expect open_empty_sky().is_disabled("Launch") }

test "the countdown runs down in real seconds, and the show plays out and can be played again" {
  set_time_limit(120s)
  tab = launch_two_lines()
  wait(600ms)
  for seconds_left in reverse 1..=5 {
    expect tab.texts(role(:timer)) == ["{seconds_left}"]
    wait(1s)
  }

  expect tab.count(css(".countdown span")) == 0
  wait(8s)
  expect clock(tab) == "+6.50 s"
  tab.click("Play again")
  expect tab.texts(role(:timer)) == ["5"]
}

test "at zero there's a spark of the right color on every dot, and not before or after" {
  set_time_limit(120s)
  tab = launch_two_lines()
  tab.click("Go to zero")
  expect clock(tab) == "0.00 s" and is_lit(tab, 0, 500)
  for x in -70..=70 by 7 { expect color_at(tab, x, 500).b == 255 }
  for y in 300..=370 by 7 { expect color_at(tab, 400, y).r == 255 }
  expect color_at(tab, 0, 502).b > color_at(tab, 0, 502).r + 50
  expect color_at(tab, 402, 335).r > color_at(tab, 402, 335).b + 50
  expect not is_lit(tab, 80, 500) and not is_lit(tab, 0, 480)
  for hundredths in ["-300", "200", "650"] {
    tab.type("Time", hundredths)
    expect not is_lit(tab, -70, 500) and not is_lit(tab, 400, 370)
  }
}

test "at any frame rate, a frame shows the exact picture at zero, and then it hangs" {
  set_time_limit(120s)
  rate = each(2, 7, 15)
  tab = launch_two_lines()
  tab.set_frame_rate(rate)
  _ = stop_at(tab, -35)
  tab.click("Play")

  // This looks twice in every frame.
  var waited = 0ms
  while clock(tab).starts_with("−") and waited < 2s {
    wait(500ms / rate)
    waited += 500ms / rate
  }

  expect clock(tab) == "0.00 s"
  for x in -70..=70 by 7 { expect color_at(tab, x, 500).b == 255 }

  // Half a second later, the clock has moved by less than a twentieth.
  wait(500ms)
  expect "+0.01 s" <= clock(tab) <= "+0.04 s"
  expect color_at(tab, 0, 500).b == 255
}

test "a show waits while it's paused, or its tab is hidden" {
  tab = launch_two_lines()
  wait(1500ms)
  tab.click("Pause")
  paused_at = clock(tab)
  wait(10s)
  expect clock(tab) == paused_at
  tab.click("Play")
  wait(100ms)
  tab.hide()
  wait(1m)
  tab.show()
  wait(100ms)
  expect tab.texts(role(:timer)) == ["4"]
}

test "the sky can't be drawn on during a show, and the drawing is there afterward" {
  tab = launch_two_lines()
  drag_through(tab, [(-400, 600), (-300, 600)])
  tab.click("Keep drawing")
  expect has_lines(tab, 2) and is_lit(tab, 3, 500) and not is_lit(tab, -350, 600)
  tab.click("Launch")
  expect clock(tab) == "−5.00 s"
}

test "muting is remembered" {
  tab = launch_two_lines()
  tab.click("Mute")
  tab.reload()
  tab.click("Launch")
  expect tab.is_visible("Unmute")
}

test "the picture that's saved is the one at zero, whenever it's asked for" {
  set_time_limit(120s)
  tab = launch_two_lines()
  save_picture(tab)
  expect clock(tab) == "0.00 s"
  save_picture(tab)
  [first, second] = tab.downloads() else panic("two were counted")
  expect first.name == "fireworks.png" and first.body[1..4] == "PNG".bytes
  expect first.body == second.body
}

test "a rocket is seen to climb from its barge" {
  tab = open_empty_sky()
  drag_through(tab, [(0, 500)])
  tab.click("Launch")

  // It lifts at -4.7 s with a speed of 600, and by hand it's 375 up a second later.
  tab.type("Time", "-370")
  expect is_lit(tab, 0, 375) and not is_lit(tab, 0, 390) and not is_lit(tab, 0, 500)
  tab.type("Time", "-235")
  expect is_lit(tab, 0, 500) and not is_lit(tab, 0, 375)
}
