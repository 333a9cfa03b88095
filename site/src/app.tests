import test_tabs { TestColor, css, wait }
import ./player {
  go, heading, is_at, level_shown, open_at_first_stop, open_game, set_out, start_over, street_color,
}
import ./rules/samples { walk_of }

with test_tabs

test "the coal is studied against the plain wall, where the keys don't change it" {
  tab = open_game()
  go(tab, "Borrow a coal")
  expect heading(tab) == "Study this glow."
  expect street_color(tab, 60.0, 0.0) == TestColor { r: 76, g: 76, b: 76, a: 255 }
  borrowed = level_shown(tab)
  expect 38 <= borrowed <= 62
  tab.press("right")
  expect level_shown(tab) == borrowed

  go(tab, "I’ll remember it")
  expect heading(tab) == "Stop 1 of 11: Plain wall"
  expect 8 <= (level_shown(tab) - borrowed).abs() <= 24
}

test "each click or arrow key is one level" {
  tab = open_at_first_stop()
  start = level_shown(tab)
  tab.click("Fan")
  expect level_shown(tab) == start + 1
  tab.double_click("Shade")
  expect level_shown(tab) == start - 1
  for key in ["up", "right", "right", "left"] { tab.press(key) }
  expect level_shown(tab) == start + 1
  tab.key_down("down")
  tab.key_repeat("down")
  tab.key_up("down")
  expect level_shown(tab) == start - 1
}

test "a long press goes on until it's let go, and adds nothing then" {
  tab = open_at_first_stop()
  start = level_shown(tab)
  tab.hover("Fan")
  tab.pointer_down()
  wait(620ms)
  tab.pointer_up()
  wait(1s)
  expect level_shown(tab) == start + 5
}

test "a long press ends if the pointer slides off, or the touch is interrupted" {
  tab = open_at_first_stop()
  start = level_shown(tab)
  tab.hover("Shade")
  tab.pointer_down()
  wait(380ms)
  tab.point_at(css("h1"), 5.0, 5.0)
  wait(1s)
  tab.pointer_up()
  expect level_shown(tab) == start - 1
  tab.finger_down("Shade", 20.0, 20.0)
  wait(380ms)
  tab.cancel_touch()
  wait(1s)
  expect level_shown(tab) == start - 2
}

// The button is let go in the other window, so this one never hears of it.
test "a long press ends if the window loses the focus" {
  tab = open_at_first_stop()
  start = level_shown(tab)
  tab.hover("Fan")
  tab.pointer_down()
  wait(380ms)
  tab.hide()
  wait(1s)
  tab.show()
  wait(1s)
  expect level_shown(tab) == start + 1
}

test "a press that's still held when she walks on doesn't reach the next stop" {
  tab = open_at_first_stop()
  tab.hover("Fan")
  tab.pointer_down()
  wait(500ms)
  tab.press("enter")
  wait(2s)
  arrived = level_shown(tab)
  wait(1s)
  expect is_at(tab, 2) and level_shown(tab) == arrived
}

test "keys that are pressed on the way don't undo the weather" {
  tab = open_game()
  go(tab, "Borrow a coal")
  borrowed = level_shown(tab)
  tab.click("I’ll remember it")
  for _ in 0..50 { tab.press("up") }
  expect heading(tab) == "Walking on…" and tab.is_disabled("Fan")
  wait(2s)
  expect 8 <= (level_shown(tab) - borrowed).abs() <= 24
}

test "the ember stops at its limits, and says so" {
  tab = open_at_first_stop()
  tab.hover("Fan")
  tab.pointer_down()
  wait(6s)
  tab.pointer_up()
  expect level_shown(tab) == 100 and tab.is_visible("It won’t burn any brighter than this.")
  tab.hover("Shade")
  tab.pointer_down()
  wait(7s)
  expect level_shown(tab) == 0 and tab.is_visible("It won’t go any dimmer than this.")
}

test "Enter accepts one stop, however it's pressed" {
  tab = open_at_first_stop()
  tab.click("Fan")
  tab.press("enter")
  tab.press("enter")
  wait(2s)
  expect is_at(tab, 2)
  tab.key_down("enter")
  wait(2s)
  tab.key_repeat("enter")
  wait(2s)
  expect is_at(tab, 3)
}

test "starting over asks first" {
  tab = open_at_first_stop()
  start = level_shown(tab)
  tab.click("Start over")
  tab.press("up")
  tab.click("Keep walking")
  expect heading(tab) == "Stop 1 of 11: Plain wall" and level_shown(tab) == start
  start_over(tab)
  expect tab.is_visible("Borrow a coal")
}

test "on a phone, everything fits and a tap is one level" {
  tab = open_game(walks: [walk_of(50, [52, 40, 70, 50, 44, 42, 32, 51, 41, 69, 47])])
  tab.resize(360, 740, pixel_ratio: 3.0)
  tab.click("Your last walk")
  expect not tab.overflows_horizontally(css("html"))
  table = tab.bounding_box(css(".notebook table"))
  expect table.x + table.width <= 360.0

  set_out(tab, start: "Walk again")
  button = tab.bounding_box("That’s the glow")
  expect tab.bounding_box(css("canvas.street")).y >= 0.0 and button.y + button.height <= 740.0
  tab.resize(1280, 800)
  start = level_shown(tab)
  tab.tap("Fan")
  expect level_shown(tab) == start + 1
}

test "pressing things at random breaks nothing" {
  set_time_limit(180s)
  tab = open_game(walks: [walk_of(50, [50; 11])])
  tab.set_frame_rate(2)
  tab.run_random_steps(60)
}

test "Enter still accepts the glow after a click on the picture, or a question that's declined" {
  tab = open_at_first_stop()
  tab.click(css("canvas.street"))
  tab.press("enter")
  wait(2s)
  expect is_at(tab, 2)
  tab.click("Start over")
  tab.click("Keep walking")
  tab.press("enter")
  wait(2s)
  expect is_at(tab, 3)
}

test "Enter on the Fan button fans, and doesn't accept the glow" {
  tab = open_at_first_stop()
  start = level_shown(tab)
  tab.press_in("Fan", "enter")
  expect is_at(tab, 1) and level_shown(tab) == start + 1
}
