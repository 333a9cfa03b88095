// Going back a stop. The page draws its own glow and weather, so levels here are counted from the
// glow that's borrowed. rules/outing.tests mends the same slips with fixed numbers.
import test_tabs { BrowserTab, TestColor, css, wait }
import ./player {
  accept, buttons_home, go, heading, is_at, leave_at, level_shown, open_at_first_stop, open_game,
  open_walkers, reach_stop, set_level, set_out, set_out_knowing_glow, start_over, street_color,
  walkers_listed,
}
import ./rules/glow { Level }

with test_tabs

// The rain is held still, so that two sights of one stop are alike.
fn open_still() -> BrowserTab {
  tab = open_game()
  tab.set_reduced_motion(true)
  tab
}

fn press_backspace(tab: BrowserTab) {
  tab.press("backspace")
  wait(2s)
}

// The rooftops and the windows differ from one seed to the next.
data Sight { heading: Text, level: Level, colors: List<TestColor> }

fn sight(tab: BrowserTab) -> Sight {
  wait(1s)  // Her breath or the smoke has to clear.
  colors = List.filled_by(40, at => {
    street_color(tab, F64(at % 20) * 55.0 - 520.0, if at < 20 { -240.0 } else { 120.0 })
  })

  Sight { heading: heading(tab), level: level_shown(tab), colors }
}

fn expect_no_way_back(tab: BrowserTab) {
  before = tab.screen()
  expect not tab.is_visible("Back")
  tab.press("backspace")
  expect tab.screen() == before
}

fn stop_rows(tab: BrowserTab) -> List<Text> {
  tab.click("This walk, stop by stop")
  tab.texts(css(".stops tbody tr"))
}

test "a slip is mended, and only the new level is shown and saved" {
  set_time_limit(180s)
  tab = open_still()
  borrowed = set_out_knowing_glow(tab)
  leave_at(tab, borrowed)
  set_level(tab, borrowed + 20)
  second = sight(tab)
  accept(tab)
  third = sight(tab)
  go(tab, "Back")
  expect is_at(tab, 2) and sight(tab) == second and second.colors != third.colors
  leave_at(tab, borrowed - 8)
  expect is_at(tab, 3) and sight(tab) == third
  leave_at(tab, borrowed, times: 9)
  go(tab, "Line them up")
  results = tab.screen()
  expect tab.texts(css(".stats dd"))[0] == "0.7"
  expect stop_rows(tab)[1].ends_with(" {borrowed - 8} −8 0 −8")

  tab.reload()
  expect walkers_listed(tab) == ["Me 1 walk"]
  tab.click("Your last walk")
  expect tab.screen() == results
  expect tab.texts(css(".captions b"))
    == ([0, 0, -8] + List.filled(9, 0)).map(miss => "{borrowed + miss}")
}

test "each stop is gone back to once, never twice running, and fanning is forgotten" {
  set_time_limit(120s)
  tab = open_still()
  reach_stop(tab, 3)
  third = sight(tab)
  accept(tab)
  fourth = sight(tab)
  for _ in 0..3 { tab.click("Fan") }
  press_backspace(tab)
  expect is_at(tab, 3) and sight(tab) == third
  expect_no_way_back(tab)
  tab.press("enter")
  wait(2s)
  expect is_at(tab, 4) and sight(tab) == fourth
  expect_no_way_back(tab)
  accept(tab)
  go(tab, "Back")
  expect sight(tab) == fourth and tab.is_focused("That’s the glow")
}

test "a plain stop is mended, and the forgetting follows it" {
  set_time_limit(180s)
  tab = open_still()
  borrowed = set_out_knowing_glow(tab)
  leave_at(tab, borrowed, times: 5)
  leave_at(tab, borrowed + 20)
  go(tab, "Back")
  leave_at(tab, borrowed + 5)
  leave_at(tab, borrowed, times: 5)
  go(tab, "Line them up")
  expect tab.texts(css(".stats dd"))[0] == "0.5"
  expect stop_rows(tab)[4].ends_with(" {borrowed} 0 +4 −4")
  expect tab.texts(css(".stops td:nth-child(5)"))
    == ["0", "+1", "+2", "+3", "+4", "+5", "+4", "+3", "+2", "+1", "0"]
}

test "there's a way back only at stops 2 to 11, and never on the way" {
  set_time_limit(120s)
  tab = open_game()
  tab.set_frame_rate(1)
  expect_no_way_back(tab)
  for stop, button in buttons_home {
    tab.click(button)
    expect_no_way_back(tab)
    wait(2s)
    if 2 <= stop <= 11 {
      expect is_at(tab, stop) and tab.is_enabled("Back")
    } else {
      expect_no_way_back(tab)
    }
  }

  expect heading(tab) == "You’re home."
  go(tab, "Line them up")
  expect_no_way_back(tab)
}

test "Backspace does nothing while she's asked whether to give the coal back" {
  tab = open_at_first_stop()
  accept(tab)
  tab.click("Start over")
  press_backspace(tab)
  tab.click(css("dialog p"))
  press_backspace(tab)
  tab.click("Keep walking")
  expect is_at(tab, 2)
  press_backspace(tab)
  expect is_at(tab, 1)
}

test "Backspace still deletes a letter of a name" {
  tab = open_game()
  open_walkers(tab)
  tab.type("Add a walker", "Anna")
  tab.press("backspace")
  expect tab.value("Add a walker") == "Ann"
}

test "a walk that's given up after going back leaves nothing behind" {
  set_time_limit(120s)
  tab = open_game()
  tab.set_frame_rate(1)
  reach_stop(tab, 11)
  go(tab, "Back")
  expect is_at(tab, 10)
  start_over(tab)
  expect walkers_listed(tab) == ["Me 0 walks"]
  set_out(tab)
  expect_no_way_back(tab)
  accept(tab)
  expect is_at(tab, 2) and tab.is_visible("Back")
}

test "a Backspace that's held on the way doesn't turn her round when she arrives" {
  tab = open_at_first_stop()
  tab.click("That’s the glow")
  tab.key_down("backspace")
  wait(2s)
  tab.key_repeat("backspace")
  expect is_at(tab, 2)
}

test "no key or held button reaches the ember on the way back" {
  tab = open_at_first_stop()
  left = level_shown(tab)
  accept(tab)
  tab.hover("Fan")
  tab.pointer_down()
  wait(500ms)
  for key in ["backspace", "backspace", "up", "enter"] { tab.press(key) }
  expect heading(tab) == "Walking back…"
  wait(3s)
  expect is_at(tab, 1) and level_shown(tab) == left
}
