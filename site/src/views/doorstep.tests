import test_tabs { BrowserTab, TestColor, css, wait }
import ../player { go, heading, level_of, level_shown, open_game, set_level }
import ../rules/coal { Coal }

with test_tabs

// The strip is 1080 by 132 pixels, so each of its 12 embers has 90 across.
fn strip_color(tab: BrowserTab, place: Int, right: F64, down: F64) -> TestColor {
  tab.color_at(css("canvas.strip"), 90.0 * F64(place) + 45.0 + right, 66.0 + down)
}

fn strip_levels(tab: BrowserTab) -> List<Int> {
  coal = Coal(86.0 * 90.0 / 140.0)
  List.filled_by(12, place => level_of(strip_color(tab, place, 0.0, 0.0), coal))
}

test "the embers line up at the door just as she left them, on one gray strip" {
  set_time_limit(180s)
  tab = open_game()
  go(tab, "Borrow a coal")
  var levels: List<Int> = [level_shown(tab)]
  go(tab, "I’ll remember it")
  var plain_stops = List<Int>()
  for number in 1..=11 {
    if heading(tab).ends_with("Plain wall") { plain_stops.push(number) }
    level = level_shown(tab) + number % 3 - 1
    set_level(tab, level)
    levels.push(level)
    go(tab, "That’s the glow")
  }

  expect plain_stops == [1, 6, 11] and heading(tab) == "You’re home."
  go(tab, "Line them up")
  expect strip_levels(tab) == levels
  expect tab.texts(css(".captions b")) == levels.map(level => "{level}")
  gray = TestColor { r: 76, g: 76, b: 76, a: 255 }
  for place in 0..12 { expect strip_color(tab, place, 38.0, 0.0) == gray }

  tab.click("Put the scenery back")
  wait(2s)
  expect strip_levels(tab) == levels
  expect strip_color(tab, 1, 38.0, 0.0) == gray and strip_color(tab, 2, 38.0, 0.0) != gray

  go(tab, "Walk again")
  expect heading(tab) == "Study this glow."
}
