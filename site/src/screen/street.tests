import test_tabs { BrowserTab, wait }
import ../player {
  accept, background_name, go, heading, hurry, level_shown, open_at_first_stop, open_game,
}
import ../rules/coal { Coal }
import ../rules/glow { Level }
import ./camera { Device, Photo, Screenshots, photograph, use_device, wall_gray }

with test_tabs, Screenshots = process("read_screenshot.mjs")

// The coal is 86 units tall, in a picture that shows at least 620 by 600 and at most 1400 across.
fn coal_in(photo: Photo) -> Coal {
  (width, height) = (F64(photo.width), F64(photo.height))
  Coal(86.0 * max(min(width / 620.0, height / 600.0), width / 1400.0))
}

fn level_seen(tab: BrowserTab, device: Device) -> Level {
  photo = photograph(tab, device, "street")
  photo.ember_level(coal_in(photo), F64(photo.width) / 2.0)
}

test "every pixel of the ember reaches the screen untinted, on every background" {
  set_time_limit(300s)
  device = each(Device.all)
  tab = open_game()
  use_device(tab, device)
  expect level_seen(tab, device) == 50

  hurry(tab, "Borrow a coal")
  studied = photograph(tab, device, "street")
  borrowed = studied.ember_level(coal_in(studied), F64(studied.width) / 2.0)
  expect studied.color(studied.width / 2 + coal_in(studied).width, studied.height / 2) == wall_gray

  // A first walk has met all seven backgrounds by its eighth stop.
  var seen = Set<Text>()
  for _ in 0..8 {
    hurry(tab, if seen.is_empty() { "I’ll remember it" } else { "That’s the glow" })
    seen.add(background_name(tab))
    expect 8 <= (level_seen(tab, device) - borrowed).abs() <= 24
  }

  expect seen.size == 7
}

test "the ember stays untinted through the fade, her breath, the smoke and the passing street" {
  set_time_limit(300s)
  device = each<Device>(:monitor, :phone)
  tab = open_game()
  use_device(tab, device)
  tab.set_reduced_motion(each(false, true))
  tab.click("Borrow a coal")
  wait(400ms)
  borrowed = level_seen(tab, device)
  wait(2s)
  expect level_seen(tab, device) == borrowed

  go(tab, "I’ll remember it")
  start = level_seen(tab, device)
  tab.click("Fan")
  expect level_seen(tab, device) == start + 1
  tab.click("Shade")
  expect level_seen(tab, device) == start
  tab.click("That’s the glow")
  wait(800ms)
  _ = level_seen(tab, device)
}

test "the ember keeps its level when the window moves to another screen" {
  set_time_limit(120s)
  tab = open_at_first_stop()
  level = level_shown(tab)
  for device in Device.all {
    use_device(tab, device)
    expect level_seen(tab, device) == level
  }
}

test "the ember is untinted at her own door" {
  set_time_limit(120s)
  tab = open_at_first_stop()
  for _ in 0..10 { hurry(tab, "That’s the glow") }
  last = level_shown(tab)
  accept(tab)
  use_device(tab, :sharp_laptop)
  expect heading(tab) == "You’re home." and level_seen(tab, :sharp_laptop) == last
}
