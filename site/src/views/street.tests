import test_tabs { BrowserTab, css, wait }
import ../player {
  accept, background_name, go, heading, is_at, level_shown, open_at_first_stop, open_game, pixel_of,
  street_color,
}
import ../rules/coal { Coal }

with test_tabs

// The ember is 56 by 80 pixels here, so these points are just clear of it.
fn tones_around(tab: BrowserTab) -> List<Int> {
  [street_color(tab, 0.0, 47.0).g, street_color(tab, -56.0, 0.0).g, street_color(tab, 56.0, 0.0).g]
}

// Compares some of the ember's pixels, including those on its very edge, with the coal's own.
fn expect_untinted(tab: BrowserTab) {
  level = level_shown(tab)
  coal = Coal(80.0)
  for (x, y) in [(0, 40), (1, 40), (14, 40), (54, 40), (55, 40), (25, 1), (28, 20), (33, 78)] {
    grain = coal.grains[y * coal.width + x] else panic("the point is in the coal")
    expect street_color(tab, F64(x - 28), F64(y - 40)) == pixel_of(level, grain)
  }
}

test "each stop shows the background that it names, and none of them tints the ember" {
  set_time_limit(120s)
  tab = open_at_first_stop()
  var seen = Set<Text>()
  for _ in 0..8 {
    name = background_name(tab)
    seen.add(name)
    expect_untinted(tab)
    [below, left, right] = tones_around(tab) else panic("there are three")
    match name {
      "Dark alley" => expect max(below, max(left, right)) < 20
      "Lit doorway" => expect min(below, min(left, right)) > 230
      "Plain wall" => expect [below, left, right] == [76, 76, 76]
      "Dark awning stripe" => expect below < 20 and min(left, right) > 230
      "Pale awning stripe" => expect below > 230 and max(left, right) < 20
      // The shadow is blended in, which can round either way.
      "Shadowed tile" => expect 75 <= below <= 77 and max(left, right) < 35
      "Lamplit tile" => expect below == 76 and min(left, right) > 200
      else => panic("{name} isn't a background")
    }

    accept(tab)
  }

  expect seen.size == 7
}

test "on the first screen the scenery changes, and the coal doesn't" {
  tab = open_game()
  wait(1s)
  expect level_shown(tab) == 50 and street_color(tab, 56.0, 0.0).g > 230
  wait(2800ms)
  expect level_shown(tab) == 50
  expect_untinted(tab)
  wait(2s)
  expect level_shown(tab) == 50 and street_color(tab, 56.0, 0.0).g < 20
}

test "neither the fade, the smoke nor the passing street tints the ember" {
  tab = open_game()
  tab.click("Borrow a coal")
  wait(400ms)
  expect_untinted(tab)
  wait(2s)
  go(tab, "I’ll remember it")
  tab.click("Shade")
  expect_untinted(tab)
  tab.click("That’s the glow")
  wait(800ms)
  expect_untinted(tab)
}

// Whether the plain wall fills most of the picture's left half, and then most of its right. A few
// spots may be hidden by the rain.
fn halves_with_wall(tab: BrowserTab) -> List<Bool> {
  [-1.0, 1.0].map(side => {
    tones = List.filled_by(20, at => street_color(tab, side * F64(100 + 20 * at), -150.0).g)
    tones.count(tone => tone == 76) > 15
  })
}

test "the street slides to the left as she walks on, and to the right as she goes back" {
  tab = open_at_first_stop()
  expect halves_with_wall(tab) == [true, true]
  tab.click("That’s the glow")
  wait(900ms)
  expect halves_with_wall(tab) == [true, false]
  wait(1100ms)
  expect halves_with_wall(tab) == [false, false]
  tab.click("Back")
  wait(900ms)
  expect halves_with_wall(tab) == [true, false]
  wait(1100ms)
  expect halves_with_wall(tab) == [true, true]
}

test "with reduced motion the street doesn't slide, and she still gets to the next stop" {
  tab = open_at_first_stop()
  tab.set_reduced_motion(true)
  tab.click("That’s the glow")
  wait(900ms)

  // Every background is the same on both sides of the ember, unless it's on its way past.
  halfway = tones_around(tab)
  wait(2s)
  arrived = tones_around(tab)
  expect is_at(tab, 2)
  expect halfway[1] == halfway[2] and min(17, arrived[1]) <= halfway[1] <= max(17, arrived[1])
  expect_untinted(tab)
}

fn description_heard(tab: BrowserTab) -> Text { tab.name_of(css("canvas.street")) }

test "a screen reader is told what the picture shows, and the heading says where she's going" {
  set_time_limit(120s)
  tab = open_game()
  tab.set_frame_rate(1)
  expect description_heard(tab) == "A girl carries a glowing coal down a rainy street"
  tab.click("Borrow a coal")
  expect heading(tab) == "Off to the neighbor’s…"
  wait(2s)
  expect description_heard(tab) == "The borrowed coal, against a plain wall"
  go(tab, "I’ll remember it")
  expect description_heard(tab) == "The ember, against its background: Plain wall"
  accept(tab, times: 10)
  tab.click("That’s the glow")
  expect heading(tab) == "Nearly home…"
  wait(2s)
  expect description_heard(tab) == "Her own front door"
}
