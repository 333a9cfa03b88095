import test_tabs { BrowserTab, TestColor, css, wait }
import ../player {
  accept, background_name, go, heading, level_of, level_shown, open_game, set_level,
  set_out_knowing_glow,
}
import ../rules/background { Background }
import ../rules/coal { Coal }
import ../rules/samples { walk_missing_by, walk_of, walk_p_misremembered, walk_pushed_by }

with test_tabs

// The strip is 1080 by 132 pixels, so each of its 12 embers has 90 across.
fn strip_color(tab: BrowserTab, place: Int, right: F64, down: F64) -> TestColor {
  tab.color_at(css("canvas.strip"), 90.0 * F64(place) + 45.0 + right, 66.0 + down)
}

fn strip_levels(tab: BrowserTab) -> List<Int> {
  coal = Coal(86.0 * 90.0 / 140.0)
  List.filled_by(12, place => level_of(strip_color(tab, place, 0.0, 0.0), coal))
}

test "the embers line up at the door just as she left them, on one gray strip" {
  set_time_limit(180s)
  tab = open_game()
  var levels: List<Int> = [set_out_knowing_glow(tab)]
  var plain_stops = List<Int>(), gusts = List<Int>()
  for number in 1..=11 {
    if background_name(tab) == "Plain wall" { plain_stops.push(number) }
    disturbed = level_shown(tab)
    gusts.push(disturbed - levels[0])
    level = disturbed + number % 3 - 1
    set_level(tab, level)
    levels.push(level)
    accept(tab)
  }

  expect plain_stops == [1, 6, 11] and heading(tab) == "You’re home."
  expect gusts.any(gust => gust < 0) and gusts.any(gust => gust > 0)
  go(tab, "Line them up")
  expect strip_levels(tab) == levels
  expect tab.texts(css(".captions b")) == levels.map(level => "{level}")
  gray = TestColor { r: 76, g: 76, b: 76, a: 255 }
  for place in 0..12 { expect strip_color(tab, place, 38.0, 0.0) == gray }

  tab.click("Put the scenery back")
  wait(2s)
  expect strip_levels(tab) == levels
  expect strip_color(tab, 1, 38.0, 0.0) == gray and strip_color(tab, 2, 38.0, 0.0) != gray

  go(tab, "Walk again")
  expect heading(tab) == "Study this glow."
}

// Forgetting is +2, −8 and −3 at the plain walls. The misses run from −18 to +20, so the chart has
// 5 pixels to a level, and the borrowed glow is at y = 126.
const uneven = walk_of(50, [52, 40, 70, 50, 44, 42, 32, 51, 45, 49, 47])

fn open_doorstep() -> BrowserTab {
  tab = open_game(walks: [uneven])
  go(tab, "Your last walk")
  tab
}

// Where a bar of the chart begins, and its height.
fn bar(tab: BrowserTab, stop: Int, kind: Str) -> (F64?, F64?) {
  target = css(".chart svg:nth-of-type({stop}) rect.{kind}")
  (tab.attribute(target, "y")?.to_float(), tab.attribute(target, "height")?.to_float())
}

test "the chart stands each push on the forgetting at that stop" {
  tab = open_doorstep()
  expect tab.texts(css(".chart .figure"))
    == ["+2", "−10", "+22", "+4", "0", "−8", "−11", "+7", "0", "+3", "−3"]
  expect bar(tab, 3, "forgetting") == (126.0, 10.0) and bar(tab, 3, "push") == (26.0, 110.0)
  expect bar(tab, 7, "forgetting") == (126.0, 35.0) and bar(tab, 7, "push") == (161.0, 55.0)
  expect bar(tab, 1, "forgetting") == (116.0, 10.0) and bar(tab, 1, "push") == (116.0, 0.0)

  // Each dot is at the height of its miss, and under its own ember.
  expect tab.attribute(css(".chart svg:nth-of-type(3) circle"), "cy")?.to_float() == 26.0
  expect tab.attribute(css(".chart svg:nth-of-type(7) .memory"), "y1")?.to_float() == 161.0
  strip = tab.bounding_box(css("canvas.strip"))
  dot = tab.bounding_box(css(".chart svg:nth-of-type(3) circle"))
  expect (dot.x + dot.width / 2.0).is_near(strip.x + 3.5 * 90.0, 0.5)
  expect tab.texts(css(".captions li"))[3] == "70 Doorway"
}

test "the chart says in words which way is brighter, however narrow the window" {
  tab = open_doorstep()
  for width in [320, 390, 860, 861, 1280] {
    tab.resize(width, 800)
    is_narrow = width <= 860
    expect tab.is_visible("↑ Up is brighter, and ↓ down is dimmer") == is_narrow
    expect tab.is_visible(css(".axis tspan", text: "brighter")) != is_narrow
  }
}

test "the figures and the table agree with the walk" {
  tab = open_doorstep()
  expect heading(tab) == "The stove catches, with a little coaxing."
  expect tab.texts(css(".stats > div")) == [
    "Average miss 6.7 Levels from the glow you borrowed",
    "Forgetting, by the door −3 You remembered it as dimmer",
    "Strongest push +22 Lit doorway, at stop 3",
  ]
  tab.click("This walk, stop by stop")
  rows = tab.texts(css(".stops tbody tr"))
  expect rows.size == 11
  expect rows[5] == "6 Plain wall 42 −8 −8 0"
  expect rows[6] == "7 Shadowed tile 32 −18 −7 −11"
}

test "a glow that she remembers as brighter counts as forgetting, and adds to her misses" {
  tab = open_game(walks: [walk_p_misremembered])
  tab.click("Your last walk")
  expect tab.texts(css(".stats > div"))[..2] == [
    "Average miss 6.3 Levels from the glow you borrowed",
    "Forgetting, by the door +4 You remembered it as brighter",
  ]
}

test "a perfect walk has a flat chart, and blames nothing" {
  tab = open_game(walks: [walk_of(44, [44; 11])])
  tab.click("Your last walk")
  expect tab.texts(css(".chart .figure")) == List.filled(11, Text("0"))
  expect tab.is_visible("No scenery moved you") and tab.is_visible("You remembered it exactly")
}

fn triptych_levels(tab: BrowserTab) -> List<Int> {
  wait(200ms)
  [180.0, 540.0, 900.0].map(x => level_of(tab.color_at(css(".triptych"), x, 145.0), Coal(86.0)))
}

test "the second look begins at the strongest push, and shows the same ember twice" {
  tab = open_doorstep()
  expect triptych_levels(tab) == [50, 70, 70]
  expect tab.color_at(css(".triptych"), 595.0, 145.0).g == 76
  expect tab.color_at(css(".triptych"), 955.0, 145.0).g > 230
  expect tab.has_text(
    css(".close-look"),
    "You left it 22 levels brighter than forgetting explains.",
  )

  tab.type("Stop to look at", "Stop 2: Dark alley")
  expect triptych_levels(tab) == [50, 40, 40]
  expect tab.color_at(css(".triptych"), 955.0, 145.0).g < 20
  expect tab.has_text(css(".close-look"), "You left it 10 levels dimmer than forgetting explains.")
  expect tab.texts(css(".close-look li"))
    == ["The coal you borrowed: 50", "The ember you left: 40", "The very same pixels: 40"]
}

test "the second look says whether a push went the way that the illusion usually pushes" {
  set_time_limit(120s)
  (kind, usual_push) = each(
    (Background.alley, -9),
    (Background.dark_stripe, -9),
    (Background.shadowed_tile, -9),
    (Background.doorway, 9),
    (Background.pale_stripe, 9),
    (Background.lamplit_tile, 9),
  )
  why = if usual_push < 0 { "looks brighter gets shaded" } else { "looks duller gets fanned" }
  usually = "that this illusion usually pushes: an ember that {why}."
  words = css(".close-look > p")
  tab = open_game(walks: [walk_pushed_by(kind, [usual_push, -usual_push, 0])])
  tab.click("Your last walk")
  expect tab.has_text(words, "That’s the way {usually}")
  tab.type("Stop to look at", "Stop 3: {kind.label}")
  expect tab.has_text(words, "That’s the opposite of the way {usually}")
  tab.type("Stop to look at", "Stop 4: {kind.label}")
  expect tab.texts(words)[0].ends_with("It didn’t move you at all.")
}

test "only a walk that beats all her earlier ones is her best yet" {
  (earlier, is_best) = each<(List<Int>, Bool)>(([], false), ([40, 28], true), ([27, 40], false))
  tab = open_game(walks: (earlier + [27]).map(total => walk_missing_by(total)))
  tab.click("Your last walk")
  expect tab.is_visible("Your best walk yet") == is_best
}

test "on a phone, each ember is at least 20 pixels wide, in sight, and beside its caption" {
  set_time_limit(120s)
  tab = open_doorstep()
  gray = TestColor { r: 76, g: 76, b: 76, a: 255 }
  for width in [320, 390, 640, 641] {
    tab.resize(width, 800)
    wait(200ms)
    strip = tab.bounding_box(css("canvas.strip"))
    expect strip.x >= 0.0 and strip.x + strip.width <= F64(width)
    (columns, rows) = if width <= 640 { (6, 2) } else { (12, 1) }
    captions = tab.bounding_boxes(css(".captions li"))
    for place in 0..12 {
      x = strip.width * (F64(place % columns) + 0.5) / F64(columns)
      y = strip.height * (F64(place / columns) + 0.5) / F64(rows)
      for edge in [x - 9.5, x + 9.5] { expect tab.color_at(css("canvas.strip"), edge, y) != gray }
      caption = captions[place]
      expect (caption.x + caption.width / 2.0).is_near(strip.x + x, 1.0)
      expect (caption.y < strip.y) == (rows == 2 and place < 6)
    }

    expect tab.texts(css(".names li")).get(2) == if rows == 2 { some("Doorway") } else { none }
  }
}
